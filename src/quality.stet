// Makes the quality report from a broadcast's stored players.
import json { Json }
import ./figures { Figures }
import ./incidents { Incident, Thresholds, are_apart, cover_the_bad_points, find_incidents }
import ./measures { Measure }
import ./periods { Periods }
import ./state { State }
import ./survey { DeviceFigures, QualityPoint, Survey }
import ./viewing { PlayerWaits, Viewing }

// The players that a report covers, and the time that decides which of their sessions are open.
pub data Scope { broadcast: Text, device: Text?, now: Moment }

pub data Quality is Json {
  overall: Figures,
  points: List<QualityPoint>,
  device_count: Int,
  devices: List<DeviceFigures>,
  incidents: List<Incident>,
}

pub fn Quality.of(state: State, scope: Scope, steps: Periods, least: Thresholds) -> Quality {
  // Every step has a point.
  claim result.points.size == steps.edges.size - 1
  claim every index, point in result.points { point.at.ms() == steps.edges[index] }

  // The points' times and counts add up exactly to `overall`, and so do the devices'.
  claim every measure: Measure {
    result.points.sum(each => each.figures.amount(measure)) == result.overall.amount(measure)
      and result.devices.sum(each => each.figures.amount(measure)) == result.overall.amount(measure)
  }

  // Every bad point is in exactly one incident, no other point is in any, and no two touch.
  claim are_apart(result.incidents)
  claim cover_the_bad_points(result.incidents, steps, result.points, least)

  var survey = Survey(steps), waits = List<PlayerWaits>()
  for row in state.players.all().under(scope.broadcast) {
    player = row.value()
    if not player.is_on(scope.device) { continue }
    viewing = Viewing.of(player.history, scope.now)
    survey.add(player.device, viewing)
    waits.push(PlayerWaits {
      device: player.device,
      stalled_times: viewing.stalled_times,
      startups: viewing.startups,
    })
  }

  points = survey.points()
  devices = survey.devices()
  incidents = find_incidents(steps, points, least, waits)
  Quality { overall: survey.overall(), points, device_count: devices.size, devices, incidents }
}
