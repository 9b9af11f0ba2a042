// Makes the quality report from a broadcast's stored players.
import json { Json }
import ./figures { Figures }
import ./incidents { Incident, Inquiry, Thresholds, bad_runs }
import ./periods { Periods }
import ./state { State }
import ./survey { DeviceFigures, Point, Survey }
import ./viewing { Viewing }

// The players that a report covers, and the time that decides which of their sessions are open.
pub data Scope { broadcast: Text, device: Text?, now: Moment }

pub data Quality is Json {
  overall: Figures,
  points: List<Point>,
  device_count: Int,
  devices: List<DeviceFigures>,
  incidents: List<Incident>,
}

pub fn Quality.of(state: State, scope: Scope, steps: Periods, least: Thresholds) -> Quality {
  var survey = Survey(steps)
  each_player(state, scope, (device, viewing) => survey.add(device, viewing))
  points = survey.points()
  devices = survey.devices()

  var incidents = List<Incident>()
  runs = bad_runs(points, least)
  if not runs.is_empty() {
    var inquiry = Inquiry(runs, steps, devices.map(each => copy each.device))
    each_player(state, scope, (device, viewing) => inquiry.add(device, viewing))
    incidents = inquiry.incidents()
  }

  Quality { overall: survey.overall(), points, device_count: devices.size, devices, incidents }
}

fn each_player(state: State, scope: Scope, visit: fn(Str, Viewing)) {
  for row in state.players.all().under(scope.broadcast) {
    player = row.value()
    if scope.device is some(device) and device != player.device { continue }
    visit(player.device, Viewing.of(player.history, scope.now))
  }
}
