// The routes that report on a whole broadcast.
import error
import json { Json }
import server/http { Request }
import server/verbs { Verbs }
import ./audience { Audience, Peak, AudiencePoint }
import ./incidents { Threshold, Thresholds }
import ./periods { Periods }
import ./quality { Quality, Scope }
import ./queries { SteppedRange, StepsWanted }
import ./staff { Engineer, Staff, is_engineer }
import ./state { database, BroadcastId }
import ./totals { Totals }

pub fn add_routes(edit router: http.Router<Text>) {
  // Each of these reads a row for every player, and each player may have named another device.
  router.with(http.Options { cpu: 10s, memory: 2 << 30 }, group => {
    group.read("GET /broadcasts/:broadcast/totals", show_totals)
    group.read("GET /broadcasts/:broadcast/devices", list_devices)
    group.read("GET /broadcasts/:broadcast/audience", show_audience)
    group.read("GET /broadcasts/:broadcast/quality", show_quality)
  })
}

fn show_totals(_: Staff, request: Request, broadcast: BroadcastId) -> Totals {
  now = Clock.now()
  database.read(request, state => {
    if not state.broadcasts.has(broadcast) { fail error.not_found() }
    var totals = Totals()
    for row in state.players.all().under(broadcast) { totals.add_player(row.value(), now) }
    totals
  })
}

type DeviceLimit = Int where 1 <= it <= 10_000
data DevicesWanted is http.Query { limit: DeviceLimit = 100 }
data DeviceTotals { device: Text, totals: Totals }
data Devices is Json { device_count: Int, devices: List<DeviceTotals> }

// The devices with the most stall time come first.
fn list_devices(
  _: Engineer,
  request: Request,
  broadcast: BroadcastId,
  wanted: DevicesWanted,
) -> Devices {
  now = Clock.now()
  database.read(request, state => {
    if not state.broadcasts.has(broadcast) { fail error.not_found() }
    var by_device = Map<Text, Totals>()
    for row in state.players.all().under(broadcast) {
      player = row.value()
      by_device.get_or_insert(player.device, Totals()).add_player(player, now)
    }

    var devices = by_device.map((device, totals) => DeviceTotals { device, totals })
    devices.sort_by(each => (-each.totals.times.stalled_ms, each.device[..]))
    devices.truncate(wanted.limit)
    Devices { device_count: by_device.size, devices }
  })
}

const max_curve_points = 100_000
const max_quality_points = 10_000

data AudienceWanted is http.Query { device: Text? }
data Curve is Json { peak: Peak, points: List<AudiencePoint> }

fn show_audience(
  caller: Staff,
  request: Request,
  broadcast: BroadcastId,
  steps: StepsWanted,
  wanted: AudienceWanted,
) -> Curve {
  // Only an engineer, whose role is 2, gets a device's curve. The number is written out so that a
  // slip in `is_engineer` or `engineer_role` breaks this claim, and doesn't change it too.
  claim if wanted.device is not none and caller.role < 2 { fails }

  if wanted.device is not none and not is_engineer(caller) {
    fail error.forbidden("Only engineers can read figures by device.")
  }

  database.read(request, state => {
    listing = error.found(state.broadcasts.get(broadcast))
    SteppedRange { from_ms, to_ms, step_ms } = steps.range(listing, max_curve_points)

    viewers = Audience.of_broadcast(state, broadcast, wanted.device)
    Curve { peak: viewers.peak(from_ms, to_ms), points: viewers.curve(from_ms, to_ms, step_ms) }
  })
}

data QualityWanted is http.Query {
  device: Text?,
  limit: DeviceLimit = 100,
  threshold_ppm: Threshold = 10_000,
  min_players: Threshold = 10,
}

fn show_quality(
  _: Engineer,
  request: Request,
  broadcast: BroadcastId,
  steps: StepsWanted,
  wanted: QualityWanted,
) -> Quality {
  now = Clock.now()
  database.read(request, state => {
    listing = error.found(state.broadcasts.get(broadcast))
    SteppedRange { from_ms, to_ms, step_ms } = steps.range(listing, max_quality_points)

    scope = Scope { broadcast, device: wanted.device, now }
    least = Thresholds { stall_ppm: wanted.threshold_ppm, players: wanted.min_players }
    var report = Quality.of(state, scope, Periods.steps(from_ms, to_ms, step_ms), least)
    report.devices.truncate(wanted.limit)
    report
  })
}
