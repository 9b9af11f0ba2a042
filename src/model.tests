// A slow, plain version of the rules in README.md, which calls none of the real code. It keeps no
// state, and answers each question by looking back over the events.
import json { Json }
import ./audience { Peak, AudiencePoint }
import ./event { Event, Kind }
import ./incidents { Thresholds }
import ./playback { Activity }
import ./session { Times }
import ./stalls { Stall }
import ./totals { Stalls, Startups }
import ./waits { StallFigures, StartupFigures }

// An event, at the time that it's taken to have happened.
data Heard { at_ms: Int, kind: Kind }

// `moments` has an activity and its length for each gap between two events.
pub data ModelSession {
  first_ms: Int,
  last_ms: Int,
  moments: List<(Activity, Int)>,
  last_activity: Activity,
  needs_first_frame: Bool,
  is_preloaded: Bool,  // Its first frame was ready before its `play`.
  has_old_stall: Bool,  // A stall was going on before its silence, and it didn't begin with `play`.
  ends_ready: Bool = false,  // Its buffer is ready at its last event.
  kinds: List<Kind> = [],
  is_followed: Bool = false,  // The player was heard from again, after this session.
}

pub fn model_sessions(posted: [Event]) -> List<ModelSession> {
  var events = List<Event>()
  for event in one_for_each_number(posted) {
    if events.last() is some(last) and event.seq - last.seq > 1 and may_guess_after(events) {
      events.push(Event { ..event, kind: :buffer_ready })
    }

    events.push(event)
  }

  sessions_of(events)
}

// Whether a gap in the numbers after these events is read as a `buffer_ready`.
fn may_guess_after(events: [Event]) -> Bool {
  control = events.last_where(each => each.kind is :play | :end)?.kind
  if control == :end or (control is none and events[0].seq == 1) { return false }
  if events.last_where(each => each.kind is :seek | :buffer_ready | :end)?.kind == :seek {
    return false
  }

  unpaused = events + [Event { ..events[events.size - 1], kind: :play }]
  sessions_of(unpaused).last()?.last_activity != :seeking
}

fn sessions_of(events: [Event]) -> List<ModelSession> {
  var sessions = List<ModelSession>(), heard = List<Heard>(), began = 0
  var is_stopped = events.any(event => event.seq == 1)
  for event in events {
    before_ms = sessions.last()?.last_ms
    at_ms = max(event.at_ms, heard.last()?.at_ms else 0)
    index = heard.size
    heard.push(Heard { at_ms, kind: event.kind })
    if is_stopped and event.kind != :play { continue }
    follows_silence = before_ms is some(ms) and at_ms - ms > 90_000
    starts_afresh = is_stopped or sessions.is_empty()
    if starts_afresh { began = preloaded_at(heard[..index]) else index }

    if follows_silence { sessions[sessions.size - 1].is_followed = true }
    is_stopped = event.kind == :end
    if is_stopped and follows_silence { continue }
    if starts_afresh or follows_silence {
      sessions.push(ModelSession {
        first_ms: at_ms,
        last_ms: at_ms,
        moments: [],
        last_activity: :starting,
        needs_first_frame: starts_afresh
          or (event.kind == :play
            and not heard[began..index].any(each => each.kind == :buffer_ready)),
        has_old_stall: event.kind != :play and sessions.last()?.last_activity == :stalled,
        is_preloaded: starts_afresh and began < index,
      })
    }

    edit session = sessions[sessions.size - 1]
    session.moments.push((activity_after(heard[..index], began), at_ms - session.last_ms))
    session.last_ms = at_ms
    session.kinds.push(event.kind)
    session.last_activity = activity_after(heard, began)
    session.ends_ready = heard.last_where(
      each => each.kind is :buffer_ready | :buffer_empty | :seek
    )?.kind == :buffer_ready
  }

  sessions
}

// The `buffer_ready` that still stands after these events, if one does.
fn preloaded_at(heard: [Heard]) -> Int? {
  at = try heard.find_last_where(each => each.kind is :buffer_ready | :buffer_empty | :seek | :end)
  if heard[at].kind == :buffer_ready { at } else { none }
}

fn one_for_each_number(posted: [Event]) -> List<Event> {
  var events =
    posted.sorted_by(event => (event.seq, event.kind == :unknown, event.at_ms, Int(event.kind)))
  events.dedup_by(event => event.seq)
  events
}

// The player last started afresh at `heard[began]`, or preloaded there for that start. Only a seek
// matters from before that.
fn activity_after(heard: [Heard], began: Int) -> Activity {
  run = heard[began..]
  if run.last_where(each => each.kind is :play | :pause)?.kind == :pause { return :paused }
  ready = run.find_last_where(each => each.kind == :buffer_ready) else return :starting
  if run[ready..].any(each => each.kind == :seek) { return :seeking }
  emptied = run[ready..].find_where(each => each.kind == :buffer_empty) else return :playing
  seek = heard.find_last_where(each => each.kind == :seek) else return :stalled
  landed = heard[seek..].first_where(each => each.kind is :buffer_ready | :end)
    else panic("`ready` is later")
  if run[ready + emptied].at_ms - landed.at_ms <= 2000 { :seeking } else { :stalled }
}

pub fn ModelSession.ms_in(self, wanted: Activity) -> Int {
  @moments.sum(((activity, ms)) => if activity == wanted { ms } else { 0 })
}

// The activities in order, without repeats, each with its length.
fn ModelSession.story(self) -> List<(Activity, Int)> {
  var moments = @moments.filter(((_, ms)) => ms > 0), story = List<(Activity, Int)>()
  if not @kinds.has(:end) { moments.push((@last_activity, 0)) }
  for run in moments.chunks_by(((activity, _)) => activity) {
    story.push((run[0].0, run.sum(((_, ms)) => ms)))
  }

  story
}

pub fn ModelSession.ends_in_stall(self) -> Bool {
  @stalls(0).any(stall => stall.outcome != :stayed)
}

fn ModelSession.got_first_frame(self) -> Bool { @is_preloaded or @kinds.has(:buffer_ready) }

fn ModelSession.is_open(self, now_ms: Int) -> Bool {
  not @kinds.has(:end) and not @is_followed and now_ms <= @last_ms + 90_000
}

pub fn ModelSession.stalls(self, now_ms: Int) -> List<Stall> {
  story = @story()
  var found = List<Stall>()
  for index, (activity, ms) in story {
    if activity != :stalled or (index == 0 and @has_old_stall) { continue }
    has_gone_on =
      @ends_ready or story[index + 1..].any(((later, _)) => later is :stalled | :playing)
    found.push(Stall {
      at: Moment.from_ms(@first_ms + story[..index].sum(each => each.1)),
      ms,
      outcome: if has_gone_on { :stayed } else if @is_open(now_ms) { :undecided } else { :left },
    })
  }

  found
}

pub data ModelPlayer {
  device: Text,
  sessions: List<ModelSession>,
  missing_events: Int,
  unknown_events: Int,
}

pub fn model_player(devices: [Text], posted: [Event]) -> ModelPlayer {
  numbers = posted.map(event => Int(event.seq))
  expected = List.filled_by(numbers.max() else 0, i => i + 1)
  ModelPlayer {
    device: devices.sorted()[0],
    sessions: model_sessions(posted),
    missing_events: expected.count(seq => not numbers.has(seq)),
    unknown_events: one_for_each_number(posted).count(event => event.kind == :unknown),
  }
}

pub fn ModelPlayer.last_ms(self) -> Int? { @sessions.last()?.last_ms }

pub fn ModelPlayer.stalls(self, now_ms: Int) -> List<Stall> {
  @sessions.flat_map(each => each.stalls(now_ms))
}

pub data ModelTotals is Json {
  players: Int,
  sessions: Int,
  open_sessions: Int,
  length_ms: Int,
  times: Times,
  startups: Startups,
  stalls: Stalls,
  quality_changes: Int,
  missing_events: Int,
  unknown_events: Int,
}

pub fn model_totals(players: [ModelPlayer], now_ms: Int) -> ModelTotals {
  sessions = players.flat_map(player => player.sessions)
  found = players.flat_map(player => player.stalls(now_ms))
  starts = sessions.filter(each => each.needs_first_frame)
  waits = starts.filter(each => each.got_first_frame()).map(each => each.ms_in(:starting))
  ModelTotals {
    players: players.size,
    sessions: sessions.size,
    open_sessions: sessions.count(each => each.is_open(now_ms)),
    length_ms: sessions.sum(each => each.last_ms - each.first_ms),
    times: Times {
      starting_ms: sessions.sum(each => each.ms_in(:starting)),
      playing_ms: sessions.sum(each => each.ms_in(:playing)),
      paused_ms: sessions.sum(each => each.ms_in(:paused)),
      seeking_ms: sessions.sum(each => each.ms_in(:seeking)),
      stalled_ms: sessions.sum(each => each.ms_in(:stalled)),
    },
    startups: Startups {
      count: waits.size,
      wait_ms: waits.sum(),
      longest_wait_ms: waits.max() else 0,
      abandoned: starts.count(each => not each.got_first_frame() and not each.is_open(now_ms)),
    },
    stalls: Stalls {
      count: found.size,
      longest_ms: found.map(stall => stall.ms).max() else 0,
      ended_in_leaving: found.count(stall => stall.outcome == :left),
    },
    quality_changes: sessions.sum(each => each.kinds.count(kind => kind == :quality_changed)),
    missing_events: players.sum(player => player.missing_events),
    unknown_events: players.sum(player => player.unknown_events),
  }
}

pub data ModelCurve is Json { peak: Peak, points: List<AudiencePoint> }

fn model_viewers(players: [ModelPlayer], at_ms: Int) -> Int {
  players.count(player => player.sessions.any(each => each.first_ms <= at_ms < each.last_ms))
}

fn model_peak(players: [ModelPlayer], from_ms: Int, to_ms: Int) -> Peak {
  changes =
    players.flat_map(player => player.sessions.flat_map(each => [each.first_ms, each.last_ms]))
  moments = changes.filter(ms => from_ms < ms < to_ms) + [from_ms]
  at_ms = moments.sorted_by(ms => (-model_viewers(players, ms), ms))[0]
  Peak { at: Moment.from_ms(at_ms), viewers: model_viewers(players, at_ms) }
}

pub fn model_curve(players: [ModelPlayer], from_ms: Int, to_ms: Int, step_ms: Int) -> ModelCurve {
  points = List.filled_by((to_ms - from_ms).ceil_div(step_ms), index => {
    at_ms = from_ms + index * step_ms
    AudiencePoint {
      at: Moment.from_ms(at_ms),
      viewers: model_viewers(players, at_ms),
      peak_viewers: model_peak(players, at_ms, min(at_ms + step_ms, to_ms)).viewers,
    }
  })

  ModelCurve { peak: model_peak(players, from_ms, to_ms), points }
}

pub data ModelFigures {
  length_ms: Int,
  times: Times,
  stall_ppm: Int?,
  stalls: StallFigures,
  stalled_players: Int,
  startups: StartupFigures,
}

pub ModelFigures is Json { writes_null = true }

fn ModelSession.ms_during(self, wanted: Activity, from_ms: Int, to_ms: Int) -> Int {
  var at_ms = @first_ms, total = 0
  for (activity, ms) in @moments {
    if activity == wanted {
      total += max(min(at_ms + ms, to_ms) - max(at_ms, from_ms), 0)
    }

    at_ms += ms
  }

  total
}

pub fn model_figures(
  players: [ModelPlayer],
  from_ms: Int,
  to_ms: Int,
  now_ms: Int,
) -> ModelFigures {
  sessions = players.flat_map(player => player.sessions)
  times = Times {
    starting_ms: sessions.sum(each => each.ms_during(:starting, from_ms, to_ms)),
    playing_ms: sessions.sum(each => each.ms_during(:playing, from_ms, to_ms)),
    paused_ms: sessions.sum(each => each.ms_during(:paused, from_ms, to_ms)),
    seeking_ms: sessions.sum(each => each.ms_during(:seeking, from_ms, to_ms)),
    stalled_ms: sessions.sum(each => each.ms_during(:stalled, from_ms, to_ms)),
  }

  watched_ms = times.playing_ms + times.stalled_ms
  begun = players
    .flat_map(player => player.stalls(now_ms))
    .filter(stall => from_ms <= stall.at.ms() < to_ms)
  starts = sessions.filter(each => each.needs_first_frame and from_ms <= each.first_ms < to_ms)
  waits = starts.filter(each => each.got_first_frame()).map(each => each.ms_in(:starting))
  ModelFigures {
    length_ms: sessions.sum(each => max(min(each.last_ms, to_ms) - max(each.first_ms, from_ms), 0)),
    times,
    stall_ppm: if watched_ms == 0 { none } else { times.stalled_ms * 1_000_000 / watched_ms },
    stalls: StallFigures {
      count: begun.size,
      ended_in_leaving: begun.count(stall => stall.outcome == :left),
    },
    stalled_players: players.count(player => {
      player.sessions.any(each => each.ms_during(:stalled, from_ms, to_ms) > 0)
        or player.stalls(now_ms).any(stall => from_ms <= stall.at.ms() < to_ms)
    }),
    startups: StartupFigures {
      count: waits.size,
      abandoned: starts.count(each => not each.got_first_frame() and not each.is_open(now_ms)),
      median_wait_ms: least_that_covers(waits, 50),
      p95_wait_ms: least_that_covers(waits, 95),
    },
  }
}

fn least_that_covers(waits: [Int], percent: Int) -> Int? {
  waits.filter(wait => 100 * waits.count(each => each <= wait) >= percent * waits.size).min()
}

pub data ModelPoint { at: Moment, figures: ModelFigures }
pub data ModelDevice { device: Text, figures: ModelFigures }
pub data ModelIncident { from: Moment, to: Moment, figures: ModelFigures, worst_device: Text }

pub data ModelQuality is Json {
  overall: ModelFigures,
  points: List<ModelPoint>,
  device_count: Int,
  devices: List<ModelDevice>,
  incidents: List<ModelIncident>,
}

fn model_devices(
  players: [ModelPlayer],
  from_ms: Int,
  to_ms: Int,
  now_ms: Int,
) -> List<ModelDevice> {
  players
    .group_by(each => copy each.device)
    .map((device, group) => ModelDevice {
      device,
      figures: model_figures(group, from_ms, to_ms, now_ms),
    })
    .sorted_by(each => (-each.figures.times.stalled_ms, each.device[..]))
}

fn ModelFigures.stalls_too_much(self, least: Thresholds) -> Bool {
  @stall_ppm is some(ppm) and ppm >= least.stall_ppm and @stalled_players >= least.players
}

fn ModelFigures.losses(self) -> Int { @stalls.ended_in_leaving + @startups.abandoned }

fn ModelFigures.is_bad(self, least: Thresholds) -> Bool {
  waits = @stalls.count + @startups.count + @startups.abandoned
  @stalls_too_much(least) or (@losses() >= least.players and @losses() >= waits.ceil_div(4))
}

pub fn model_quality(
  players: [ModelPlayer],
  from_ms: Int,
  to_ms: Int,
  step_ms: Int,
  least: Thresholds,
  now_ms: Int,
) -> ModelQuality {
  points = List.filled_by((to_ms - from_ms).ceil_div(step_ms), index => {
    at_ms = from_ms + index * step_ms
    figures = model_figures(players, at_ms, min(at_ms + step_ms, to_ms), now_ms)
    ModelPoint { at: Moment.from_ms(at_ms), figures }
  })

  var found = List<ModelIncident>()
  for run in points.chunks_by(point => point.figures.is_bad(least)) {
    if not run[0].figures.is_bad(least) { continue }
    (first_ms, end_ms) = (run[0].at.ms(), min(run[0].at.ms() + run.size * step_ms, to_ms))
    var ranked = model_devices(players, first_ms, end_ms, now_ms)
    if not run.any(point => point.figures.stalls_too_much(least)) {
      ranked.sort_by(each => (-each.figures.losses(), each.device[..]))
    }

    found.push(ModelIncident {
      from: run[0].at,
      to: Moment.from_ms(end_ms),
      figures: model_figures(players, first_ms, end_ms, now_ms),
      worst_device: ranked[0].device,
    })
  }

  devices = model_devices(players, from_ms, to_ms, now_ms)
  overall = model_figures(players, from_ms, to_ms, now_ms)
  ModelQuality { overall, points, device_count: devices.size, devices, incidents: found }
}
