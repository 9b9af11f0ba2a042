// A slow, plain version of the rules in README.md, which calls none of the real code. It keeps no
// state, and answers each question by looking back over the events.
import ./event { Event, Kind }
import ./playback { Activity }

// An event, at the time that it's taken to have happened.
data Heard { at_ms: Int, kind: Kind }

// `moments` has an activity and its length for each gap between two events.
pub data ModelSession {
  first_ms: Int,
  last_ms: Int,
  moments: List<(Activity, Int)>,
  last_activity: Activity,
}

pub fn model_sessions(posted: [Event]) -> List<ModelSession> {
  var sessions = List<ModelSession>(), heard = List<Heard>(), began = 0, is_stopped = false
  for event in one_for_each_number(posted) {
    before_ms = sessions.last()?.last_ms
    at_ms = max(event.at_ms, before_ms else 0)
    index = heard.size
    heard.push(Heard { at_ms, kind: event.kind })
    if is_stopped and event.kind != :play { continue }
    follows_silence = before_ms is some(ms) and at_ms - ms > 90_000
    if is_stopped { began = index }

    is_stopped = event.kind == :end
    if is_stopped and follows_silence { continue }
    if began == index or follows_silence {
      sessions.push(ModelSession {
        first_ms: at_ms,
        last_ms: at_ms,
        moments: [],
        last_activity: :starting,
      })
    }

    edit session = sessions[sessions.size - 1]
    session.moments.push((activity_after(heard[..index], began), at_ms - session.last_ms))
    session.last_ms = at_ms
    session.last_activity = activity_after(heard, began)
  }

  sessions
}

fn one_for_each_number(posted: [Event]) -> List<Event> {
  var events = posted.sorted_by(event => (event.seq, event.at_ms, Int(event.kind)))
  events.dedup_by(event => event.seq)
  events
}

// The player last started afresh at `heard[began]`. Only a seek matters from before that.
fn activity_after(heard: [Heard], began: Int) -> Activity {
  run = heard[began..]
  if run.last_where(each => each.kind is :play | :pause)?.kind == :pause { return :paused }
  ready = run.find_last_where(each => each.kind == :buffer_ready) else return :starting
  if run[ready..].any(each => each.kind == :seek) { return :seeking }
  emptied = run[ready..].find_where(each => each.kind == :buffer_empty) else return :playing
  seek = heard.find_last_where(each => each.kind == :seek) else return :stalled
  landed = heard[seek..].first_where(each => each.kind is :buffer_ready | :end)
    else panic("`ready` is later")
  if run[ready + emptied].at_ms - landed.at_ms <= 2000 { :seeking } else { :stalled }
}

pub fn ModelSession.ms_in(self, wanted: Activity) -> Int {
  @moments.sum(((activity, ms)) => if activity == wanted { ms } else { 0 })
}

// The activities in order, without repeats.
fn ModelSession.story(self) -> List<Activity> {
  var story = @moments.filter(((_, ms)) => ms > 0).map(((activity, _)) => activity)
  story.push(@last_activity)
  story.dedup()
  story
}

pub fn ModelSession.stall_count(self) -> Int { @story().count(each => each == :stalled) }

pub fn ModelSession.ends_in_stall(self) -> Bool {
  @story().last_where(each => each is :stalled | :playing) == :stalled
}
