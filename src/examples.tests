// Helpers for the tests of several modules.
import ./event { Event, Kind, UnixMs }
import ./history { History }

// Numbers the events from 1.
pub fn numbered(events: [(UnixMs, Kind)]) -> List<Event> {
  var all = List<Event>()
  for index, (at_ms, kind) in events { all.push(Event { seq: index + 1, at_ms, kind }) }
  all
}

pub fn history_of(events: [(UnixMs, Kind)]) -> History { History.of(numbered(events)) }
