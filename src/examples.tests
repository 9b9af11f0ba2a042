// Helpers for the tests of several modules.
import ./event { Event, Kind, UnixMs }
import ./history { History }

pub fn history_of(events: [(UnixMs, Kind)]) -> History {
  var history = History()
  for index, (at_ms, kind) in events { history.add(Event { seq: index + 1, at_ms, kind }) }
  history
}
