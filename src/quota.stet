// Keeps one address from taking most of the store's time, for which all other posts wait.
// A post's cost is only known once it's made, so it's counted in the same change.
import server/store
import ./history { History }

// A unit of work is about half a microsecond, so this is a quarter of the store's time.
const period_ms = 250
const work_per_period = 125_000

// Most posts cost less than this, and the limit on their number is enough for them.
const ordinary_work = 100

// The work that each address has caused, keyed by the period and the address.
pub type Spending = store.Table<(Int, u64), Int, store.Unsaved>

fn period_of(now: Moment) -> Int { now.ms().floor_div(period_ms) }

// An address's first post in a period always has room, so no post is too large to be accepted.
pub fn has_room(spending: Spending, address: u64, now: Moment) -> Bool {
  (spending.get((period_of(now), address)) else 0) < work_per_period
}

pub fn charge(edit spending: Spending, address: u64, now: Moment, work: Int) {
  if work < ordinary_work { return }
  period = period_of(now)
  if spending.count_under(period) == 0 { spending.clear() }
  spent = spending.get((period, address)) else 0
  spending.put((period, address), spent + work)
}

// Any post reads and writes the player's whole history, however little it adds.
pub fn work_of(posted_events: Int, replayed_events: Int, history: History) -> Int {
  10 * posted_events + replayed_events + history.sessions.sum(session => 2 + session.spans.size)
}
