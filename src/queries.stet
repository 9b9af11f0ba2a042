// The parts of a query that several routes share.
import error
import server/http
import ./state { Broadcast }

pub type PageSize = Int where 1 <= it <= 500

// A fraction of a millisecond is dropped, here as in the reports.
pub fn check_range(from: Moment, to: Moment) {
  if to.ms() <= from.ms() { fail error.bad_request("to has to be after from") }
}

// The range and the step of a report that has a point for each step.
pub data StepsWanted is http.Query { from: Moment?, to: Moment?, step_seconds: StepSeconds = 60 }
pub type StepSeconds = Int where 1 <= it <= 86_400
pub data SteppedRange { from_ms: Int, to_ms: Int, step_ms: Int }

// An end that wasn't asked for is the broadcast's.
pub fn StepsWanted.range(self, listing: Broadcast, max_points: Int) -> SteppedRange {
  (from, to) = (@from else listing.starts_at, @to else listing.ends_at)
  check_range(from, to)

  step_ms = @step_seconds * 1000
  if to.ms() - from.ms() > step_ms * max_points {
    fail error.bad_request("That's over {max_points} points.", code: "too_many_points")
  }

  SteppedRange { from_ms: from.ms(), to_ms: to.ms(), step_ms }
}
