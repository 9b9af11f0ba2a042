// Cuts a range of time into periods, and shares stretches of time out among them.

// Each period runs from one edge up to, but not at, the next.
pub data Periods { edges: List<Int> } where edges.size >= 2 and edges.is_sorted()

// The last step stops at `to_ms`, so it may be shorter than the others.
pub fn Periods.steps(from_ms: Int, to_ms: Int, step_ms: Int) -> Periods {
  require from_ms < to_ms and step_ms > 0

  var edges = List<Int>(), at_ms = from_ms
  while at_ms < to_ms {
    edges.push(at_ms)
    at_ms += step_ms
  }

  edges.push(to_ms)
  Periods { edges }
}

pub fn Periods.count(self) -> Int { @edges.size - 1 }
pub fn Periods.from_ms(self) -> Int { @edges[0] }
pub fn Periods.to_ms(self) -> Int { @edges[@edges.size - 1] }
pub fn Periods.length_ms(self, index: Int) -> Int { @edges[index + 1] - @edges[index] }

// Returns none for a moment outside the range.
pub fn Periods.index_of(self, at_ms: Int) -> Int? {
  if at_ms < @from_ms() or at_ms >= @to_ms() { return none }
  @edges.partition_point(edge => edge <= at_ms) - 1
}

// How the number of stretches that are going on changes during one period, and how much time that
// adds to the period. Either may be negative.
pub data Change { count: Int = 0, ms: Int = 0 }

pub fn Change.add(edit self, other: Change) {
  @count += other.count
  @ms += other.ms
}

// Returns the period in which a stretch that begins (1) or ends (-1) first makes a difference, and
// that difference.
pub fn Periods.change_at(self, at_ms: Int, count: Int) -> (Int, Change)? {
  from_ms = max(at_ms, @from_ms())
  index = try @index_of(from_ms)
  (index, Change { count, ms: count * (@edges[index + 1] - from_ms) })
}

// The time that some stretches spend in each period. It notes only where they begin and end, so a
// stretch that crosses thousands of periods costs no more than a short one.
pub type TimeSpent { changes: List<Change> }

pub fn TimeSpent.new(periods: Periods) -> TimeSpent {
  TimeSpent { changes: List.filled(periods.count(), Change {}) }
}

pub fn TimeSpent.add(edit self, periods: Periods, from_ms: Int, to_ms: Int) {
  @note(periods, from_ms, 1)
  @note(periods, to_ms, -1)
}

fn TimeSpent.note(edit self, periods: Periods, at_ms: Int, count: Int) {
  (index, change) = periods.change_at(at_ms, count) else return
  @changes[index].add(change)
}

pub fn TimeSpent.ms_by_period(self, periods: Periods) -> List<Int> {
  var spent = List<Int>(), going_on = 0
  for index, change in @changes {
    spent.push(going_on * periods.length_ms(index) + change.ms)
    going_on += change.count
  }

  spent
}
