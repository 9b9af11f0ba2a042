// Cuts a range of time into periods, and shares stretches of time out among them.

// Each period runs from one edge up to, but not at, the next.
pub type Periods {
  pub readonly edges: List<Int>,
  pub readonly step_ms: Int,
  index_at_step: List<Int>,  // the period that each step begins in, which saves a search
}
  claim @edges.size >= 2 and @step_ms > 0
  claim every j in 0..@edges.size {
    every i in 0..j { @edges[i] < @edges[j] }
  }
  claim every step, index in @index_at_step {
    0 <= index < @edges.size and @edges[index] <= @edges[0] + step * @step_ms
  }

// Any step gives the same periods. Finding one is quickest if they all begin on a step.
pub fn Periods.new(take edges: List<Int>, step_ms: Int) -> Periods {
  require edges.size >= 2 and step_ms > 0
  require every i in 1..edges.size { edges[i - 1] < edges[i] }

  step_count = (edges[edges.size - 1] - edges[0]).ceil_div(step_ms)
  index_at_step = List.filled_by(step_count, step => {
    edges.partition_point(edge => edge <= edges[0] + step * step_ms) - 1
  })

  Periods { edges, step_ms, index_at_step }
}

// The last step stops at `to_ms`, so it may be shorter than the others.
pub fn Periods.steps(from_ms: Int, to_ms: Int, step_ms: Int) -> Periods {
  require from_ms < to_ms and step_ms > 0

  var edges = List<Int>(), at_ms = from_ms
  while at_ms < to_ms {
    edges.push(at_ms)
    at_ms += step_ms
  }

  edges.push(to_ms)
  Periods(edges, step_ms)
}

pub fn Periods.count(self) -> Int { @edges.size - 1 }
pub fn Periods.from_ms(self) -> Int { @edges[0] }
pub fn Periods.to_ms(self) -> Int { @edges[@edges.size - 1] }
pub fn Periods.length_ms(self, index: Int) -> Int { @edges[index + 1] - @edges[index] }

// Returns none for a moment outside the range.
pub fn Periods.index_of(self, at_ms: Int) -> Int? {
  claim (result is not none) == (@edges[0] <= at_ms < @edges[@edges.size - 1])
  claim if result is some(found) {
    0 <= found < @edges.size - 1 and @edges[found] <= at_ms < @edges[found + 1]
  }

  if at_ms < @from_ms() or at_ms >= @to_ms() { return none }
  var index = @index_at_step[(at_ms - @from_ms()) / @step_ms]
  while @edges[index + 1] <= at_ms { index += 1 }
  index
}

// How the number of stretches that are going on changes during one period, and how much time that
// adds to the period. Either may be negative.
pub data Change { count: Int = 0, ms: Int = 0 }

pub fn Change.add(edit self, other: Change) {
  @count += other.count
  @ms += other.ms
}

// Returns the period in which a stretch that begins (1) or ends (-1) first makes a difference, and
// that difference.
pub fn Periods.change_at(self, at_ms: Int, count: Int) -> (Int, Change)? {
  from_ms = max(at_ms, @from_ms())
  index = try @index_of(from_ms)
  (index, Change { count, ms: count * (@edges[index + 1] - from_ms) })
}

// The time that some stretches spend in each period. It notes only where they begin and end, so a
// stretch that crosses thousands of periods costs no more than a short one.
pub type TimeSpent { changes: List<Change> }

pub fn TimeSpent.new(periods: Periods) -> TimeSpent {
  claim every i in 0..periods.edges.size - 1 { result.ms_in(periods, i) == 0 }

  TimeSpent { changes: List.filled(periods.count(), Change {}) }
}

pub fn TimeSpent.add(edit self, periods: Periods, from_ms: Int, to_ms: Int) {
  claim every i in 0..periods.edges.size - 1 {
    if from_ms <= to_ms {
      @ms_in(periods, i)
        == (old self).ms_in(periods, i)
          + overlap_ms(from_ms, to_ms, periods.edges[i], periods.edges[i + 1])
    }
  }

  @note(periods, from_ms, 1)
  @note(periods, to_ms, -1)
}

fn TimeSpent.note(edit self, periods: Periods, at_ms: Int, count: Int) {
  claim every i in 0..periods.edges.size - 1 {
    @ms_in(periods, i)
      == (old self).ms_in(periods, i)
        + count * max(periods.edges[i + 1] - max(at_ms, periods.edges[i]), 0)
  }

  (index, change) = periods.change_at(at_ms, count) else return
  @changes[index].add(change)
}

pub fn TimeSpent.ms_by_period(self, periods: Periods) -> List<Int> {
  claim every i, ms in result { ms == @ms_in(periods, i) }

  var spent = List<Int>(), going_on = 0
  for index, change in @changes {
    spent.push(going_on * periods.length_ms(index) + change.ms)
    going_on += change.count
  }

  spent
}

pub spec fn TimeSpent.ms_in(self, periods: Periods, index: Int) -> Int {
  if not (0 <= index < periods.edges.size - 1) { return 0 }
  going_on = @changes[..min(index, @changes.size)].sum(each => each.count)
  going_on * (periods.edges[index + 1] - periods.edges[index]) + (@changes.get(index)?.ms else 0)
}

pub spec fn overlap_ms(from_ms: Int, to_ms: Int, other_from_ms: Int, other_to_ms: Int) -> Int {
  max(min(to_ms, other_to_ms) - max(from_ms, other_from_ms), 0)
}
