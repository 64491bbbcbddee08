// Works out all that follows from limits of the form "this point in time is at most so long after
// that one". Points are numbered from 0, and nothing here knows about logs or clocks.

// The point `to` is at most `most` after the point `from`. A negative `most` puts it before.
pub data Limit { from: Size, to: Size, most: Int }

// A time for each point. Only proofs use it, and its numbers can be of any size.
pub spec data Scenario { times: List<Int> }

pub spec fn obeys(times: [Int], limit: Limit) -> Bool {
  limit.from < times.size
    and limit.to < times.size
    and times[limit.to] - times[limit.from] <= limit.most
}

pub spec fn obeys_all(times: [Int], limits: [Limit]) -> Bool {
  every limit in limits { obeys(times, limit) }
}

// Throughout this file, a gap of none means that nothing limits it.
pub spec fn is_within(gap: Int, most: Int?) -> Bool {
  if most is some(limit) { gap <= limit } else { true }
}

pub spec fn is_at_most(gap: Int?, most: Int) -> Bool { gap is some(longest) and longest <= most }

spec fn is_no_detour(direct: Int?, first: Int?, second: Int?) -> Bool {
  if first is some(a) and second is some(b) { is_at_most(direct, a + b) } else { true }
}

// Some limits that can all be obeyed. `gaps[a][b]` is the longest that b can be after a.
pub type Bounds {
  pub readonly size: Size,
  pub readonly limits: List<Limit>,
  pub readonly gaps: List<List<Int?>>,
}
  claim @gaps.size == @size and every a in 0..@size { @gaps[a].size == @size }
  // The table says no more than the limits do.
  claim every scenario: Scenario {
    times = scenario.times
    if times.size == @size and obeys_all(times, @limits) {
      every a in 0..@size {
        every b in 0..@size { is_within(times[b] - times[a], @gaps[a][b]) }
      }
    }
  }
  // Nor does it say less, since it has every limit, and no detour would shorten a gap.
  claim every limit in @limits {
    limit.from < @size and limit.to < @size and is_at_most(@gaps[limit.from][limit.to], limit.most)
  }
  claim every a in 0..@size { @gaps[a][a] == 0 }
  claim every a in 0..@size {
    every b in 0..@size {
      every c in 0..@size { is_no_detour(@gaps[a][c], @gaps[a][b], @gaps[b][c]) }
    }
  }

pub fn Bounds.new(size: Size) -> Bounds {
  claim result.size == size and result.limits.is_empty()

  gaps = List.filled_by(size, a => List.filled_by(size, b => if a == b { some(0) } else { none }))
  Bounds { size, limits: [], gaps }
}

// Returns false, and changes nothing, if no times could obey this limit along with the others.
pub fn Bounds.add(edit self, limit: Limit) -> Bool {
  require limit.from < @size and limit.to < @size
  claim @size == old @size
  claim if result { @limits == old @limits + [limit] } else { identical(self, old self) }
  claim result == not is_at_most((old @gaps)[limit.to][limit.from], -limit.most - 1)
  claim result or every scenario: Scenario {
    times = scenario.times
    not (times.size == @size and obeys_all(times, @limits) and obeys(times, limit))
  }

  if @gaps[limit.to][limit.from] is some(back) and back + limit.most < 0 { return false }
  onward = copy @gaps[limit.to]
  for edit row in @gaps { shorten_row(edit row, limit, onward) }

  @limits.push(limit)
  true
}

// Updates the gaps from one point, given the gaps that lead on from the end of a new limit.
fn shorten_row(edit row: List<Int?>, limit: Limit, onward: [Int?]) {
  require row.size == onward.size and limit.from < row.size and limit.to < row.size
  proved require every b in 0..row.size { is_no_detour(row[b], row[limit.to], onward[b]) }
  claim row.size == onward.size and every b in 0..row.size {
    if (old row)[limit.from] is some(before) and onward[b] is some(after) {
      through = before + limit.most + after
      row[b] is some(gap) and gap == min((old row)[b] else through, through)
    } else {
      row[b] == (old row)[b]
    }
  }

  before = row[limit.from] else return

  // If the limit is no shortcut to its own end, it's none to any point beyond.
  if row[limit.to] is some(direct) and direct <= before + limit.most { return }
  for b, after in onward {
    through = before + limit.most + (after else continue)
    row[b] = min(row[b] else through, through)
  }
}

// Gives each point the latest time that obeys every limit, and isn't after the one wished for.
pub fn Bounds.settle(self, wishes: [Int]) -> List<Int> {
  require wishes.size == @size
  claim result.size == @size and obeys_all(result, @limits)

  List.filled_by(@size, point => @latest(point, wishes))
}

fn Bounds.latest(self, point: Size, wishes: [Int]) -> Int {
  require point < @size and wishes.size == @size
  claim every other in 0..@size { is_within(result - wishes[other], @gaps[other][point]) }
  claim any other in 0..@size { is_at_most(@gaps[other][point], result - wishes[other]) }

  var time = wishes[point]
  for other in 0..@size {
    if @gaps[other][point] is some(gap) { time = min(time, wishes[other] + gap) }
  }

  time
}

// No gap could be narrower, since each value within it is the true one in some scenario.
pub proof fn gap_is_reached(limited: Bounds, from: Size, to: Size, gap: Int) {
  require from < limited.size and to < limited.size
  require is_within(gap, limited.gaps[from][to]) and is_within(-gap, limited.gaps[to][from])
  claim any scenario: Scenario {
    times = scenario.times
    times.size == limited.size
      and obeys_all(times, limited.limits)
      and times[to] - times[from] == gap
  }

  // The other points wish to be so late that no gap from them can hold these two back.
  far = max(gap, 0) + (1 << 64)
  wishes = range_list(0, limited.size).map(point => {
    if point == from { 0 } else if point == to { gap } else { far }
  })

  times = range_list(0, limited.size).map(point => held_back(limited, point, wishes, limited.size))
  scenario = Scenario { times }
  prove times[from] == 0 and times[to] == gap
  prove obeys_all(scenario.times, limited.limits)
}

// What `latest` would give if no number could overflow, going by the first `count` points.
spec fn held_back(limited: Bounds, point: Int, wishes: [Int], count: Int) -> Int {
  require 0 <= point < limited.size and wishes.size == limited.size and 0 <= count <= limited.size
  claim every other in 0..count {
    is_within(result - wishes[other], limited.gaps[other][point])
  }

  claim any other in 0..limited.size {
    is_at_most(limited.gaps[other][point], result - wishes[other])
  }

  if count == 0 { return wishes[point] }
  time = held_back(limited, point, wishes, count - 1)
  if limited.gaps[count - 1][point] is some(gap) {
    min(time, wishes[count - 1] + gap)
  } else {
    time
  }
}
