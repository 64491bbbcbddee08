// Tells whether limits can all be obeyed. That's far quicker than working out all that follows from
// them, so a contradiction can be pared down by asking it many times.
import ./bounds { Limit, Scenario, obeys, obeys_all }

// It brings points forward until every limit is obeyed, or a point would bring itself forward.
pub fn can_obey(size: Size, limits: [Limit]) -> Bool {
  claim result == any scenario: Scenario {
    scenario.times.size == size and obeys_all(scenario.times, limits)
  }

  var times = List.filled(size, 0), moved_by = List<Limit?>.filled(size, none)
  var sweep = limits.list()
  loop {
    // A chain of limits settles in one sweep if that runs its way, so they go each way in turn.
    sweep.reverse()
    var is_settled = true
    for limit in sweep {
      latest = times[limit.from] + limit.most
      if times[limit.to] <= latest { continue }
      if closes_loop(limit, moved_by) { return false }
      times[limit.to] = latest
      moved_by[limit.to] = limit
      is_settled = false
    }

    if is_settled { return true }
  }
}

// Whether this limit, with those that last moved each point, puts a point before itself.
fn closes_loop(limit: Limit, moved_by: [Limit?]) -> Bool {
  var point = limit.from, total = limit.most
  while point != limit.to {
    earlier = moved_by[point] else return false
    total += earlier.most
    point = earlier.from
  }

  total < 0
}

// Pares down items that are enough, until none can be spared. It tries long runs first, since most
// of them are usually spare.
pub fn fewest<T: Copy + Equal>(items: [T], is_enough: fn([T]) -> Bool) -> List<T> {
  proved require is_enough(items)
  claim is_enough(result) and every item in result { items.has(item) }
  claim every i in 0..result.size { not is_enough(result.without(i)) }

  var kept = items.list(), run = items.size
  loop {
    run = max(run / 2, 1)
    size = kept.size
    var at = 0
    while at < kept.size {
      invariant kept.size <= size and is_enough(kept)
      invariant if run == 1 and kept.size == size {
        every i in 0..at { not is_enough(kept.without(i)) }
      }

      fewer = kept[..at] + kept[min(at + run, kept.size)..]
      if is_enough(fewer) { kept = fewer } else { at += run }
    }

    if run == 1 and kept.size == size { return kept }
  }
}
