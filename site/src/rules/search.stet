// Tells whether limits can all be obeyed. That's far quicker than working out all that follows from
// them, so a contradiction can be pared down by asking it many times.
import ./bounds { Limit, Scenario, obeys, obeys_all }

// It brings points forward until every limit is obeyed, or a point would bring itself forward.
pub fn can_obey(size: Size, limits: [Limit]) -> Bool {
  claim result == any scenario: Scenario {
    scenario.times.size == size and obeys_all(scenario.times, limits)
  }

  var times = List.filled(size, 0), moved_by = List<Limit?>.filled(size, none)
  var sweep = limits.list()
  loop {
    invariant times.size == size and is_permutation(sweep, limits) and are_from(moved_by, limits)

    // A chain of limits settles in one sweep if that runs its way, so they go each way in turn.
    sweep.reverse()
    var is_settled = true
    for at, limit in sweep {
      invariant times.size == size and are_from(moved_by, limits)
      invariant if is_settled { obeys_all(times, sweep[..at]) }

      latest = times[limit.from] + limit.most
      if times[limit.to] <= latest { continue }
      if closes_loop(limit, moved_by) { return false }
      times[limit.to] = latest
      moved_by[limit.to] = limit
      is_settled = false
    }

    if is_settled { return true }
  }
}

// Each point was moved by one of the limits on it.
spec fn are_from(moved_by: [Limit?], limits: [Limit]) -> Bool {
  every point, it in moved_by {
    if it is some(limit) { limit.to == point and limits.has(limit) }
  }
}

// Whether this limit, with those that last moved each point, puts a point before itself.
fn closes_loop(limit: Limit, moved_by: [Limit?]) -> Bool {
  claim every scenario: Scenario {
    not (result and obeys(scenario.times, limit) and obeys_moves(scenario.times, moved_by))
  }

  var point = limit.from, total = limit.most
  while point != limit.to {
    invariant every scenario: Scenario {
      if obeys(scenario.times, limit) and obeys_moves(scenario.times, moved_by) {
        obeys(scenario.times, Limit { from: point, to: limit.to, most: total })
      }
    }

    earlier = moved_by[point] else return false
    total += earlier.most
    point = earlier.from
  }

  total < 0
}

spec fn obeys_moves(times: [Int], moved_by: [Limit?]) -> Bool {
  every point, it in moved_by {
    if it is some(limit) { limit.to == point and obeys(times, limit) }
  }
}
