// Finds a contradiction among links and assumptions, by starting with them all and taking away
// whatever it can spare. contradictions.stet says why there are two searches.
import ./beliefs { Belief, holds_among }
import ./bounds { Limit, Scenario, obeys_all }
import ./clocks { Event, Link, fits_readings, keeps_links }
import ./contradictions {
  Contradiction, cannot_hold, cannot_hold_among, is_contradiction, is_made_of,
}
import ./search

pub fn pare(count: Size, events: [Event], linked: [Link], suspects: [Belief]) -> Contradiction {
  proved require cannot_hold(count, events, linked, suspects)
  claim is_made_of(result, linked, suspects) and is_contradiction(count, events, result)

  // While it has every line, a contradiction means just what its links and assumptions do.
  lines = suspects.flat_map(it => it.events())
  prove every scenario: Scenario {
    every it in suspects {
      holds_among(scenario, count, it.rule, lines) == beliefs.holds(scenario, count, it.rule)
    }
  }

  everything = Contradiction { links: linked.list(), assumed: suspects.list(), lines }
  few_links = pare_part(count, events, everything, :links)
  few_premises = pare_part(count, events, few_links, :assumed)

  spec links = few_premises.links
  spec assumed = few_premises.assumed

  // Taking assumptions away can't make a link that was needed any less so.
  prove every i in 0..links.size { not cannot_hold(count, events, links.without(i), assumed) }

  prove every i in 0..assumed.size {
    not cannot_hold(count, events, links, assumed.without(i))
  } by {
    prove is_needed(count, events, few_premises, :assumed, i)
  }

  pare_part(count, events, few_premises, :lines)
}

type Part = links | assumed | lines

// Takes from one part of a contradiction all that it can spare. It tries long runs first, since
// most of them are usually spare.
fn pare_part(count: Size, events: [Event], start: Contradiction, part: Part) -> Contradiction {
  proved require is_broken(count, events, start)
  claim is_broken(count, events, result) and is_pared_from(result, start, part)
  claim every i in 0..size_of(result, part) { is_needed(count, events, result, part, i) }

  var kept = copy start, run = size_of(start, part)
  loop {
    run = max(run / 2, 1)
    size = size_of(kept, part)
    var at = 0
    while at < size_of(kept, part) {
      // What's left of the start still can't hold.
      invariant is_broken(count, events, kept) and is_pared_from(kept, start, part)
      invariant at >= 0 and size_of(kept, part) <= size
      invariant if run == 1 and size_of(kept, part) == size {
        at <= size and every i in 0..at { is_needed(count, events, kept, part, i) }
      }

      fewer = cut(kept, part, at, min(at + run, size_of(kept, part)))
      if clashes(count, events, fewer.links, beliefs.among(fewer.assumed, fewer.lines)) {
        kept = fewer
      } else {
        at += run
      }
    }

    if run == 1 and size_of(kept, part) == size { return kept }
  }
}

fn size_of(it: Contradiction, part: Part) -> Size {
  match part {
    :links => it.links.size
    :assumed => it.assumed.size
    :lines => it.lines.size
  }
}

fn cut(it: Contradiction, part: Part, from: Int, to: Int) -> Contradiction {
  match part {
    :links => Contradiction { ..it, links: it.links[..from] + it.links[to..] }
    :assumed => Contradiction { ..it, assumed: it.assumed[..from] + it.assumed[to..] }
    :lines => Contradiction { ..it, lines: it.lines[..from] + it.lines[to..] }
  }
}

spec fn is_broken(count: Int, events: [Event], it: Contradiction) -> Bool {
  cannot_hold_among(count, events, it.links, it.assumed, it.lines)
}

spec fn is_needed(count: Int, events: [Event], it: Contradiction, part: Part, i: Int) -> Bool {
  0 <= i < size_of(it, part) and not match part {
    :links => cannot_hold_among(count, events, it.links.without(i), it.assumed, it.lines)
    :assumed => cannot_hold_among(count, events, it.links, it.assumed.without(i), it.lines)
    :lines => cannot_hold_among(count, events, it.links, it.assumed, it.lines.without(i))
  }
}

spec fn is_pared_from(it: Contradiction, start: Contradiction, part: Part) -> Bool {
  is_made_of(it, start.links, start.assumed)
    and (part is :links or it.links == start.links)
    and (part is :assumed or it.assumed == start.assumed)
    and (part is :lines or it.lines == start.lines)
}

pub fn clashes(count: Size, events: [Event], links: [Link], assumed: [Belief]) -> Bool {
  claim result == cannot_hold(count, events, links, assumed)

  limits =
    reading_limits(count, events) + link_limits(count, links) + beliefs.limits_of(count, assumed)

  not search.can_obey(count + events.size, limits)
}

fn link_limits(count: Size, links: [Link]) -> List<Limit> {
  claim every scenario: Scenario {
    obeys_all(scenario.times, result) == keeps_links(scenario, count, links)
  }

  links.map(link => Limit { from: count + link.effect, to: count + link.cause, most: -1 })
}

fn reading_limits(count: Size, events: [Event]) -> List<Limit> {
  require events.all(event => event.clock < count)
  claim every scenario: Scenario {
    if scenario.times.size == count + events.size {
      obeys_all(scenario.times, result) == fits_readings(scenario, count, events)
    }
  }

  var found = List<Limit>()
  for i, event in events {
    (clock, point) = (event.clock, count + i)
    if event.reading.high is some(high) { found.push(Limit { from: clock, to: point, most: high }) }
    if event.reading.low is some(low) { found.push(Limit { from: point, to: clock, most: -low }) }
  }

  found
}
