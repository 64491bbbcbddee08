// Weighs the assumptions along with the links, and finds those that can't all hold.
import ./beliefs { Belief, all_hold, holds_among }
import ./bounds { Limit, Scenario, obeys_all }
import ./clocks { Clocks, Event, Link, fits_readings, keeps_links }
import ./contradictions { Verdict }
import ./search

// One contradiction. Where lines are assumed to be in order, `lines` has the events whose order
// matters.
pub data Conflict { links: List<Link>, assumed: List<Belief> = [], lines: List<Size> = [] }

// `known` goes by the stamps and the links alone, and `believed` by the assumptions too.
pub type Outcome = agreed(known: Clocks, believed: Clocks) | conflicting(List<Conflict>)

pub spec fn is_allowed(scenario: Scenario, count: Int, events: [Event], links: [Link]) -> Bool {
  scenario.times.size == count + events.size
    and fits_readings(scenario, count, events)
    and keeps_links(scenario, count, links)
}

pub spec fn cannot_hold(count: Int, events: [Event], links: [Link], assumed: [Belief]) -> Bool {
  every scenario: Scenario {
    not (is_allowed(scenario, count, events, links) and all_hold(scenario, count, assumed))
  }
}

// The same, if the order of any lines but these doesn't count.
pub spec fn cannot_hold_among(
  count: Int,
  events: [Event],
  links: [Link],
  assumed: [Belief],
  lines: [Size],
) -> Bool {
  every scenario: Scenario {
    not (is_allowed(scenario, count, events, links)
      and every belief in assumed { holds_among(scenario, count, belief.rule, lines) })
  }
}

// It can't hold, and none of its links or assumptions is innocent. Its lines are enough to show
// that, and wouldn't be without any one of them.
pub spec fn is_contradiction(count: Int, events: [Event], it: Conflict) -> Bool {
  cannot_hold(count, events, it.links, it.assumed)
    and (every i in 0..it.links.size {
      not cannot_hold(count, events, it.links.without(i), it.assumed)
    })
    and (every i in 0..it.assumed.size {
      not cannot_hold(count, events, it.links, it.assumed.without(i))
    })
    and cannot_hold_among(count, events, it.links, it.assumed, it.lines)
    and every i in 0..it.lines.size {
      not cannot_hold_among(count, events, it.links, it.assumed, it.lines.without(i))
    }
}

pub spec fn is_made_of(conflict: Conflict, links: [Link], assumed: [Belief]) -> Bool {
  conflict.links.all(it => links.has(it)) and conflict.assumed.all(it => assumed.has(it))
}

// Each group of links is shown as it is, with no assumption.
pub spec fn are_just_links(found: [Conflict], groups: [List<Link>]) -> Bool {
  found.size == groups.size and every i, it in found {
    it.links == groups[i].reversed() and it.assumed.is_empty() and it.lines.is_empty()
  }
}

// `verdict` is what the links say by themselves.
pub fn weigh(verdict: Verdict, assumed: [Belief]) -> Outcome {
  require if verdict is :consistent(known) { known.assumed.is_empty() } else { true }
  claim if verdict is :contradictory(groups) {
    result is :conflicting(found) and are_just_links(found, groups)
  }

  claim if verdict is :consistent(known) {
    (result is :conflicting(_)) == cannot_hold(known.count, known.events, known.links, assumed)
  }

  claim if result is :agreed(known, believed) {
    verdict == :consistent(known)
      and (believed.count, believed.events, believed.links)
        == (known.count, known.events, known.links)
      and believed.assumed == assumed
      and (believed == known or not assumed.is_empty())
  }

  claim if verdict is :consistent(known) and result is :conflicting(found) {
    found.size > 0 and every it in found {
      is_made_of(it, known.links, assumed) and is_contradiction(known.count, known.events, it)
    }
  }

  match verdict {
    :contradictory(groups) => :conflicting(groups.map(it => Conflict { links: it.reversed() }))
    :consistent(known) => match known.assuming(assumed) {
      some(believed) => :agreed(known, believed)
      none => :conflicting(find_all(known, assumed))
    }
  }
}

// As with links, each assumption that can't join the earlier ones gives one contradiction, and is
// then left out.
fn find_all(known: Clocks, assumed: [Belief]) -> List<Conflict> {
  claim result.size > 0 or not cannot_hold(known.count, known.events, known.links, assumed)
  claim every it in result {
    is_made_of(it, known.links, assumed) and is_contradiction(known.count, known.events, it)
  }

  proof clocks.some_scenario_is_allowed(known)
  var accepted = List<Belief>(), found = List<Conflict>()
  for at, belief in assumed {
    invariant found.size > 0 or accepted == assumed[..at]
    invariant every it in accepted { assumed.has(it) }

    suspects = accepted + [belief]
    if clashes(known.count, known.events, known.links, suspects) {
      found.push(explain(known.count, known.events, known.links, suspects))
    } else {
      accepted = suspects
    }
  }

  found
}

fn explain(count: Size, events: [Event], linked: [Link], suspects: [Belief]) -> Conflict {
  proved require cannot_hold(count, events, linked, suspects)
  claim is_made_of(result, linked, suspects) and is_contradiction(count, events, result)

  // While it has every line, a conflict means just what its links and assumptions do.
  lines = suspects.flat_map(it => it.events())
  prove every scenario: Scenario {
    every it in suspects {
      holds_among(scenario, count, it.rule, lines) == beliefs.holds(scenario, count, it.rule)
    }
  }

  everything = Conflict { links: linked.list(), assumed: suspects.list(), lines }
  few_links = pare(count, events, everything, :links)
  few_premises = pare(count, events, few_links, :assumed)

  // Taking assumptions away can't make a link that was needed any less so.
  spec links = few_premises.links
  spec assumed = few_premises.assumed
  prove every i in 0..links.size { not cannot_hold(count, events, links.without(i), assumed) }

  prove every i in 0..assumed.size {
    not cannot_hold(count, events, links, assumed.without(i))
  } by {
    prove is_needed(count, events, few_premises, :assumed, i)
  }

  pare(count, events, few_premises, :lines)
}

type Part = links | assumed | lines

// Takes from one part of a conflict all that it can spare. It tries long runs first, since most of
// them are usually spare.
fn pare(count: Size, events: [Event], start: Conflict, part: Part) -> Conflict {
  proved require is_broken(count, events, start)
  claim is_broken(count, events, result) and is_pared_from(result, start, part)
  claim every i in 0..result.size_of(part) { is_needed(count, events, result, part, i) }

  var kept = copy start, run = start.size_of(part)
  loop {
    run = max(run / 2, 1)
    size = kept.size_of(part)
    var at = 0
    while at < kept.size_of(part) {
      invariant is_broken(count, events, kept) and is_pared_from(kept, start, part)
      invariant at >= 0 and kept.size_of(part) <= size
      invariant if run == 1 and kept.size_of(part) == size {
        at <= size and every i in 0..at { is_needed(count, events, kept, part, i) }
      }

      fewer = kept.cut(part, at, min(at + run, kept.size_of(part)))
      if clashes(count, events, fewer.links, beliefs.among(fewer.assumed, fewer.lines)) {
        kept = fewer
      } else {
        at += run
      }
    }

    if run == 1 and kept.size_of(part) == size { return kept }
  }
}

fn Conflict.size_of(self, part: Part) -> Size {
  match part {
    :links => @links.size
    :assumed => @assumed.size
    :lines => @lines.size
  }
}

fn Conflict.cut(self, part: Part, from: Int, to: Int) -> Conflict {
  match part {
    :links => Conflict { ..self, links: @links[..from] + @links[to..] }
    :assumed => Conflict { ..self, assumed: @assumed[..from] + @assumed[to..] }
    :lines => Conflict { ..self, lines: @lines[..from] + @lines[to..] }
  }
}

spec fn is_broken(count: Int, events: [Event], it: Conflict) -> Bool {
  cannot_hold_among(count, events, it.links, it.assumed, it.lines)
}

spec fn is_needed(count: Int, events: [Event], it: Conflict, part: Part, i: Int) -> Bool {
  0 <= i < it.size_of(part) and not match part {
    :links => cannot_hold_among(count, events, it.links.without(i), it.assumed, it.lines)
    :assumed => cannot_hold_among(count, events, it.links, it.assumed.without(i), it.lines)
    :lines => cannot_hold_among(count, events, it.links, it.assumed, it.lines.without(i))
  }
}

spec fn is_pared_from(it: Conflict, start: Conflict, part: Part) -> Bool {
  is_made_of(it, start.links, start.assumed)
    and (part is :links or it.links == start.links)
    and (part is :assumed or it.assumed == start.assumed)
    and (part is :lines or it.lines == start.lines)
}

fn clashes(count: Size, events: [Event], links: [Link], assumed: [Belief]) -> Bool {
  claim result == cannot_hold(count, events, links, assumed)

  limits =
    reading_limits(count, events) + link_limits(count, links) + beliefs.limits_of(count, assumed)

  not search.can_obey(count + events.size, limits)
}

fn link_limits(count: Size, links: [Link]) -> List<Limit> {
  claim every scenario: Scenario {
    obeys_all(scenario.times, result) == keeps_links(scenario, count, links)
  }

  links.map(link => Limit { from: count + link.effect, to: count + link.cause, most: -1 })
}

fn reading_limits(count: Size, events: [Event]) -> List<Limit> {
  require events.all(event => event.clock < count)
  claim every scenario: Scenario {
    if scenario.times.size == count + events.size {
      obeys_all(scenario.times, result) == fits_readings(scenario, count, events)
    }
  }

  var found = List<Limit>()
  for i, event in events {
    (clock, point) = (event.clock, count + i)
    if event.reading.high is some(high) { found.push(Limit { from: clock, to: point, most: high }) }
    if event.reading.low is some(low) { found.push(Limit { from: point, to: clock, most: -low }) }
  }

  found
}

// The events to quote under one of its assumptions.
pub fn Conflict.lines_of(self, belief: Belief) -> List<Size> {
  claim every event: Size {
    result.has(event)
      == (@lines.has(event) and belief.rule is :in_order(all) and all.any(it => it.event == event))
  }

  belief.events().filter(event => @lines.has(event))
}
