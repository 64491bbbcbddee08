// Whether some fixed offsets satisfy the links and the assumptions, and if none do, which of those
// contradict each other.
//
// Two searches find a contradiction: gathering.stet among the links alone, and paring.stet once
// there are assumptions too. Neither can stand in for the other. Where several sets of links would
// do, gathering blames the oldest and paring the newest, so they'd show different ones. And
// gathering fills in a table of every gap afresh for each suspect, which is too slow for the many
// limits that an assumption sets.
import ./beliefs { Belief, all_hold, holds_among }
import ./bounds { Scenario }
import ./clocks { Clocks, Event, Link, fits_readings, keeps_links }
import ./gathering
import ./paring

// Links and assumptions that can't all hold, each in the order in which they were made. Where lines
// are assumed to be in order, `lines` has the events whose order matters.
pub data Contradiction { links: List<Link>, assumed: List<Belief> = [], lines: List<Size> = [] }

// `known` goes by the stamps and the links alone, and `believed` by the assumptions too.
pub type Outcome = consistent(known: Clocks, believed: Clocks) | contradictory(List<Contradiction>)

// What the links say, with nothing assumed.
pub fn weigh_links(count: Size, events: [Event], links: [Link]) -> Outcome {
  require events.all(event => event.clock < count)
  require links.all(link => link.cause < events.size and link.effect < events.size)
  claim (result is :contradictory(_)) == cannot_hold(count, events, links, [])
  claim if result is :consistent(known, believed) {
    known.count == count
      and known.events == events
      and known.links == links
      and known.assumed.is_empty()
      and believed == known
  }

  claim if result is :contradictory(found) {
    are_contradictions(found, count, events, links, [])
      and every it in found { it.assumed.is_empty() and it.lines.is_empty() }
  }

  // Each link that can't join the earlier ones gives one contradiction. That link is then left out,
  // so that one mistake isn't reported again for each link that follows it.
  unlinked = Clocks(count, events)
  var linked = copy unlinked, found = List<Contradiction>()
  for link in links {
    if not linked.add(link) { found.push(gathering.gather(unlinked, link, linked)) }
  }

  proof clocks.some_scenario_is_allowed(linked)
  if found.is_empty() { :consistent(linked, linked) } else { :contradictory(found) }
}

// Goes on from what the links say. If they contradict each other, only that is shown. This is a
// step of its own, so that changing an assumption doesn't weigh the links again.
pub fn weigh_assumptions(by_links: Outcome, assumed: [Belief]) -> Outcome {
  require if by_links is :consistent(known, _) { known.assumed.is_empty() } else { true }
  claim if by_links is :contradictory(_) { result == by_links }
  claim if by_links is :consistent(known, _) {
    (result is :contradictory(_)) == cannot_hold(known.count, known.events, known.links, assumed)
  }

  claim if result is :consistent(known, believed) {
    by_links is :consistent(linked, _)
      and known == linked
      and (believed.count, believed.events, believed.links)
        == (known.count, known.events, known.links)
      and believed.assumed == assumed
      and (believed == known or not assumed.is_empty())
  }

  claim if by_links is :consistent(known, _) and result is :contradictory(found) {
    are_contradictions(found, known.count, known.events, known.links, assumed)
  }

  :consistent(known, _) = by_links else return by_links
  match known.assuming(assumed) {
    some(believed) => :consistent(known, believed)
    none => :contradictory(blame_assumptions(known, assumed))
  }
}

// As with links, each assumption that can't join the earlier ones gives one contradiction, and is
// then left out.
fn blame_assumptions(known: Clocks, assumed: [Belief]) -> List<Contradiction> {
  claim result.size > 0 or not cannot_hold(known.count, known.events, known.links, assumed)
  claim every it in result {
    is_made_of(it, known.links, assumed) and is_contradiction(known.count, known.events, it)
  }

  proof clocks.some_scenario_is_allowed(known)
  var accepted = List<Belief>(), found = List<Contradiction>()
  for at, belief in assumed {
    invariant found.size > 0 or accepted == assumed[..at]
    invariant every it in accepted { assumed.has(it) }

    suspects = accepted + [belief]
    if paring.clashes(known.count, known.events, known.links, suspects) {
      found.push(paring.pare(known.count, known.events, known.links, suspects))
    } else {
      accepted = suspects
    }
  }

  found
}

// The events to quote under one of its assumptions.
pub fn Contradiction.lines_of(self, belief: Belief) -> List<Size> {
  claim every event: Size {
    result.has(event)
      == (@lines.has(event) and belief.rule is :in_order(all) and all.any(it => it.event == event))
  }

  belief.events().filter(event => @lines.has(event))
}

// The rest of this file is only for the claims.

pub spec fn is_allowed(scenario: Scenario, count: Int, events: [Event], links: [Link]) -> Bool {
  scenario.times.size == count + events.size
    and fits_readings(scenario, count, events)
    and keeps_links(scenario, count, links)
}

pub spec fn cannot_hold(count: Int, events: [Event], links: [Link], assumed: [Belief]) -> Bool {
  every scenario: Scenario {
    not (is_allowed(scenario, count, events, links) and all_hold(scenario, count, assumed))
  }
}

// The same, if the order of any lines but these doesn't count.
pub spec fn cannot_hold_among(
  count: Int,
  events: [Event],
  links: [Link],
  assumed: [Belief],
  lines: [Size],
) -> Bool {
  every scenario: Scenario {
    not (is_allowed(scenario, count, events, links)
      and every belief in assumed { holds_among(scenario, count, belief.rule, lines) })
  }
}

// It can't hold, and none of its links or assumptions is innocent. Its lines are enough to show
// that, and wouldn't be without any one of them.
pub spec fn is_contradiction(count: Int, events: [Event], it: Contradiction) -> Bool {
  cannot_hold(count, events, it.links, it.assumed)
    and (every i in 0..it.links.size {
      not cannot_hold(count, events, it.links.without(i), it.assumed)
    })
    and (every i in 0..it.assumed.size {
      not cannot_hold(count, events, it.links, it.assumed.without(i))
    })
    and cannot_hold_among(count, events, it.links, it.assumed, it.lines)
    and every i in 0..it.lines.size {
      not cannot_hold_among(count, events, it.links, it.assumed, it.lines.without(i))
    }
}

pub spec fn is_made_of(contradiction: Contradiction, links: [Link], assumed: [Belief]) -> Bool {
  contradiction.links.all(it => links.has(it)) and contradiction.assumed.all(it => assumed.has(it))
}

// There's at least one, and each is a contradiction among these links and assumptions.
pub spec fn are_contradictions(
  found: [Contradiction],
  count: Int,
  events: [Event],
  links: [Link],
  assumed: [Belief],
) -> Bool {
  found.size > 0 and every it in found {
    is_made_of(it, links, assumed) and is_contradiction(count, events, it)
  }
}
