// Finds a contradiction among links alone, by starting with one that was refused and gathering
// those that it contradicts. contradictions.stet says why there are two searches.
import ./clocks { Clocks, Event, Link }
import ./contradictions { Contradiction, cannot_hold, is_contradiction }

// Each round adds the first suspect that tips the balance, and clears those after it, so none of
// those gathered could be left out.
pub fn gather(unlinked: Clocks, refused: Link, accepted: Clocks) -> Contradiction {
  require unlinked.links.is_empty()
  proved require unlinked.assumed.is_empty() and accepted.assumed.is_empty()
  proved require accepted.count == unlinked.count and accepted.events == unlinked.events
  proved require cannot_hold(accepted.count, accepted.events, accepted.links + [refused], [])
  spec count = unlinked.count
  spec events = unlinked.events
  claim is_contradiction(count, events, result)
  claim result.assumed.is_empty() and result.lines.is_empty()
  claim every link in result.links { link == refused or accepted.links.has(link) }

  proof clocks.some_scenario_is_allowed(accepted)
  var guilty = copy unlinked, next = refused, suspects = accepted.links[..]
  while guilty.add(next) {
    invariant every link in suspects { accepted.links.has(link) }
    invariant every link in guilty.links + [next] { link == refused or accepted.links.has(link) }

    // The links that are still in play can't all hold, but could without any that's been gathered.
    invariant cannot_hold(count, events, guilty.links + [next] + suspects, [])
    invariant not cannot_hold(count, events, guilty.links + suspects, [])
    invariant every i in 0..guilty.links.size {
      not cannot_hold(count, events, guilty.links.without(i) + [next] + suspects, [])
    }

    found = first_refused(copy guilty, suspects)
    prove found is not none  // So the search never gives up.
    at = found else never
    next = suspects[at]
    suspects = suspects[..at]
  }

  spec gathered = guilty.links + [next]
  prove every i in 0..gathered.size { not cannot_hold(count, events, gathered.without(i), []) } by {
    more = if i < guilty.links.size { guilty.links.without(i) + [next] } else { guilty.links }
    fewer_are_possible(count, events, more + suspects, gathered.without(i))
  }

  // They were gathered from the newest to the oldest, and are shown in the order they were made.
  links = (guilty.links + [next]).reversed()
  prove every i in 0..links.size { not cannot_hold(count, events, links.without(i), []) } by {
    fewer_are_possible(count, events, gathered.without(links.size - 1 - i), links.without(i))
  }

  Contradiction { links }
}

proof fn fewer_are_possible(count: Int, events: [Event], links: [Link], fewer: [Link]) {
  require not cannot_hold(count, events, links, []) and every link in fewer { links.has(link) }
  claim not cannot_hold(count, events, fewer, [])
}

fn first_refused(take known: Clocks, links: [Link]) -> Size? {
  proved require known.assumed.is_empty()
  spec start = old known
  claim if result is some(at) {
    at < links.size
      and not cannot_hold(start.count, start.events, start.links + links[..at], [])
      and cannot_hold(start.count, start.events, start.links + links[..at + 1], [])
  } else {
    not cannot_hold(start.count, start.events, start.links + links, [])
  }

  for at, link in links {
    invariant known.links == start.links + links[..at]

    proof clocks.some_scenario_is_allowed(known)
    if not known.add(link) { return at }
  }

  proof clocks.some_scenario_is_allowed(known)
  none
}
