// Finds the links that no fixed offsets could satisfy together.
import ./bounds { Scenario }
import ./clocks { Clocks, Event, Link, fits_readings, keeps_links }

pub type Verdict = consistent(Clocks) | contradictory(List<List<Link>>)

pub spec fn is_impossible(count: Int, events: [Event], links: [Link]) -> Bool {
  every scenario: Scenario {
    not (scenario.times.size == count + events.size
      and fits_readings(scenario, count, events)
      and keeps_links(scenario, count, links))
  }
}

// None of the links is innocent, since without any one of them the rest could be satisfied.
pub spec fn needs_each_link(count: Int, events: [Event], links: [Link]) -> Bool {
  every i in 0..links.size { not is_impossible(count, events, links.without(i)) }
}

// Each link that can't join the earlier ones gives one contradiction, which it begins. That link is
// then left out, so that one mistake isn't reported again for each link that follows it.
pub fn reconcile(count: Size, events: [Event], links: [Link]) -> Verdict {
  require events.all(event => event.clock < count)
  require links.all(link => link.cause < events.size and link.effect < events.size)
  claim (result is :contradictory(_)) == is_impossible(count, events, links)
  claim if result is :consistent(all) {
    all.count == count and all.events == events and all.links == links and all.assumed.is_empty()
  }

  claim if result is :contradictory(groups) {
    groups.size > 0 and every group in groups {
      is_impossible(count, events, group) and every link in group { links.has(link) }
    }
  }

  claim if result is :contradictory(groups) {
    every group in groups { needs_each_link(count, events, group) }
  }

  unlinked = Clocks(count, events)
  var linked = copy unlinked, found = List<List<Link>>()
  for link in links {
    if not linked.add(link) { found.push(explain(unlinked, link, linked)) }
  }

  proof clocks.some_scenario_is_allowed(linked)
  if found.is_empty() { :consistent(linked) } else { :contradictory(found) }
}

// Gathers just the suspects that a refused link conflicts with. Each round adds the first one that
// tips the balance, and clears those after it, so none of those gathered could be left out.
fn explain(unlinked: Clocks, refused: Link, accepted: Clocks) -> List<Link> {
  require unlinked.links.is_empty()
  proved require unlinked.assumed.is_empty() and accepted.assumed.is_empty()
  proved require accepted.count == unlinked.count and accepted.events == unlinked.events
  proved require is_impossible(accepted.count, accepted.events, accepted.links + [refused])
  spec count = unlinked.count
  spec events = unlinked.events
  claim is_impossible(count, events, result) and needs_each_link(count, events, result)
  claim every link in result { link == refused or accepted.links.has(link) }

  proof clocks.some_scenario_is_allowed(accepted)
  var guilty = copy unlinked, next = refused, suspects = accepted.links[..]
  while guilty.add(next) {
    invariant every link in suspects { accepted.links.has(link) }

    // The links that are still in play conflict, but not without any one that's been gathered.
    invariant is_impossible(count, events, guilty.links + [next] + suspects)
    invariant not is_impossible(count, events, guilty.links + suspects)
    invariant every i in 0..guilty.links.size {
      not is_impossible(count, events, guilty.links.without(i) + [next] + suspects)
    }

    found = first_refused(copy guilty, suspects)
    prove found is not none  // So the search never gives up.
    at = found else never
    next = suspects[at]
    suspects = suspects[..at]
  }

  spec group = guilty.links + [next]
  prove every i in 0..group.size { not is_impossible(count, events, group.without(i)) } by {
    more = if i < guilty.links.size { guilty.links.without(i) + [next] } else { guilty.links }
    fewer_are_possible(count, events, more + suspects, group.without(i))
  }

  guilty.links + [next]
}

proof fn fewer_are_possible(count: Int, events: [Event], links: [Link], fewer: [Link]) {
  require not is_impossible(count, events, links) and every link in fewer { links.has(link) }
  claim not is_impossible(count, events, fewer)
}

fn first_refused(take known: Clocks, links: [Link]) -> Size? {
  proved require known.assumed.is_empty()
  spec start = old known
  claim if result is some(at) {
    at < links.size
      and not is_impossible(start.count, start.events, start.links + links[..at])
      and is_impossible(start.count, start.events, start.links + links[..at + 1])
  } else {
    not is_impossible(start.count, start.events, start.links + links)
  }

  for at, link in links {
    invariant known.links == start.links + links[..at]

    proof clocks.some_scenario_is_allowed(known)
    if not known.add(link) { return at }
  }

  proof clocks.some_scenario_is_allowed(known)
  none
}
