// Finds the links that no fixed offsets could satisfy together.
import ./bounds { Scenario }
import ./clocks { Clocks, Event, Link, fits_readings, keeps_links }

pub type Verdict = consistent(Clocks) | contradictory(List<List<Link>>)

pub spec fn is_impossible(count: Int, events: [Event], links: [Link]) -> Bool {
  every scenario: Scenario {
    not (scenario.times.size == count + events.size
      and fits_readings(scenario, count, events)
      and keeps_links(scenario, count, links))
  }
}

// Each link that can't join the earlier ones gives one contradiction, which it begins. That link is
// then left out, so that one mistake isn't reported again for each link that follows it.
pub fn reconcile(count: Size, events: [Event], links: [Link]) -> Verdict {
  require events.all(event => event.clock < count)
  require links.all(link => link.cause < events.size and link.effect < events.size)
  claim if result is :consistent(all) {
    all.count == count and all.events == events and all.links == links
  }

  claim if result is :contradictory(groups) {
    groups.size > 0 and every group in groups {
      is_impossible(count, events, group) and every link in group { links.has(link) }
    }
  }

  unlinked = Clocks(count, events)
  var linked = copy unlinked, found = List<List<Link>>()
  for link in links {
    if not linked.add(link) { found.push(explain(unlinked, link, linked.links)) }
  }

  if found.is_empty() { :consistent(linked) } else { :contradictory(found) }
}

// Gathers just the suspects that a refused link conflicts with. Each round adds the first one that
// tips the balance, so none of those gathered could be left out.
fn explain(unlinked: Clocks, refused: Link, suspects: [Link]) -> List<Link> {
  require unlinked.links.is_empty()
  claim is_impossible(unlinked.count, unlinked.events, result)
  claim every link in result { link == refused or suspects.has(link) }

  var guilty = copy unlinked, next = refused
  while guilty.add(next) {
    next =
      first_refused(copy guilty, suspects) else panic("the suspects don't conflict with the link")
  }

  guilty.links + [next]
}

fn first_refused(take known: Clocks, links: [Link]) -> Link? {
  claim if result is some(link) { links.has(link) }

  for link in links {
    if not known.add(link) { return link }
  }

  none
}
