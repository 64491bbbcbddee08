import ./beliefs { Placed }
import ./range { Range }
import ./small_worlds { Hunch, World, as_beliefs, at, clock_count }

fn link(cause: Size, effect: Size) -> Link { Link { cause, effect } }

fn in_order(id: Int, events: [Size]) -> Belief {
  Belief { id, rule: :in_order(events.map(event => Placed { event, line: event })) }
}

fn contradictions_of(
  count: Size,
  events: [Event],
  links: [Link],
  assumed: [Belief],
) -> List<Contradiction> {
  match weigh_assumptions(weigh_links(count, events, links), assumed) {
    :consistent(_, _) => []
    :contradictory(found) => found
  }
}

fn all_but<T: Copy>(items: [T], at: Int) -> List<T> { items[..at] + items[at + 1..] }

test "a loop through three clocks is reported whole, without the link that's innocent" {
  events = [at(0, 0), at(1, 0), at(1, 6), at(2, 0), at(2, 6), at(0, 10), at(1, 50)]
  links = [link(0, 1), link(0, 6), link(2, 3), link(4, 5)]
  expect contradictions_of(3, events, links, []).map(it => it.links)
    == [[link(0, 1), link(2, 3), link(4, 5)]]
}

test "separate mistaken links are separate contradictions" {
  events = [at(0, 0), at(0, 5), at(1, 0)]
  links = [link(1, 0), link(0, 2), link(2, 0)]
  expect contradictions_of(2, events, links, []).map(it => it.links)
    == [[link(1, 0)], [link(0, 2), link(2, 0)]]
}

test "a contradiction of links is impossible, and needs every link that it has" (world: World) {
  match weigh_links(clock_count, world.events(), world.links()) {
    :consistent(_, _) => expect not world.happenings(world.links()).is_empty()
    :contradictory(found) => for it in found {
      expect world.happenings(it.links).is_empty()
      for i in 0..it.links.size { expect not world.happenings(all_but(it.links, i)).is_empty() }
    }
  }
}

test "the lines in between two that are out of order don't matter" {
  events = [at(0, 0), at(0, 50), Event { clock: 0, reading: Range { low: 0, high: 99 } }, at(0, 40)]
  assumed = [in_order(1, [0, 1, 2, 3])].list()
  expect contradictions_of(1, events, [], assumed)
    == [Contradiction { links: [], assumed, lines: [1, 3] }]
}

test "a link that only repeats the order of the lines isn't blamed along with it" {
  events =
    [at(0, 0), at(0, 1), at(0, 2)].map(it => Event { ..it, reading: Range { low: 0, high: 9 } })
  links = [Link { cause: 0, effect: 1 }, Link { cause: 2, effect: 0 }]
  assumed = [in_order(1, [0, 1, 2])].list()
  expect contradictions_of(1, events, links, assumed)
    == [Contradiction { links: [links[1]], assumed, lines: [0, 2] }]
}

test "separate mistaken assumptions are separate contradictions" {
  assumed = [in_order(1, [0, 1]), in_order(2, [2, 3])]
  found = contradictions_of(2, [at(0, 1), at(0, 0), at(1, 1), at(1, 0)], [], assumed)
  expect found.map(it => it.assumed.map(belief => belief.id)) == [[1], [2]]
}

test "a contradiction is impossible, and needs each link, assumption and line that it has" (
  world: World,
  hunches: List<Hunch>,
) {
  (links, all) = (world.links().first_items(2).list(), as_beliefs(hunches))
  found = contradictions_of(clock_count, world.events(), links, all)
  expect found.is_empty() != world.believed(links, all).is_empty()
  for contradiction in found {
    Contradiction { links: blamed, assumed, lines } = copy contradiction
    expect assumed.is_empty() == world.happenings(links).is_empty()
    expect blamed.all(it => links.has(it)) and assumed.all(it => all.has(it))
    expect world.believed(blamed, beliefs.among(assumed, lines)).is_empty()
    for i in 0..blamed.size {
      expect not world.believed(all_but(blamed, i), assumed).is_empty()
    }

    for i in 0..assumed.size {
      expect not world.believed(blamed, all_but(assumed, i)).is_empty()
    }

    for i in 0..lines.size {
      expect not world.believed(blamed, beliefs.among(assumed, all_but(lines, i))).is_empty()
    }
  }
}
