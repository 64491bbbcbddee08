import ./beliefs { Placed }
import ./range { Range }
import ./small_worlds { Hunch, World, as_beliefs, clock_count }

fn at(clock: Size, tick: Int) -> Event { Event { clock, reading: Range { low: tick, high: tick } } }

fn in_order(id: Int, events: [Size]) -> Belief {
  Belief { id, rule: :in_order(events.map(event => Placed { event, line: event })) }
}

fn conflicts_of(count: Size, events: [Event], links: [Link], assumed: [Belief]) -> List<Conflict> {
  match weigh(contradictions.reconcile(count, events, links), assumed) {
    :agreed(_, _) => []
    :conflicting(found) => found
  }
}

test "the lines in between two that are out of order don't matter" {
  events = [at(0, 0), at(0, 50), Event { clock: 0, reading: Range { low: 0, high: 99 } }, at(0, 40)]
  assumed = [in_order(1, [0, 1, 2, 3])].list()
  expect conflicts_of(1, events, [], assumed) == [Conflict { links: [], assumed, lines: [1, 3] }]
}

test "a link that only repeats the order of the lines isn't blamed along with it" {
  events =
    [at(0, 0), at(0, 1), at(0, 2)].map(it => Event { ..it, reading: Range { low: 0, high: 9 } })
  links = [Link { cause: 0, effect: 1 }, Link { cause: 2, effect: 0 }]
  assumed = [in_order(1, [0, 1, 2])].list()
  expect conflicts_of(1, events, links, assumed)
    == [Conflict { links: [links[1]], assumed, lines: [0, 2] }]
}

test "separate mistakes are separate contradictions" {
  assumed = [in_order(1, [0, 1]), in_order(2, [2, 3])]
  found = conflicts_of(2, [at(0, 1), at(0, 0), at(1, 1), at(1, 0)], [], assumed)
  expect found.map(it => it.assumed.map(belief => belief.id)) == [[1], [2]]
}

fn all_but<T: Copy>(items: [T], at: Int) -> List<T> { items[..at] + items[at + 1..] }

test "a contradiction is impossible, and needs each link, assumption and line that it has" (
  world: World,
  hunches: List<Hunch>,
) {
  (links, all) = (world.links().first_items(2).list(), as_beliefs(hunches))
  found = conflicts_of(clock_count, world.events(), links, all)
  expect found.is_empty() != world.believed(links, all).is_empty()
  for conflict in found {
    Conflict { links: blamed, assumed, lines } = copy conflict
    expect assumed.is_empty() == world.happenings(links).is_empty()
    expect blamed.all(it => links.has(it)) and assumed.all(it => all.has(it))
    expect world.believed(blamed, beliefs.among(assumed, lines)).is_empty()
    for i in 0..blamed.size {
      expect not world.believed(all_but(blamed, i), assumed).is_empty()
    }

    for i in 0..assumed.size {
      expect not world.believed(blamed, all_but(assumed, i)).is_empty()
    }

    for i in 0..lines.size {
      expect not world.believed(blamed, beliefs.among(assumed, all_but(lines, i))).is_empty()
    }
  }
}
