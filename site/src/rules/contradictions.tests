import ./range { Range }
import ./small_worlds { World, clock_count }

fn at(clock: Size, tick: Int) -> Event { Event { clock, reading: Range { low: tick, high: tick } } }
fn link(cause: Size, effect: Size) -> Link { Link { cause, effect } }

test "a loop through three clocks is reported whole, without the link that's innocent" {
  events = [at(0, 0), at(1, 0), at(1, 6), at(2, 0), at(2, 6), at(0, 10), at(1, 50)]
  links = [link(0, 1), link(0, 6), link(2, 3), link(4, 5)]
  :contradictory(groups) = reconcile(3, events, links) else panic("it was consistent")
  expect groups == [[link(4, 5), link(2, 3), link(0, 1)]]
}

test "separate mistakes are separate contradictions" {
  events = [at(0, 0), at(0, 5), at(1, 0)]
  links = [link(1, 0), link(0, 2), link(2, 0)]
  :contradictory(groups) = reconcile(2, events, links) else panic("it was consistent")
  expect groups == [[link(1, 0)], [link(2, 0), link(0, 2)]]
}

test "a contradiction is impossible, and needs every link that it has" (world: World) {
  match reconcile(clock_count, world.events(), world.links()) {
    :consistent(_) => expect not world.happenings(world.links()).is_empty()
    :contradictory(groups) => for group in groups {
      expect world.happenings(group).is_empty()
      for i in 0..group.size {
        expect not world.happenings(group[..i] + group[i + 1..]).is_empty()
      }
    }
  }
}
