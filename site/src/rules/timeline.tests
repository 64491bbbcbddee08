import ./small_worlds { World, at, clock_count }

test "an effect follows its cause even if its stamp is earlier" {
  var known = Clocks(2, [at(1, 5), at(0, 100)])
  expect own_order(known) == [Place { event: 0, step: 1 }, Place { event: 1, step: 1 }]
  expect known.add(Link { cause: 1, effect: 0 })
  expect own_order(known) == [Place { event: 1, step: 1 }, Place { event: 0, step: 2 }]
}

expect own_order(Clocks(0, [])).is_empty()

test "a step begins just where every scenario agrees that it can" (world: World) {
  var known = Clocks(clock_count, world.events())
  for link in world.links() { _ = known.add(link) }

  ways = world.happenings(known.links)
  row = own_order(known)
  for cut in 1..row.size {
    is_certain = every way in ways {
      every a in row[..cut] {
        every b in row[cut..] { way.times[a.event] < way.times[b.event] }
      }
    }

    expect row[cut].step - row[cut - 1].step == if is_certain { 1 } else { 0 }
  }
}
