import ./small_worlds { Hunch, World, as_beliefs, at, clock_count, event_count }

// Clock 0 sends at 100 and hears back at 120. Clock 1 hears at 150 and answers at 155.
fn round_trip() -> Clocks {
  var clocks = Clocks(2, [at(0, 100), at(1, 150), at(1, 155), at(0, 120), at(0, 110)])
  expect clocks.add(Link { cause: 0, effect: 1 })
  expect clocks.offset(1, 0) == Range { low: none, high: 49 }
  expect clocks.add(Link { cause: 2, effect: 3 })
  clocks
}

test "a request and its reply limit an offset from both sides" {
  clocks = round_trip()
  expect clocks.offset(1, 0) == Range { low: 36, high: 49 }
  expect clocks.offset(0, 1) == Range { low: -49, high: -36 }
  expect clocks.time_of(1, 0) == Range { low: 101, high: 114 }
  expect clocks.delay(4, 1) == Range { low: -9, high: 4 }
}

test "events on one clock stay in order, although their ranges on another overlap" {
  expect round_trip().time_of(2, 0) == Range { low: 106, high: 119 }
  expect round_trip().is_before(1, 2)
}

test "a scenario follows a guess as far as the links allow" {
  (wish, offset) = each((40, 40), (0, 36), (99, 49))
  scenario = round_trip().scenario(0, [Guess { clock: 1, offset: wish }])
  expect scenario[0] - scenario[1] == offset
}

test "every answer agrees with trying every scenario" (world: World) {
  var clocks = Clocks(clock_count, world.events())
  for link in world.links() {
    is_possible = not world.happenings(clocks.links + [link]).is_empty()
    expect clocks.add(link) == is_possible
  }

  ways = world.happenings(clocks.links)
  for a in 0..event_count {
    for b in 0..event_count {
      expect clocks.is_before(a, b) == ways.all(way => way.times[a] < way.times[b])
    }
  }

  // Stamps here are so close that no limit on an offset allows five ticks or more.
  offsets = ways.map(way => way.offsets[1])
  (least, most) = (try offsets.min(), try offsets.max())
  expect clocks.offset(1, 0).low == if least > -5 { some(least) } else { none }
  expect clocks.offset(1, 0).high == if most < 5 { some(most) } else { none }
}

test "with assumptions, every answer agrees with trying every scenario" (
  world: World,
  hunches: List<Hunch>,
) {
  var known = Clocks(clock_count, world.events())
  for link in world.links().first_items(2) { _ = known.add(link) }

  ways = world.believed(known.links, as_beliefs(hunches))
  narrowed = known.assuming(as_beliefs(hunches))
  expect (narrowed is none) == ways.is_empty()
  clocks = narrowed else return
  for a in 0..event_count {
    for b in 0..event_count {
      expect clocks.is_before(a, b) == ways.all(way => way.times[a] < way.times[b])
    }
  }

  offsets = ways.map(way => way.offsets[1])
  (least, most) = (try offsets.min(), try offsets.max())
  expect clocks.offset(1, 0).low == if least > -5 { some(least) } else { none }
  expect clocks.offset(1, 0).high == if most < 5 { some(most) } else { none }
}
