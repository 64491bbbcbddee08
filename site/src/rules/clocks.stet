// What links between events, and any assumptions, reveal about the clocks that stamped them.
//
// A *scenario* is one way that things could have happened. It's a list of true times: first the
// time at which each clock read zero, which fixes that clock's offset, and then each event's time.
import ./beliefs { Belief, all_hold }
import ./bounds { Bounds, Limit, Scenario, obeys_all }
import ./range { Range, is_in }

// `reading` is what the clock showed. It's a range, since a stamp such as 02:14:07 lasts a second.
pub data Event { clock: Size, reading: Range }

// The cause came strictly before the effect. Each is a position in the list of events.
pub data Link { cause: Size, effect: Size }

pub spec fn fits_readings(scenario: Scenario, count: Int, events: [Event]) -> Bool {
  count >= 0 and scenario.times.size >= count + events.size and every i, event in events {
    event.clock < count
      and is_in(scenario.times[count + i] - scenario.times[event.clock], event.reading)
  }
}

pub spec fn keeps_links(scenario: Scenario, count: Int, links: [Link]) -> Bool {
  every link in links {
    0 <= count + link.cause < scenario.times.size
      and 0 <= count + link.effect < scenario.times.size
      and scenario.times[count + link.cause] < scenario.times[count + link.effect]
  }
}

// Some clocks, the events that they stamped, and links and assumptions that can all hold.
pub type Clocks {
  pub readonly count: Size,
  pub readonly events: List<Event>,
  pub readonly links: List<Link>,
  pub readonly assumed: List<Belief> = [],
  bounds: Bounds,
}
  claim @bounds.size == @count + @events.size
  claim every link in @links { link.cause < @events.size and link.effect < @events.size }
  claim every scenario: Scenario {
    if scenario.times.size == @bounds.size {
      obeys_all(scenario.times, @bounds.limits)
        == (fits_readings(scenario, @count, @events)
          and keeps_links(scenario, @count, @links)
          and all_hold(scenario, @count, @assumed))
    }
  }

// Whether the logs, the links and the assumptions allow this scenario. The other claims rest on
// this definition.
pub spec fn Clocks.allows(self, scenario: Scenario) -> Bool {
  scenario.times.size == @count + @events.size
    and fits_readings(scenario, @count, @events)
    and keeps_links(scenario, @count, @links)
    and all_hold(scenario, @count, @assumed)
}

// So a claim about every scenario that's allowed is never about nothing.
pub proof fn some_scenario_is_allowed(timing: Clocks) {
  claim any scenario: Scenario { timing.allows(scenario) }

  if timing.bounds.size > 0 { bounds.gap_is_reached(timing.bounds, 0, 0, 0) }
}

pub fn Clocks.new(count: Size, events: [Event]) -> Clocks {
  require events.all(event => event.clock < count)
  claim result.count == count and result.events == events and result.links.is_empty()
  claim result.assumed.is_empty()

  var limited = Bounds(count + events.size)
  for i, event in events { confine(edit limited, event.clock, count + i, event.reading) }

  Clocks { count, events: events.list(), links: [], bounds: limited }
}

// Keeps the time from one point to another within a range, which has to be possible.
fn confine(edit limited: Bounds, from: Size, to: Size, gap: Range) {
  require from < limited.size and to < limited.size
  claim limited.size == old limited.size
  claim every scenario: Scenario {
    times = scenario.times
    if times.size == limited.size {
      obeys_all(times, limited.limits)
        == (obeys_all(times, old limited.limits) and is_in(times[to] - times[from], gap))
    }
  }

  if gap.high is some(high) and not limited.add(Limit { from, to, most: high }) {
    panic("the gap can't be that short")
  }

  if gap.low is some(low) and not limited.add(Limit { from: to, to: from, most: -low }) {
    panic("the gap can't be that long")
  }
}

// Returns false, and changes nothing, if no scenario keeps this link along with the others.
pub fn Clocks.add(edit self, link: Link) -> Bool {
  require link.cause < @events.size and link.effect < @events.size
  claim @count == old @count and @events == old @events and @assumed == old @assumed
  claim if result { @links == old @links + [link] } else { identical(self, old self) }
  claim result or every scenario: Scenario {
    not (@allows(scenario) and keeps_links(scenario, @count, [link]))
  }

  limit = Limit { from: @count + link.effect, to: @count + link.cause, most: -1 }
  if not @bounds.add(limit) { return false }
  @links.push(link)
  true
}

// The same with these assumptions too. It's none if no scenario keeps them along with the rest.
pub fn Clocks.assuming(self, more: [Belief]) -> Clocks? {
  claim (result is none)
    == every scenario: Scenario { not (@allows(scenario) and all_hold(scenario, @count, more)) }
  claim if result is some(found) {
    (found.count, found.events, found.links) == (@count, @events, @links)
      and found.assumed == @assumed + more
  }

  claim if more.is_empty() { result == self }

  var narrowed = copy @bounds
  limits = beliefs.limits_of(@count, more)
  for at, limit in limits {
    invariant narrowed.size == @bounds.size and narrowed.limits == @bounds.limits + limits[..at]

    if not narrowed.add(limit) { return none }
  }

  proof if narrowed.size > 0 { bounds.gap_is_reached(narrowed, 0, 0, 0) }
  Clocks {
    count: @count,
    events: @events,
    links: @links,
    assumed: @assumed + more,
    bounds: narrowed,
  }
}

fn gap_between(limited: Bounds, from: Size, to: Size) -> Range {
  require from < limited.size and to < limited.size
  claim every gap: Int {
    not is_in(gap, result) or any scenario: Scenario {
      times = scenario.times
      times.size == limited.size
        and obeys_all(times, limited.limits)
        and times[to] - times[from] == gap
    }
  } by {
    if is_in(gap, result) { bounds.gap_is_reached(limited, from, to, gap) }
  }

  Range { low: limited.gaps[to][from].map(back => -back), high: limited.gaps[from][to] }
}

// The range has every value that the gap between two of a scenario's times can take, and no other.
pub spec fn Clocks.spans(self, range: Range, from: Int, to: Int) -> Bool {
  opaque
  is_there = 0 <= from < @count + @events.size and 0 <= to < @count + @events.size
  is_there
    and (every scenario: Scenario {
      if @allows(scenario) { is_in(scenario.times[to] - scenario.times[from], range) }
    })
    and every gap: Int {
      not is_in(gap, range) or any scenario: Scenario {
        @allows(scenario) and scenario.times[to] - scenario.times[from] == gap
      }
    }
}

// How far one clock was ahead of another.
pub fn Clocks.offset(self, clock: Size, reference: Size) -> Range {
  require clock < @count and reference < @count
  claim @spans(result, clock, reference)

  gap_between(@bounds, clock, reference)
}

// What the reference clock showed when an event happened.
pub fn Clocks.time_of(self, event: Size, reference: Size) -> Range {
  require event < @events.size and reference < @count
  claim @spans(result, reference, @count + event)

  gap_between(@bounds, reference, @count + event)
}

// How long after one event another happened.
pub fn Clocks.delay(self, from: Size, to: Size) -> Range {
  require from < @events.size and to < @events.size
  claim @spans(result, @count + from, @count + to)

  gap_between(@bounds, @count + from, @count + to)
}

// Two events are called ordered only if every scenario agrees.
pub fn Clocks.is_before(self, first: Size, then: Size) -> Bool {
  require first < @events.size and then < @events.size
  claim every scenario: Scenario {
    if result and @allows(scenario) {
      scenario.times[@count + first] < scenario.times[@count + then]
    }
  }

  // Nor is the page needlessly unsure.
  claim result or any scenario: Scenario {
    @allows(scenario) and scenario.times[@count + then] <= scenario.times[@count + first]
  }

  // If the events aren't ordered, this gap puts `first` no earlier than `then`.
  spec back = @bounds.gaps[@count + then][@count + first]
    else max(0, -(@bounds.gaps[@count + first][@count + then] else 0))
  proof bounds.gap_is_reached(@bounds, @count + then, @count + first, back)
  @bounds.gaps[@count + then][@count + first] is some(gap) and gap < 0
}

// Supposes that a clock was this far ahead of the reference.
pub data Guess { clock: Size, offset: Int }

// A scenario that follows each guess as nearly as the links and the earlier guesses allow. Whatever
// they leave open goes in the middle of its range.
pub fn Clocks.scenario(self, reference: Size, guesses: [Guess]) -> List<Int> {
  require reference < @count and guesses.all(guess => guess.clock < @count)
  claim @allows(Scenario { times: result })

  var supposed = copy @bounds
  for guess in guesses { pin(edit supposed, guess.clock, reference, guess.offset) }
  for clock in 0..@count {
    middle = gap_between(supposed, clock, reference).typical(0)
    pin(edit supposed, clock, reference, middle)
  }

  supposed.settle(List.filled_by(supposed.size, point => {
    time = gap_between(supposed, reference, point)
    time.typical(time.low else time.high else 0)
  }))
}

// A scenario as the reference sees it: how far ahead each clock is, and when each event happens.
pub data Possibility { offsets: List<Int>, times: List<Int> }

pub fn Clocks.suppose(self, reference: Size, guesses: [Guess]) -> Possibility {
  require reference < @count and guesses.all(guess => guess.clock < @count)
  claim result.times.size == @events.size
  claim result.offsets.size == @count and result.offsets[reference] == 0
  claim @allows(Scenario { times: result.offsets.map(ahead => -ahead) + result.times })

  // No guess can put an effect before its cause.
  claim every link in @links { result.times[link.cause] < result.times[link.effect] }

  times = @scenario(reference, guesses)
  zero = times[reference]
  Possibility {
    offsets: times[..@count].map(it => zero - it),
    times: times[@count..].map(it => it - zero),
  }
}

// Fixes the time from one point to another, as near to the wish as it can be.
fn pin(edit limited: Bounds, from: Size, to: Size, wish: Int) {
  require from < limited.size and to < limited.size

  gap = gap_between(limited, from, to).nearest(wish)
  confine(edit limited, from, to, Range { low: gap, high: gap })
}
