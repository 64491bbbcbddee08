// What an assumption says about a scenario, and the limits that come to the same thing.
import ./bounds { Limit, Scenario, obeys_all }

// An event, and the line of its log that it's on.
pub data Placed { event: Size, line: Size }

pub type Rule =
  | close(clocks: List<Size>, within: Int)
  | ahead(clock: Size, other: Size, least: Int, most: Int)
  | in_order(lines: List<Placed>)

// An assumption, with positions in place of the ids of its logs and highlights. `id` is its own.
pub data Belief { key id: Int, rule: Rule }

// One of a scenario's times is at most so long after another.
pub spec fn is_by(scenario: Scenario, from: Int, to: Int, most: Int) -> Bool {
  0 <= from < scenario.times.size
    and 0 <= to < scenario.times.size
    and scenario.times[to] - scenario.times[from] <= most
}

// A clock that's ahead of another read zero that much earlier.
pub spec fn holds(scenario: Scenario, count: Int, rule: Rule) -> Bool {
  match rule {
    :close(clocks, within) => every a in clocks {
      every b in clocks { is_by(scenario, a, b, within) }
    }
    :ahead(clock, other, least, most) =>
      is_by(scenario, clock, other, most) and is_by(scenario, other, clock, -least)
    :in_order(lines) => every above in lines {
      every below in lines { keeps_order(scenario, count, above, below) }
    }
  }
}

pub spec fn keeps_order(scenario: Scenario, count: Int, above: Placed, below: Placed) -> Bool {
  above.line >= below.line or is_by(scenario, count + below.event, count + above.event, -1)
}

pub spec fn all_hold(scenario: Scenario, count: Int, assumed: [Belief]) -> Bool {
  every belief in assumed { holds(scenario, count, belief.rule) }
}

// `count` is the number of clocks.
pub fn limits_of(count: Size, assumed: [Belief]) -> List<Limit> {
  claim every scenario: Scenario {
    obeys_all(scenario.times, result) == all_hold(scenario, count, assumed)
  }

  assumed.flat_map(belief => belief.rule.limits(count))
}

fn Rule.limits(self, count: Size) -> List<Limit> {
  claim every scenario: Scenario {
    obeys_all(scenario.times, result) == holds(scenario, count, self)
  }

  match self {
    :close(clocks, most) => clocks.flat_map(from => clocks.map(to => Limit { from, to, most }))
    :ahead(clock, other, least, most) => [
      Limit { from: clock, to: other, most },
      Limit { from: other, to: clock, most: -least },
    ]
    :in_order(lines) => order_limits(count, lines.sorted_by(it => it.line))
  }
}

// Only neighbors need a limit, since each passes the order on. A line may have several events.
fn order_limits(count: Size, lines: [Placed]) -> List<Limit> {
  proved require every j in 0..lines.size {
    every i in 0..j { lines[i].line <= lines[j].line }
  }

  claim every scenario: Scenario {
    obeys_all(scenario.times, result) == is_in_order(scenario, count, lines, lines.size)
  }

  var found = List<Limit>()
  for at, below in lines {
    for i in reverse 0..at {
      invariant every scenario: Scenario {
        obeys_all(scenario.times, found)
          == (is_in_order(scenario, count, lines, at)
            and every k in i..at { keeps_order(scenario, count, lines[k], below) })
      }

      above = lines[i]
      if above.line < lines[i + 1].line < below.line { break }
      if above.line == below.line { continue }
      found.push(Limit { from: count + below.event, to: count + above.event, most: -1 })
    }
  }

  found
}

// Whether the first so many of some sorted lines are in order.
spec fn is_in_order(scenario: Scenario, count: Int, lines: [Placed], end: Int) -> Bool {
  end <= lines.size and every j in 0..end {
    every i in 0..j { keeps_order(scenario, count, lines[i], lines[j]) }
  }
}

// Whether a rule holds, if the order of any event but these doesn't count.
pub spec fn holds_among(scenario: Scenario, count: Int, rule: Rule, events: [Size]) -> Bool {
  :in_order(lines) = rule else return holds(scenario, count, rule)
  every above in lines {
    every below in lines {
      if events.has(above.event) and events.has(below.event) {
        keeps_order(scenario, count, above, below)
      }
    }
  }
}

// The same assumptions, but with only these events held in order.
pub fn among(assumed: [Belief], events: [Size]) -> List<Belief> {
  claim every scenario: Scenario {
    every count: Size {
      all_hold(scenario, count, result)
        == every belief in assumed { holds_among(scenario, count, belief.rule, events) }
    }
  }

  assumed.map(belief => match belief.rule {
    :in_order(lines) => Belief {
      ..belief,
      rule: :in_order(lines.filter(it => events.has(it.event))),
    }
    else => copy belief
  })
}

// The events that it holds in order.
pub fn Belief.events(self) -> List<Size> {
  :in_order(lines) = @rule else return []
  lines.map(it => it.event)
}
