// Weighs the assumptions along with the links, and finds those that can't all hold.
import ./beliefs { Belief, all_hold }
import ./bounds { Limit, Scenario, obeys_all }
import ./clocks { Clocks, Event, Link, fits_readings, keeps_links }
import ./contradictions { Verdict }
import ./search { fewest }

// One contradiction. Where lines are assumed to be in order, `lines` has the events whose order
// matters.
pub data Conflict { links: List<Link>, assumed: List<Belief> = [], lines: List<Size> = [] }

// `known` goes by the stamps and the links alone, and `believed` by the assumptions too.
pub type Outcome = agreed(known: Clocks, believed: Clocks) | conflicting(List<Conflict>)

// `verdict` is what the links say by themselves.
pub fn weigh(verdict: Verdict, assumed: [Belief]) -> Outcome {
  match verdict {
    :contradictory(groups) => :conflicting(groups.map(it => Conflict { links: it.reversed() }))
    :consistent(known) => match known.assuming(assumed) {
      some(believed) => :agreed(known, believed)
      none => :conflicting(find_all(known, assumed))
    }
  }
}

// As with links, each assumption that can't join the earlier ones gives one contradiction, and is
// then left out.
fn find_all(known: Clocks, assumed: [Belief]) -> List<Conflict> {
  var accepted = List<Belief>(), found = List<Conflict>()
  for belief in assumed {
    suspects = accepted + [belief]
    if clashes(known.count, known.events, known.links, suspects) {
      found.push(explain(known.count, known.events, known.links, suspects))
    } else {
      accepted = suspects
    }
  }

  found
}

fn explain(count: Size, events: [Event], linked: [Link], suspects: [Belief]) -> Conflict {
  links = fewest(linked, it => clashes(count, events, it, suspects))
  assumed = fewest(suspects, it => clashes(count, events, links, it))
  every_line: List<Size> = List.filled_by(events.size, event => event)
  lines = fewest(every_line, it => clashes(count, events, links, beliefs.among(assumed, it)))
  Conflict { links, assumed, lines }
}

fn clashes(count: Size, events: [Event], links: [Link], assumed: [Belief]) -> Bool {
  var limits = beliefs.limits_of(count, assumed)
  for link in links {
    limits.push(Limit { from: count + link.effect, to: count + link.cause, most: -1 })
  }

  for i, event in events {
    (clock, point) = (event.clock, count + i)
    if event.reading.high is some(high) {
      limits.push(Limit { from: clock, to: point, most: high })
    }

    if event.reading.low is some(low) { limits.push(Limit { from: point, to: clock, most: -low }) }
  }

  not search.can_obey(count + events.size, limits)
}

// The events to quote under one of its assumptions.
pub fn Conflict.lines_of(self, belief: Belief) -> List<Size> {
  :in_order(lines) = belief.rule else return []
  lines.map(it => it.event).filter(event => @lines.has(event))
}
