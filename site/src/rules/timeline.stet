// Puts events in a row, and splits the row into steps whose order is certain.
import ./bounds { Scenario }
import ./clocks { Clocks, Link }

// Steps count from 1. The events of one step can't all be put in order.
pub data Place { event: Size, step: Int }

// The page's own order, before any step is arranged by hand.
pub fn own_order(believed: Clocks) -> List<Place> {
  // Every event appears once.
  claim result.size == believed.events.size
  claim every place in result { place.event < believed.events.size }
  claim every event in 0..believed.events.size {
    any place in result { place.event == event }
  }

  claim every later in 0..result.size {
    every earlier in 0..later { result[earlier].event != result[later].event }
  }

  // An effect never appears before its cause.
  claim every later in 0..result.size {
    every earlier in 0..=later {
      not believed.links.has(Link { cause: result[later].event, effect: result[earlier].event })
    }
  }

  // Nor does any event appear before one that has to have come first.
  claim every later in 0..result.size {
    every earlier in 0..later {
      not believed.is_before(result[later].event, result[earlier].event)
    }
  }

  // Whatever the offsets really were, the steps happened in the order of their numbers.
  claim every scenario: Scenario {
    every a in result {
      every b in result {
        if believed.allows(scenario) and a.step < b.step {
          scenario.times[believed.count + a.event] < scenario.times[believed.count + b.event]
        }
      }
    }
  }

  claim every a in result {
    every b in result { a.step >= b.step or believed.is_before(a.event, b.event) }
  }

  claim every later in 0..result.size {
    every earlier in 0..later { result[earlier].step <= result[later].step }
  }

  // Steps are as small as they can be, since a new one begins wherever the order is certain.
  claim every cut in 0..result.size {
    is_certain = every a in 0..cut {
      every b in cut..result.size { believed.is_before(result[a].event, result[b].event) }
    }

    result[cut].step
      == if cut == 0 {
        1
      } else {
        result[cut - 1].step + if is_certain { 1 } else { 0 }
      }
  }

  if believed.events.is_empty() { return [] }
  likely = believed.scenario(0, [])
  var row: List<Size> = List.filled_by(believed.events.size, event => event)
  row.sort_by(event => likely[believed.count + event])
  steps = number_steps(believed, row)
  List.filled_by(row.size, i => Place { event: row[i], step: steps[i] })
}

// A step begins wherever all the events so far are certainly before all the rest.
fn number_steps(believed: Clocks, row: [Size]) -> List<Int> {
  require row.all(event => event < believed.events.size)
  claim result.size == row.size
  claim every later in 0..row.size {
    every earlier in 0..later { result[earlier] <= result[later] }
  }

  claim every i in 0..row.size {
    every j in 0..row.size {
      if result[i] < result[j] { believed.is_before(row[i], row[j]) }
    }
  }

  claim every cut in 0..row.size { is_numbered(believed, row, result, cut) }

  var steps = List<Int>(), step = 0, last_in_doubt = -1
  for at, event in row {
    invariant steps.size == at and every i in 0..at {
      steps[i] <= step and every j in 0..row.size {
        believed.is_before(row[i], row[j])
          or if j < at { steps[j] <= steps[i] } else { steps[i] == step and j <= last_in_doubt }
      }
    }

    invariant step == if at == 0 { 0 } else { steps[at - 1] }
    invariant last_in_doubt < at
      or any i in 0..at { not believed.is_before(row[i], row[last_in_doubt]) }

    if last_in_doubt < at { step += 1 }
    steps.push(step)
    for later in at + 1..row.size {
      if not believed.is_before(event, row[later]) { last_in_doubt = max(last_in_doubt, later) }
    }
  }

  steps
}

spec fn is_numbered(believed: Clocks, row: [Size], steps: [Int], cut: Int) -> Bool {
  is_certain = every a in 0..cut {
    every b in cut..row.size { believed.is_before(row[a], row[b]) }
  }

  steps[cut]
    == if cut == 0 {
      1
    } else {
      steps[cut - 1] + if is_certain { 1 } else { 0 }
    }
}

// The events that can't be put in order with this one.
pub fn unordered_with(believed: Clocks, event: Size) -> List<Size> {
  require event < believed.events.size
  claim every other in 0..believed.events.size {
    result.has(other)
      != (other == event or believed.is_before(event, other) or believed.is_before(other, event))
  }

  claim every i, other in result {
    other < believed.events.size and (i == 0 or result[i - 1] < other)
  }

  var found = List<Size>()
  for other in 0..believed.events.size {
    is_ordered = believed.is_before(event, other) or believed.is_before(other, event)
    if other != event and not is_ordered { found.push(other) }
  }

  found
}

// The events that it takes the assumptions to put in order with this one.
pub fn only_by_assumption(known: Clocks, believed: Clocks, event: Size) -> List<Size> {
  require event < known.events.size == believed.events.size
  claim every other in result { other < known.events.size }
  claim every other in 0..known.events.size {
    result.has(other)
      == (other != event
        and are_ordered(believed, event, other)
        and not are_ordered(known, event, other))
  }

  unordered_with(known, event).filter(other => {
    believed.is_before(event, other) or believed.is_before(other, event)
  })
}

// This is asked both of what's known and of what's believed.
pub spec fn are_ordered(timing: Clocks, a: Size, b: Size) -> Bool {
  timing.is_before(a, b) or timing.is_before(b, a)
}
