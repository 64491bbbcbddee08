// Lists the events of one step as a person arranged them, so far as the evidence allows.
import ./arrangements { Arrangement }
import ./incident { Id }
import ./report { Entry }
import ./rules/clocks { Clocks }
import ./rules/precedence { Precedence }

pub table Direction | offset: Int {
  up                | -1
  down              | 1
}

pub fn ids_of(step: [Entry]) -> List<Id> { step.map(it => it.exhibit.id) }

pub fn is_arranged(step: [Entry], all: [Arrangement]) -> Bool {
  ids = ids_of(step)
  all.any(it => arrangements.bears_on(it, ids))
}

// `step` is in the page's own order. The evidence has the first say, then each arrangement from the
// newest to the oldest, and then the page.
pub fn arranged(step: [Entry], believed: Clocks, all: [Arrangement]) -> List<Entry> {
  if not is_arranged(step, all) { return step.list() }

  var order = Precedence(step.size)
  for lower in 0..step.size {
    for upper in reverse 0..lower {
      if must_precede(believed, step[upper], step[lower]) { order.put(upper, lower) }
    }
  }

  ids = ids_of(step)
  wishes = all.map(it => places_of(it, ids))
  for wish in wishes { order.follow(wish) }
  order.follow(gathered(step.size, wishes))
  order.listed().map(at => step[at])
}

// An event never leaves its step, or passes one that it's in order with.
pub fn can_move(step: [Entry], believed: Clocks, at: Size, direction: Direction) -> Bool {
  require at < step.size

  to = at + direction.offset
  0 <= to < step.size and not must_precede(believed, step[min(at, to)], step[max(at, to)])
}

pub fn moved(step: [Entry], believed: Clocks, at: Size, direction: Direction) -> List<Entry> {
  require at < step.size and can_move(step, believed, at, direction)

  var swapped = step.list()
  swapped.swap(at, at + direction.offset)
  swapped
}

// Events that share a step can still be in order with each other, as a cause and its effect are.
pub fn must_precede(believed: Clocks, upper: Entry, lower: Entry) -> Bool {
  believed.is_before(upper.exhibit.position, lower.exhibit.position)
}

// Where an arrangement's events are in a step. Those of other steps are left out.
fn places_of(arrangement: [Id], step: [Id]) -> List<Size> {
  arrangement.filter_map(id => step.find(id))
}

// The page's own order, with events that were arranged together drawn up to the first of them. That
// keeps a newcomer from parting them.
fn gathered(size: Size, wishes: [List<Size>]) -> List<Size> {
  own: List<Size> = List.filled_by(size, at => at)
  var firsts = copy own
  for wish in wishes {
    joined = wish.map(at => firsts[at])
    first = joined.min() else continue
    firsts = firsts.map(it => if joined.has(it) { first } else { it })
  }

  own.sorted_by(at => firsts[at])
}
