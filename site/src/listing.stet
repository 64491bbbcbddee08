// Lists the events of one step as a person arranged them, so far as the evidence allows.
import ./arrangements { Arrangement }
import ./incident { Id }
import ./report { Entry }
import ./rules/clocks { Clocks }
import ./rules/precedence { Precedence }

pub table Direction | offset: Int {
  up                | -1
  down              | 1
}

pub fn ids_of(step: [Entry]) -> List<Id> { step.map(it => it.exhibit.id) }

pub fn is_arranged(step: [Entry], all: [Arrangement]) -> Bool {
  ids = ids_of(step)
  all.any(it => arrangements.bears_on(it, ids))
}

// `step` is in the page's own order. The evidence has the first say, then each arrangement from the
// newest to the oldest, and then the page.
pub fn arranged(step: [Entry], believed: Clocks, all: [Arrangement]) -> List<Entry> {
  claim is_permutation(result, step)
  claim is_arranged(step, all) or result == step
  claim if is_truthful(step, believed) { is_truthful(result, believed) }

  // An order that was just given to this step is followed exactly.
  claim every wanted: List<Entry> {
    if all.first() == ids_of(wanted) and is_allowed(wanted, step, believed) { result == wanted }
  }

  if not is_arranged(step, all) { return step.list() }

  ids = ids_of(step)
  wishes = all.map(it => places_of(it, ids))
  evidence = settled(step, believed)
  places = reconciled(evidence, wishes)
  listed = entries_at(step, places)
  prove every wanted: List<Entry> {
    if all.first() == ids_of(wanted) and is_allowed(wanted, step, believed) { listed == wanted }
  } by {
    if all.first() == ids_of(wanted) and is_allowed(wanted, step, believed) {
      prove every i, entry in wanted { step.get(wishes[0][i]) == entry }
      prove evidence.permits(wishes[0])
      is_followed(listed, wanted, step, places, wishes[0])
    }
  }

  listed
}

fn entries_at(step: [Entry], places: [Size]) -> List<Entry> {
  proved require step.size > 0 and is_permutation(places, List.filled_by(step.size, at => Size(at)))
  claim is_permutation(result, step)
  claim result.size == places.size and every i, at in places { step.get(at) == result[i] }

  spec own = List.filled_by(step.size, at => Size(at))
  listed = places.map(at => step[at])

  // Looking up the same places, in another order, gives the same entries in another order.
  proof permutation_map(places, own, at => step.get(at) else step[0])
  prove identical(own.map(at => step.get(at) else step[0]), step)
  prove identical(places.map(at => step.get(at) else step[0]), listed[..])
  listed
}

fn reconciled(evidence: Precedence, wishes: [List<Size>]) -> List<Size> {
  claim is_permutation(result, List.filled_by(evidence.size, at => Size(at)))
  claim evidence.permits(result)
  claim if wishes.first() is some(newest) and evidence.permits(newest) { agree(result, newest) }

  var order = copy evidence
  for i, wish in wishes {
    invariant order.keeps(evidence) and (i > 0 or identical(order, evidence))
    invariant if i > 0 and evidence.permits(wishes[0]) { order.grants(wishes[0]) }

    order.follow(wish)
  }

  order.follow(gathered(order.size, wishes))
  order.listed()
}

// The orders that the evidence gives, and no others.
fn settled(step: [Entry], believed: Clocks) -> Precedence {
  require step.all(it => it.exhibit.position < believed.events.size)
  claim result.size == step.size and every upper in 0..step.size {
    every lower in 0..step.size {
      result.is_above(upper, lower)
        == (upper < lower and must_precede(believed, step[upper], step[lower]))
    }
  }

  var order = Precedence(step.size)
  for lower in 0..step.size {
    invariant order.size == step.size and every a in 0..step.size {
      every b in 0..step.size {
        order.is_above(a, b) == (a < b < lower and must_precede(believed, step[a], step[b]))
      }
    }

    for upper in reverse 0..lower {
      invariant order.size == step.size and every a in 0..step.size {
        every b in 0..step.size {
          is_settled = a < b and must_precede(believed, step[a], step[b])
          if order.is_above(a, b) {
            is_settled and b <= lower
          } else {
            not is_settled or b > lower or (b == lower and a <= upper)
          }
        }
      }

      if must_precede(believed, step[upper], step[lower]) { order.put(upper, lower) }
    }
  }

  order
}

// An event never leaves its step, or passes one that it's in order with.
pub fn can_move(step: [Entry], believed: Clocks, at: Size, direction: Direction) -> Bool {
  require at < step.size

  to = at + direction.offset
  0 <= to < step.size and not must_precede(believed, step[min(at, to)], step[max(at, to)])
}

pub fn moved(step: [Entry], believed: Clocks, at: Size, direction: Direction) -> List<Entry> {
  require at < step.size and can_move(step, believed, at, direction)
  claim is_permutation(result, step) and result[at + direction.offset] == step[at]
  claim if is_truthful(step, believed) { is_truthful(result, believed) }

  var swapped = step.list()
  swapped.swap(at, at + direction.offset)
  swapped
}

// Events that share a step can still be in order with each other, as a cause and its effect are.
pub fn must_precede(believed: Clocks, upper: Entry, lower: Entry) -> Bool {
  believed.is_before(upper.exhibit.position, lower.exhibit.position)
}

// Where an arrangement's events are in a step. Those of other steps are left out.
fn places_of(arrangement: [Id], step: [Id]) -> List<Size> {
  claim if arrangement.all(id => step.has(id)) {
    result.size == arrangement.size and every i, at in result { step.get(at) == arrangement[i] }
  }

  arrangement.filter_map(id => step.find(id))
}

// The page's own order, with events that were arranged together drawn up to the first of them. That
// keeps a newcomer from parting them.
fn gathered(size: Size, wishes: [List<Size>]) -> List<Size> {
  own: List<Size> = List.filled_by(size, at => at)
  var firsts = copy own
  for wish in wishes {
    joined = wish.map(at => firsts[at])
    first = joined.min() else continue
    firsts = firsts.map(it => if joined.has(it) { first } else { it })
  }

  own.sorted_by(at => firsts[at])
}

// The rest of this file is only for the claims above.

// No event is listed twice, or below one that it came before.
pub spec fn is_truthful(entries: [Entry], believed: Clocks) -> Bool {
  entries.all(it => it.exhibit.position < believed.events.size) and every later in 0..entries.size {
    every earlier in 0..later {
      (a, b) = (entries[earlier].exhibit.position, entries[later].exhibit.position)
      a != b and not believed.is_before(b, a)
    }
  }
}

// It's another truthful order for a step of several events, each of which has its own id.
pub spec fn is_allowed(wanted: [Entry], step: [Entry], believed: Clocks) -> Bool {
  step.size > 1
    and is_permutation(wanted, step)
    and is_truthful(wanted, believed)
    and is_truthful(step, believed)
    and every later in 0..step.size {
      every earlier in 0..later { step[earlier].exhibit.id != step[later].exhibit.id }
    }
}

// No two items are one way round in one list, and the other way in the other.
spec fn agree(first: [Size], second: [Size]) -> Bool {
  every j in 0..first.size {
    every i in 0..j {
      every q in 0..second.size {
        every p in 0..q { first[i] != second[q] or first[j] != second[p] }
      }
    }
  }
}

proof fn is_followed(
  listed: [Entry],
  wanted: [Entry],
  step: [Entry],
  places: [Size],
  wish: [Size],
) {
  require is_permutation(listed, step) and is_permutation(wanted, step) and agree(places, wish)
  require listed.size == places.size and every i, at in places { step.get(at) == listed[i] }
  require wanted.size == wish.size and every i, at in wish { step.get(at) == wanted[i] }
  require every later in 0..step.size {
    every earlier in 0..later { step[earlier] != step[later] }
  }

  require every later in 0..wish.size {
    every earlier in 0..later { wish[earlier] != wish[later] }
  }

  claim listed == wanted

  permutation_sorted(listed, wanted, (a, b) => (wanted.find(a) else 0) < (wanted.find(b) else 0))
}
