// The orders that a person has given to steps. Steps split and join as the evidence changes, so an
// arrangement belongs to its events, and not to a step.
import ./incident { Id }

// The events that shared a step when it was arranged, from top to bottom.
pub type Arrangement = List<Id>

// It takes two events to have an order.
pub fn bears_on(arrangement: [Id], step: [Id]) -> Bool {
  step.count(id => arrangement.has(id)) >= 2
}

// The newest goes first. An older one is kept if it has other events, whose step may join this one.
pub fn adding(all: [Arrangement], newest: [Id]) -> List<Arrangement> {
  var found: List<Arrangement> = [newest.list()]
  found.append(all.filter(older => older.any(id => not newest.has(id))))
  found
}

// Takes a step's events out of each arrangement that bears on it.
pub fn resetting(all: [Arrangement], step: [Id]) -> List<Arrangement> {
  all
    .map(it => it.filter(id => not (step.has(id) and bears_on(it, step))))
    .filter(it => it.size >= 2)
}

// Leaves out every event but these, and any that a file repeats.
pub fn among(all: [Arrangement], ids: [Id]) -> List<Arrangement> {
  claim every it in result { it.all(id => ids.has(id)) }

  all.map(it => Set.of(it).keys().filter(id => ids.has(id))).filter(it => it.size >= 2)
}
