// What the page says about an incident whose links agree. The screen and the export both show this.
import ./exhibits { Exhibit }
import ./incident { Id }
import ./machines { Machine }
import ./rules/clocks { Clocks, Link }
import ./rules/range { Range }
import ./rules/timeline { Place }
import ./wording { Dial }

pub data Entry {
  exhibit: Exhibit,
  step: Int,
  // On the reference clock.
  time: Range,
  causes: List<Id>,
  // The evidence that this can't be put in order with.
  unordered: List<Id>,
}

// How far a machine's clock was ahead of the reference.
pub data Offset { key clock: Size, machine: Text, range: Range }

pub data Report {
  reference: Size,
  reference_name: Text,
  dial: Dial,
  date: Text?,
  offsets: List<Offset>,
  entries: List<Entry>,
}

pub fn compile(known: Clocks, evidence: [Exhibit], all: [Machine], reference: Machine) -> Report {
  entries = timeline.arrange(known).map(place => entry_at(place, known, evidence, reference.clock))
  offsets = all.filter(it => it.id != reference.id).map(it => Offset {
    clock: it.clock,
    machine: it.name,
    range: known.offset(it.clock, reference.clock),
  })

  start = entries.filter_map(it => it.time.low else it.time.high).first()
  dial = Dial.around(start else 0, reference.log.zone)
  date = if reference.log.has_dates and start is not none { dial.date() } else { none }
  Report {
    reference: reference.clock,
    reference_name: reference.name,
    dial,
    date,
    offsets,
    entries,
  }
}

fn entry_at(place: Place, known: Clocks, evidence: [Exhibit], reference: Size) -> Entry {
  event = place.event
  Entry {
    exhibit: evidence[event],
    step: place.step,
    time: known.time_of(event, reference),
    causes: known.links.filter(it => it.effect == event).map(it => evidence[it.cause].id),
    unordered: timeline.unordered_with(known, event).map(other => evidence[other].id),
  }
}

pub fn Report.steps(self) -> List<[Entry]> { @entries.chunks_by(it => it.step) }

// Says how much of the order is known.
pub fn Report.summary(self) -> Text {
  pairs = @entries.size * (@entries.size - 1) / 2
  open = @entries.sum(it => it.unordered.size) / 2
  events = @entries.size.with_noun("event", "events")
  if pairs == 0 { return "{events}." }
  if open == pairs { return "{events}, in no known order." }
  if open == 0 { return "{events}, all in a known order." }
  "{events}. {open.with_commas()} of {pairs.with_noun("pair", "pairs")} can't be put in order."
}

pub fn Report.time_note(self) -> Text {
  on_date = if @date is some(date) { ", on {date}" } else { "" }
  "Times are by the clock of {@reference_name}{on_date}."
}

pub fn labels(ids: [Id]) -> Text { ids.sorted().map(id => exhibits.label(id)).join(", ") }

// What one link says about the clocks, whatever the other links say.
pub fn meaning(cause: Exhibit, effect: Exhibit) -> Text {
  var alone = Clocks(max(cause.clock, effect.clock) + 1, exhibits.events_of([cause, effect]))
  if not alone.add(Link { cause: 0, effect: 1 }) {
    return "The clock of {cause.machine} puts these the other way round."
  }

  if cause.clock == effect.clock { return "Both are on the clock of {cause.machine}." }

  (base, other) = if cause.clock < effect.clock { (cause, effect) } else { (effect, cause) }
  offset = wording.offset(alone.offset(other.clock, base.clock))
  "Against {base.machine}, this puts {other.machine}'s clock {offset}."
}

pub fn diagnosis(link_count: Int) -> Text {
  if link_count == 1 {
    return "No fixed clock offsets satisfy this link. Either it's wrong, or the clock was set back."
  }

  "No fixed clock offsets satisfy these {link_count} links together. "
    + "Either one of them is wrong, or a clock jumped or drifted."
}
