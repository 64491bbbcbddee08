// What the page says about an incident whose links agree. The screen and the export both show this.
import ./exhibits { Exhibit }
import ./incident { Id }
import ./machines { Machine }
import ./rules/clocks { Clocks, Link }
import ./rules/contradictions { Verdict }
import ./rules/range { Range }
import ./rules/timeline { Place }
import ./wording { Dial }

pub data Entry {
  exhibit: Exhibit,
  step: Int,
  // On the reference clock.
  time: Range,
  causes: List<Id>,
  // The evidence that this can't be put in order with.
  unordered: List<Id>,
}

// How far a machine's clock was ahead of the reference.
pub data Offset { key clock: Size, machine: Text, range: Range }

pub type Report {
  pub readonly reference: Size,
  pub readonly reference_name: Text,
  pub readonly dial: Dial,
  pub readonly date: Text?,
  // It's none if the reference's log names no time zone.
  pub readonly zone: Text?,
  pub readonly offsets: List<Offset>,
  pub readonly entries: List<Entry>,
}
  claim counts_up_from(1, @entries)

// There's none while links contradict each other, since any timeline would break one of them.
pub fn of(verdict: Verdict, evidence: [Exhibit], all: [Machine], reference: Machine?) -> Report? {
  :consistent(known) = verdict else return none
  compile(known, evidence, all, try reference)
}

pub fn compile(known: Clocks, evidence: [Exhibit], all: [Machine], reference: Machine) -> Report {
  require known.count == all.size and known.events == exhibits.events_of(evidence)
  claim result.reference == reference.clock and result.reference_name == reference.name
  claim lists_each(result.entries, evidence)
  claim is_timeline(result.entries, known, evidence, reference.clock)
  claim if exhibits.is_numbered(evidence) { agrees_with(result.entries, known, evidence) }
  claim are_offsets(result.offsets, known, all.filter(it => it.id != reference.id), reference.clock)

  entries = entries_of(known, evidence, reference.clock)
  offsets = offsets_of(known, all.filter(it => it.id != reference.id), reference.clock)
  start = entries.filter_map(it => it.time.low else it.time.high).first()
  dial = Dial.around(start else 0, reference.log.zone)
  date = if reference.log.has_dates and start is not none { dial.date() } else { none }
  Report {
    reference: reference.clock,
    reference_name: reference.name,
    dial,
    date,
    zone: if reference.log.names_zone { dial.zone_name() } else { none },
    offsets,
    entries,
  }
}

fn offsets_of(known: Clocks, others: [Machine], reference: Size) -> List<Offset> {
  claim are_offsets(result, known, others, reference)

  others.map(it => Offset {
    clock: it.clock,
    machine: it.name,
    range: known.offset(it.clock, reference),
  })
}

fn entries_of(known: Clocks, evidence: [Exhibit], reference: Size) -> List<Entry> {
  proved require evidence.size == known.events.size
  claim lists_each(result, evidence)
  claim counts_up_from(1, result) and is_timeline(result, known, evidence, reference)
  claim if exhibits.is_numbered(evidence) { agrees_with(result, known, evidence) }

  timeline.arrange(known).map(place => entry_at(place, known, evidence, reference))
}

fn entry_at(place: Place, known: Clocks, evidence: [Exhibit], reference: Size) -> Entry {
  proved require place.event < evidence.size == known.events.size
  claim result.step == place.step and describes(result, place.event, known, evidence, reference)
  claim if exhibits.is_numbered(evidence) {
    every other in 0..evidence.size {
      result.causes.has(evidence[other].id)
        == known.links.has(Link { cause: other, effect: place.event })
    }
  }

  claim if exhibits.is_numbered(evidence) {
    every other in 0..evidence.size {
      result.unordered.has(evidence[other].id)
        != (other == place.event
          or known.is_before(place.event, other)
          or known.is_before(other, place.event))
    }
  }

  event = place.event
  Entry {
    exhibit: evidence[event],
    step: place.step,
    time: known.time_of(event, reference),
    causes: known.links.filter(it => it.effect == event).map(it => evidence[it.cause].id),
    unordered: timeline.unordered_with(known, event).map(other => evidence[other].id),
  }
}

pub fn Report.steps(self) -> List<[Entry]> {
  // The screen and the export number the steps by their places in this list.
  claim result.flat_map(step => step) == @entries
  claim every i, step in result { step.size > 0 and step.all(entry => entry.step == i + 1) }

  proof runs_are_steps(@entries, 1)
  @entries.chunks_by(it => it.step)
}

// Says how much of the order is known.
pub fn Report.summary(self) -> Text {
  pairs = @entries.size * (@entries.size - 1) / 2
  open = @entries.sum(it => it.unordered.size) / 2
  events = @entries.size.with_noun("event", "events")
  if pairs == 0 { return "{events}." }
  if open == pairs { return "{events}, in no known order." }
  if open == 0 { return "{events}, all in a known order." }
  "{events}. {open.with_commas()} of {pairs.with_noun("pair", "pairs")} can't be put in order."
}

pub fn Report.time_note(self) -> Text {
  on_date = if @date is some(date) { ", on {date}" } else { "" }
  "Times are by the clock of {@reference_name}{on_date}."
}

pub fn labels(ids: [Id]) -> Text {
  claim result == ids.sorted().map(id => "E" + signed_decimal(id)).join(", ")

  ids.sorted().map(id => exhibits.label(id)).join(", ")
}

// What one link says about the clocks, whatever the other links say.
pub fn meaning(cause: Exhibit, effect: Exhibit) -> Text {
  var alone = Clocks(max(cause.clock, effect.clock) + 1, exhibits.events_of([cause, effect]))
  if not alone.add(Link { cause: 0, effect: 1 }) {
    return "The clock of {cause.machine} puts these the other way round."
  }

  if cause.clock == effect.clock { return "Both are on the clock of {cause.machine}." }

  (base, other) = if cause.clock < effect.clock { (cause, effect) } else { (effect, cause) }
  offset = wording.offset(alone.offset(other.clock, base.clock))
  "Against {base.machine}, this puts {other.machine}'s clock {offset}."
}

pub fn diagnosis(link_count: Int) -> Text {
  if link_count == 1 {
    return "No fixed clock offsets satisfy this link. Either it's wrong, or the clock was set back."
  }

  "No fixed clock offsets satisfy these {link_count} links together. "
    + "Either one of them is wrong, or a clock jumped or drifted."
}

// The rest of this file is only for the claims above.

// Each entry is in the step of the one before it, or else in the next.
pub spec fn counts_up_from(first: Int, entries: [Entry]) -> Bool {
  every i, entry in entries {
    if i == 0 { entry.step == first } else { 0 <= entry.step - entries[i - 1].step <= 1 }
  }
}

pub spec fn lists_each(entries: [Entry], evidence: [Exhibit]) -> Bool {
  entries.size == evidence.size
    and every exhibit in evidence { entries.any(it => it.exhibit == exhibit) }
}

// The order and the steps are the rules', and each entry has its own event's facts.
pub spec fn is_timeline(
  entries: [Entry],
  known: Clocks,
  evidence: [Exhibit],
  reference: Size,
) -> Bool {
  row = timeline.arrange(known)
  entries.size == row.size and every i, entry in entries {
    entry.step == row[i].step and describes(entry, row[i].event, known, evidence, reference)
  }
}

pub spec fn describes(
  entry: Entry,
  event: Size,
  known: Clocks,
  evidence: [Exhibit],
  reference: Size,
) -> Bool {
  event < evidence.size == known.events.size
    and entry.exhibit == evidence[event]
    and known.spans(entry.time, reference, known.count + event)
    and names(
      entry.causes,
      evidence,
      known.links.filter(it => it.effect == event).map(it => it.cause),
    )
    and names(entry.unordered, evidence, timeline.unordered_with(known, event))
}

// What the rules claim of events and positions, for a reader who has entries and ids.
pub spec fn agrees_with(entries: [Entry], known: Clocks, evidence: [Exhibit]) -> Bool {
  evidence.size == known.events.size and every i, first in entries {
    a = first.exhibit.position
    evidence.get(a) == first.exhibit and every j, then in entries {
      b = then.exhibit.position
      is_linked = known.links.has(Link { cause: a, effect: b })
      b < evidence.size
        and then.causes.has(first.exhibit.id) == is_linked
        and (i < j or not is_linked)
        and if i < j {
          first.unordered.has(then.exhibit.id) != known.is_before(a, b)
            and then.unordered.has(first.exhibit.id) != known.is_before(a, b)
            and (first.step == then.step or known.is_before(a, b))
        }
    }
  }
}

pub spec fn names(ids: [Id], evidence: [Exhibit], events: [Int]) -> Bool {
  ids.size == events.size and every i, id in ids { evidence.get(events[i])?.id == id }
}

pub spec fn are_offsets(
  offsets: [Offset],
  known: Clocks,
  others: [Machine],
  reference: Size,
) -> Bool {
  offsets.size == others.size and every i, offset in offsets {
    (offset.clock, offset.machine) == (others[i].clock, others[i].name)
      and known.spans(offset.range, offset.clock, reference)
  }
}

proof fn runs_are_steps(entries: [Entry], first: Int) {
  require counts_up_from(first, entries)
  decreases entries.size

  runs = entries.chunks_by(it => it.step)
  claim runs.flat_map(run => run) == entries
  claim every i, run in runs { run.all(entry => entry.step == first + i) }

  if runs.size > 0 { runs_are_steps(entries[runs[0].size..], first + 1) }
}
