// What the page says about an incident with no contradiction. The screen and the export both show
// it.
import ./arrangements { Arrangement }
import ./assumptions
import ./exhibits { Exhibit }
import ./incident { Id }
import ./listing
import ./machines { Machine }
import ./rules/clocks { Clocks, Link }
import ./rules/contradictions { Contradiction, Outcome }
import ./rules/range { Range }
import ./rules/timeline { Place }
import ./wording { Dial }

pub data Entry {
  exhibit: Exhibit,
  step: Int,
  // On the reference clock.
  time: Range,
  causes: List<Id>,
  // The evidence that this can't be put in order with.
  unordered: List<Id>,
  // The evidence that it's ordered with only by assumption.
  assumed: List<Id>,
}

// How far a machine's clock was ahead of the reference.
pub data Offset { key clock: Size, machine: Text, range: Range }

pub type Report {
  pub readonly reference: Size,
  pub readonly reference_name: Text,
  pub readonly dial: Dial,
  pub readonly date: Text?,
  // It's none if the reference's log names no time zone.
  pub readonly zone: Text?,
  pub readonly offsets: List<Offset>,
  pub readonly entries: List<Entry>,
  // The ids of the assumptions that it rests on.
  pub readonly rests_on: List<Int>,
  // The numbers of the steps that are arranged by hand.
  pub readonly by_hand: List<Int> = [],
}
  claim counts_up_from(1, @entries)

// The report in the page's own order. There's none while there's a contradiction, since any
// timeline would break some part of that.
pub fn in_own_order(
  outcome: Outcome,
  evidence: [Exhibit],
  all: [Machine],
  reference: Machine?,
) -> Report? {
  :consistent(known, believed) = outcome else return none
  compile(known, believed, evidence, all, try reference)
}

// The report that's shown. Arranging comes last, so that nothing else can depend on it. The day
// that times are given by, for one, is that of the first event in the page's own order.
pub fn arranged(own: Report?, outcome: Outcome, all: [Arrangement]) -> Report? {
  :consistent(_, believed) = outcome else return none
  (try own).rearranged(believed, all)
}

fn Report.rearranged(self, believed: Clocks, all: [Arrangement]) -> Report {
  claim result.entries == @steps().flat_map(step => listing.arranged(step, believed, all))
  claim result.only_reorders(self)
  claim if listing.is_truthful(@entries, believed) { listing.is_truthful(result.entries, believed) }
  claim every i, step in @steps() { result.by_hand.has(i + 1) == listing.is_arranged(step, all) }
  claim if all.is_empty() { result.entries == @entries and result.by_hand.is_empty() }

  var entries = List<Entry>(), by_hand = List<Int>()
  steps = @steps()
  for i, step in steps {
    invariant entries.size <= @entries.size
      and @entries[..entries.size] == steps[..i].flat_map(it => it)
    invariant entries == steps[..i].flat_map(it => listing.arranged(it, believed, all))
    invariant reorders(entries, @entries[..entries.size], by_hand)
    invariant if listing.is_truthful(@entries, believed) { listing.is_truthful(entries, believed) }
    invariant by_hand.all(number => 1 <= number <= i)
    invariant every done in 0..i {
      by_hand.has(done + 1) == listing.is_arranged(steps[done], all)
    }

    listed = listing.arranged(step, believed, all)
    prove steps == steps[..i] + [step] + steps[i + 1..]
    prove @entries == @entries[..entries.size] + step + steps[i + 1..].flat_map(it => it)
    proof goes_on(entries, listed, @entries, believed)
    entries.append(listed)
    if listing.is_arranged(step, all) { by_hand.push(i + 1) }
  }

  Report { ..self, entries, by_hand }
}

// All that it gives goes by `believed`. `known` only tells which orders need no assumption.
fn compile(
  known: Clocks,
  believed: Clocks,
  evidence: [Exhibit],
  all: [Machine],
  reference: Machine,
) -> Report {
  require believed.count == all.size and believed.events == exhibits.events_of(evidence)
  require known.events == believed.events
  claim result.rests_on == believed.assumed.map(it => it.id)
  claim result.reference == reference.clock and result.reference_name == reference.name
  claim lists_each(result.entries, evidence)
  claim is_timeline(result.entries, believed, evidence, reference.clock)
  claim if exhibits.is_numbered(evidence) { agrees_with(result.entries, believed, evidence) }
  claim if exhibits.is_numbered(evidence) {
    every entry in result.entries { marks_assumed(entry, known, believed, evidence) }
  }

  claim if exhibits.is_numbered(evidence) {
    every entry in result.entries {
      believed.spans(entry.time, reference.clock, believed.count + entry.exhibit.position)
    }
  }

  claim are_offsets(
    result.offsets,
    believed,
    all.filter(it => it.id != reference.id),
    reference.clock,
  )

  entries = entries_of(known, believed, evidence, reference.clock)
  offsets = offsets_of(believed, all.filter(it => it.id != reference.id), reference.clock)
  start = entries.filter_map(it => it.time.low else it.time.high).first()
  dial = Dial.around(start else 0, reference.log.zone)
  date = if reference.log.has_dates and start is not none { dial.date() } else { none }
  Report {
    reference: reference.clock,
    reference_name: reference.name,
    dial,
    date,
    zone: if reference.log.names_zone { dial.zone_name() } else { none },
    offsets,
    entries,
    rests_on: believed.assumed.map(it => it.id),
  }
}

fn offsets_of(believed: Clocks, others: [Machine], reference: Size) -> List<Offset> {
  claim are_offsets(result, believed, others, reference)

  others.map(it => Offset {
    clock: it.clock,
    machine: it.name,
    range: believed.offset(it.clock, reference),
  })
}

fn entries_of(
  known: Clocks,
  believed: Clocks,
  evidence: [Exhibit],
  reference: Size,
) -> List<Entry> {
  proved require evidence.size == believed.events.size
  claim lists_each(result, evidence)
  claim counts_up_from(1, result) and is_timeline(result, believed, evidence, reference)
  claim if exhibits.is_numbered(evidence) { agrees_with(result, believed, evidence) }
  claim if exhibits.is_numbered(evidence) {
    every entry in result { marks_assumed(entry, known, believed, evidence) }
  }

  timeline.own_order(believed).map(place => entry_at(place, known, believed, evidence, reference))
}

fn entry_at(
  place: Place,
  known: Clocks,
  believed: Clocks,
  evidence: [Exhibit],
  reference: Size,
) -> Entry {
  proved require place.event < evidence.size == believed.events.size
  claim result.step == place.step and describes(result, place.event, believed, evidence, reference)
  claim if exhibits.is_numbered(evidence) {
    every other in 0..evidence.size {
      result.causes.has(evidence[other].id)
        == believed.links.has(Link { cause: other, effect: place.event })
    }
  }

  claim if exhibits.is_numbered(evidence) {
    every other in 0..evidence.size {
      result.unordered.has(evidence[other].id)
        != (other == place.event
          or believed.is_before(place.event, other)
          or believed.is_before(other, place.event))
    }
  }

  claim if exhibits.is_numbered(evidence) { marks_assumed(result, known, believed, evidence) }

  event = place.event
  Entry {
    exhibit: evidence[event],
    step: place.step,
    time: believed.time_of(event, reference),
    causes: believed.links.filter(it => it.effect == event).map(it => evidence[it.cause].id),
    unordered: timeline.unordered_with(believed, event).map(other => evidence[other].id),
    assumed: timeline.only_by_assumption(known, believed, event).map(other => evidence[other].id),
  }
}

pub fn Report.steps(self) -> List<[Entry]> {
  // The screen and the export number the steps by their places in this list.
  claim result.flat_map(step => step) == @entries
  claim every i, step in result { step.size > 0 and step.all(entry => entry.step == i + 1) }

  proof runs_are_steps(@entries, 1)
  @entries.chunks_by(it => it.step)
}

// Says how much of the order is known.
pub fn Report.summary(self) -> Text {
  pairs = @entries.size * (@entries.size - 1) / 2
  open = @entries.sum(it => it.unordered.size) / 2
  assumed = @entries.sum(it => it.assumed.size) / 2
  events = @entries.size.with_noun("event", "events")
  if pairs == 0 { return "{events}." }
  if open == pairs { return "{events}, in no known order." }
  if open == 0 and assumed == 0 { return "{events}, all in a known order." }

  var text = "{events}."
  of_all = "of {pairs.with_noun("pair", "pairs")}"
  if open > 0 {
    text.add(" {open.with_commas()} {of_all} can't be put in order.")
  }

  if assumed > 0 {
    verb = if assumed == 1 { "is" } else { "are" }
    text.add(" {assumed.with_commas()} {of_all} {verb} ordered only by assumption.")
  }

  text
}

// What it rests on besides the evidence, as in "assumptions A1 and A3".
pub fn Report.basis(self) -> Text? {
  claim (result is none) == @rests_on.is_empty()

  if @rests_on.is_empty() { return none }
  noun = if @rests_on.size == 1 { "assumption" } else { "assumptions" }
  "{noun} {wording.series(@rests_on.map(id => assumptions.label(id)))}"
}

pub fn Report.time_note(self) -> Text {
  on_date = if @date is some(date) { ", on {date}" } else { "" }
  "Times are by the clock of {@reference_name}{on_date}."
}

pub fn labels(ids: [Id]) -> Text {
  claim result == ids.sorted().map(id => "E" + signed_decimal(id)).join(", ")

  ids.sorted().map(id => exhibits.label(id)).join(", ")
}

// What one link says about the clocks, whatever the other links say.
pub fn meaning(cause: Exhibit, effect: Exhibit) -> Text {
  var alone = Clocks(max(cause.clock, effect.clock) + 1, exhibits.events_of([cause, effect]))
  if not alone.add(Link { cause: 0, effect: 1 }) {
    return "The clock of {cause.machine} puts these the other way round."
  }

  if cause.clock == effect.clock { return "Both are on the clock of {cause.machine}." }

  (base, other) = if cause.clock < effect.clock { (cause, effect) } else { (effect, cause) }
  offset = wording.offset(alone.offset(other.clock, base.clock))
  "Against {base.machine}, this puts {other.machine}'s clock {offset}."
}

pub fn diagnosis(contradiction: Contradiction) -> Text {
  (links, assumed) = (contradiction.links.size, contradiction.assumed.size)
  if links + assumed == 1 {
    return "No fixed clock offsets satisfy this {if links == 1 { "link" } else { "assumption" }}. "
      + "Either it's wrong, or the clock was set back."
  }

  var parts = List<Text>()
  if links > 0 {
    parts.push(if links == 1 { "this link" } else { "these {links} links" })
  }

  if assumed > 0 {
    parts.push(if assumed == 1 { "this assumption" } else { "these {assumed} assumptions" })
  }

  "No fixed clock offsets satisfy {parts.join(" and ")} together. "
    + "Either one of them is wrong, or a clock jumped or drifted."
}

// The rest of this file is only for the claims above.

// Each entry is in the step of the one before it, or else in the next.
pub spec fn counts_up_from(first: Int, entries: [Entry]) -> Bool {
  every i, entry in entries {
    if i == 0 { entry.step == first } else { 0 <= entry.step - entries[i - 1].step <= 1 }
  }
}

// Whole entries have changed places, each within its own step, and only in the steps that say so.
pub spec fn Report.only_reorders(self, own: Report) -> Bool {
  (@reference, @reference_name, @dial, @date, @zone, @offsets, @rests_on)
      == (
        own.reference,
        own.reference_name,
        own.dial,
        own.date,
        own.zone,
        own.offsets,
        own.rests_on,
      )
    and reorders(@entries, own.entries, @by_hand)
}

pub spec fn reorders(shown: [Entry], own: [Entry], by_hand: [Int]) -> Bool {
  is_permutation(shown, own) and every i, entry in shown {
    entry.step == own[i].step and (by_hand.has(entry.step) or entry == own[i])
  }
}

// What's true of each step by itself is true of the steps in a row.
proof fn goes_on(done: [Entry], next: [Entry], own: [Entry], believed: Clocks) {
  end = done.size + next.size

  require end <= own.size and is_permutation(done, own[..done.size])
  require is_permutation(next, own[done.size..end])

  claim is_permutation(done + next, own[..end])
  claim if listing.is_truthful(own, believed) { listing.is_truthful(own[done.size..end], believed) }
  claim if listing.is_truthful(own, believed)
      and listing.is_truthful(done, believed)
      and listing.is_truthful(next, believed) {
    listing.is_truthful(done + next, believed)
  }
}

// Any order will do, so long as it has no event below one that it came before.
pub proof fn still_agrees(shown: [Entry], own: [Entry], believed: Clocks, evidence: [Exhibit]) {
  require agrees_with(own, believed, evidence) and is_permutation(shown, own)
  require listing.is_truthful(shown, believed)
  require every i, entry in shown { entry.step == own[i].step }
  claim agrees_with(shown, believed, evidence)
}

pub spec fn lists_each(entries: [Entry], evidence: [Exhibit]) -> Bool {
  entries.size == evidence.size
    and every exhibit in evidence { entries.any(it => it.exhibit == exhibit) }
}

// The order and the steps are the rules', and each entry has its own event's facts.
pub spec fn is_timeline(
  entries: [Entry],
  believed: Clocks,
  evidence: [Exhibit],
  reference: Size,
) -> Bool {
  row = timeline.own_order(believed)
  entries.size == row.size and every i, entry in entries {
    entry.step == row[i].step and describes(entry, row[i].event, believed, evidence, reference)
  }
}

pub spec fn describes(
  entry: Entry,
  event: Size,
  believed: Clocks,
  evidence: [Exhibit],
  reference: Size,
) -> Bool {
  event < evidence.size == believed.events.size
    and entry.exhibit == evidence[event]
    and believed.spans(entry.time, reference, believed.count + event)
    and names(
      entry.causes,
      evidence,
      believed.links.filter(it => it.effect == event).map(it => it.cause),
    )
    and names(entry.unordered, evidence, timeline.unordered_with(believed, event))
}

// What the rules claim of events and positions, for a reader who has entries and ids.
pub spec fn agrees_with(entries: [Entry], believed: Clocks, evidence: [Exhibit]) -> Bool {
  evidence.size == believed.events.size and every i, first in entries {
    a = first.exhibit.position
    evidence.get(a) == first.exhibit and every j, then in entries {
      b = then.exhibit.position
      is_linked = believed.links.has(Link { cause: a, effect: b })
      b < evidence.size
        and then.causes.has(first.exhibit.id) == is_linked
        and (i < j or not is_linked)
        and if i < j {
          a != b
            and not believed.is_before(b, a)
            and first.unordered.has(then.exhibit.id) != believed.is_before(a, b)
            and then.unordered.has(first.exhibit.id) != believed.is_before(a, b)
            and (first.step == then.step or believed.is_before(a, b))
        }
    }
  }
}

// An entry lists just the events that the assumptions put in order with it, and the rest doesn't.
pub spec fn marks_assumed(
  entry: Entry,
  known: Clocks,
  believed: Clocks,
  evidence: [Exhibit],
) -> Bool {
  own = entry.exhibit.position
  own < evidence.size == known.events.size
    and evidence.size == believed.events.size
    and every other in 0..evidence.size {
      entry.assumed.has(evidence[other].id)
        == (other != own
          and timeline.are_ordered(believed, own, other)
          and not timeline.are_ordered(known, own, other))
    }
}

pub spec fn names(ids: [Id], evidence: [Exhibit], events: [Int]) -> Bool {
  ids.size == events.size and every i, id in ids { evidence.get(events[i])?.id == id }
}

pub spec fn are_offsets(
  offsets: [Offset],
  known: Clocks,
  others: [Machine],
  reference: Size,
) -> Bool {
  offsets.size == others.size and every i, offset in offsets {
    (offset.clock, offset.machine) == (others[i].clock, others[i].name)
      and known.spans(offset.range, offset.clock, reference)
  }
}

proof fn runs_are_steps(entries: [Entry], first: Int) {
  require counts_up_from(first, entries)
  decreases entries.size

  runs = entries.chunks_by(it => it.step)
  claim runs.flat_map(run => run) == entries
  claim every i, run in runs { run.all(entry => entry.step == first + i) }

  if runs.size > 0 { runs_are_steps(entries[runs[0].size..], first + 1) }
}
