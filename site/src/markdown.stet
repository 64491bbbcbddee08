// Lays out the findings as Markdown, to paste into a postmortem.
import ./assumptions { Assumption }
import ./escape
import ./exhibits { Exhibit, label, position_of }
import ./incident { Id, Incident, MarkLink }
import ./logs/lines
import ./machines { Machine }
import ./report { Entry, Report, labels }
import ./rules/contradictions { Contradiction, Outcome }
import ./wording { Dial }

// The whole export. It's none if there's neither a contradiction nor a report, as with no logs.
pub fn export(
  outage: Incident,
  all: [Machine],
  evidence: [Exhibit],
  outcome: Outcome,
  shown: Report?,
) -> Text? {
  if outcome is :contradictory(found) { return with_contradictions(outage, all, evidence, found) }
  with_timeline(outage, all, evidence, try shown)
}

fn with_timeline(outage: Incident, all: [Machine], evidence: [Exhibit], found: Report) -> Text {
  claim result
    == "# {escape.free_text(outage.heading())}\n\n{warnings(all)}"
      + "{standing_assumptions(outage)}{introduction(found)}\n\n"
      + step_sections(found).join("\n\n")
      + "\n"
      + withdrawn_links(outage, evidence)
      + withdrawn_assumptions(outage)

  opening = "{standing_assumptions(outage)}{introduction(found)}\n\n"
  document(outage, all, evidence, opening, step_sections(found))
}

fn introduction(found: Report) -> Text {
  var blocks = offset_blocks(found)
  blocks.push("## Timeline")
  blocks.push(escape.log_names("{found.summary()} {found.time_note()}"))
  if found.zone is some(zone) { blocks.push("Times are in {zone}.") }
  if found.basis() is some(basis) { blocks.push("These steps and times rest on {basis}.") }
  grounds = if found.rests_on.is_empty() { "the links" } else { "the links and the assumptions" }
  blocks.push(
    "The steps happened in this order for every clock offset that {grounds} allow. "
      + "Each clock is assumed to have been off by a fixed amount throughout."
  )

  blocks.join("\n\n")
}

// Each step has its own number and its own entries, in order, and admits it if there are several,
// or if they're arranged by hand.
fn step_sections(found: Report) -> List<Text> {
  spec steps = found.steps()
  claim result.size == steps.size and every i, step in steps {
    doubt = if step.size == 1 { "" } else { ": these {step.size} events can't all be put in order" }
    by_hand = if found.by_hand.has(step[0].step) { "Arranged by hand.\n\n" } else { "" }
    result[i]
      == "### Step {step[0].step}{doubt}\n\n{by_hand}"
        + step.map(it => passage(it, found.dial)).join("\n\n")
  }

  var sections = List<Text>()
  for i, step in found.steps() {
    doubt = if step.size > 1 { ": these {step.size} events can't all be put in order" } else { "" }
    by_hand = if found.by_hand.has(i + 1) { "Arranged by hand.\n\n" } else { "" }
    passages = step.map(it => passage(it, found.dial))
    sections.push("### Step {i + 1}{doubt}\n\n{by_hand}{passages.join("\n\n")}")
  }

  sections
}

fn with_contradictions(
  outage: Incident,
  all: [Machine],
  evidence: [Exhibit],
  found: [Contradiction],
) -> Text {
  claim result
    == "# {escape.free_text(outage.heading())}\n\n{warnings(all)}"
      + "{no_timeline(found)}\n\n{standing_assumptions(outage)}"
      + contradiction_sections(outage, evidence, found).join("\n\n")
      + "\n"
      + withdrawn_links(outage, evidence)
      + withdrawn_assumptions(outage)

  opening = "{no_timeline(found)}\n\n{standing_assumptions(outage)}"
  document(outage, all, evidence, opening, contradiction_sections(outage, evidence, found))
}

fn no_timeline(found: [Contradiction]) -> Text {
  what = if found.all(it => it.assumed.is_empty()) { "links" } else { "links or assumptions" }
  "There's no timeline, since any would break one of the {what} below."
}

// Each contradiction has all of its links and assumptions, and no others, under one heading.
fn contradiction_sections(
  outage: Incident,
  evidence: [Exhibit],
  found: [Contradiction],
) -> List<Text> {
  claim result.size == found.size and every i, contradiction in found {
    result[i]
      == "## Contradiction {i + 1}\n\n{report.diagnosis(contradiction)}\n\n"
        + passages_of(outage, evidence, contradiction).join("\n\n")
  }

  var sections = List<Text>()
  for i, contradiction in found {
    heading = "## Contradiction {i + 1}\n\n{report.diagnosis(contradiction)}"
    sections.push("{heading}\n\n{passages_of(outage, evidence, contradiction).join("\n\n")}")
  }

  sections
}

fn passages_of(outage: Incident, evidence: [Exhibit], contradiction: Contradiction) -> List<Text> {
  claim result.size == contradiction.links.size + contradiction.assumed.size
  claim every i, link in contradiction.links {
    result[i] == link_passage(evidence[link.cause], evidence[link.effect])
  }

  claim every i, belief in contradiction.assumed {
    result[contradiction.links.size + i].starts_with("### A{belief.id}\n\n")
  }

  contradiction.links.map(it => link_passage(evidence[it.cause], evidence[it.effect]))
    + contradiction.assumed.map(belief => {
      quotes = contradiction.lines_of(belief).map(event => "\n\n{cited(evidence[event])}")
      "### A{belief.id}\n\n{stated(outage, outage.assumptions[Id(belief.id)])}{quotes.join("")}"
    })
}

fn link_passage(cause: Exhibit, effect: Exhibit) -> Text {
  claim result.starts_with("### E{cause.id} → E{effect.id}\n\n")
  claim result.ends_with("{cited(cause)}\n\n{cited(effect)}")

  heading = "### {label(cause.id)} → {label(effect.id)}"
  meaning = escape.log_names(report.meaning(cause, effect))
  "{heading}\n\n{meaning}\n\n{cited(cause)}\n\n{cited(effect)}"
}

fn document(
  outage: Incident,
  all: [Machine],
  evidence: [Exhibit],
  opening: Str,
  sections: [Text],
) -> Text {
  body = "{warnings(all)}{opening}{sections.join("\n\n")}"
  withdrawn = withdrawn_links(outage, evidence) + withdrawn_assumptions(outage)
  "# {escape.free_text(outage.heading())}\n\n{body}\n{withdrawn}"
}

// A paragraph for each log that runs backward, then one for each that has no dates, and no others.
fn warnings(all: [Machine]) -> Text {
  claim result
    == all.filter(it => ever_runs_backward(it)).map(it => backward_warning(it)).join("")
      + all.filter(it => not it.log.has_dates).map(it => dates_warning(it)).join("")

  backward = all.filter(it => not it.log.backward_lines().is_empty())
  prove backward == all.filter(it => ever_runs_backward(it))
  undated = all.filter(it => not it.log.has_dates)
  backward.map(it => backward_warning(it)).join("") + undated.map(it => dates_warning(it)).join("")
}

spec fn ever_runs_backward(machine: Machine) -> Bool {
  any at in 0..machine.log.lines.size { lines.runs_backward(machine.log.lines, at) }
}

fn backward_warning(machine: Machine) -> Text {
  claim result.starts_with(
    "**Warning:** The log of **{escape.log_names(machine.name)}** runs backward at "
  )

  finding = wording.backward(machine.log.backward_lines())
  warning(machine, "{finding}. This log's order and times may be wrong.")
}

fn dates_warning(machine: Machine) -> Text {
  claim result.starts_with(
    "**Warning:** The log of **{escape.log_names(machine.name)}** has no dates"
  )

  warning(machine, "has no dates, so the day of each line is a guess.")
}

fn warning(machine: Machine, finding: Str) -> Text {
  "**Warning:** The log of **{escape.log_names(machine.name)}** {finding}\n\n"
}

fn withdrawn_links(outage: Incident, evidence: [Exhibit]) -> Text {
  claim result.is_empty() == outage.links.all.all(link => not link.is_withdrawn)
  claim result.ends_with(
    outage.links.all.filter(it => it.is_withdrawn).map(it => link_row(evidence, it)).join("")
  )

  rows = outage.links.all.filter(it => it.is_withdrawn).map(it => link_row(evidence, it))
  if rows.is_empty() { return "" }
  "\n## Links that were withdrawn, and not counted\n\n{rows.join("")}"
}

fn link_row(evidence: [Exhibit], link: MarkLink) -> Text {
  claim any cause in evidence {
    any effect in evidence {
      (cause.id, effect.id) == (link.cause, link.effect)
        and result == "- {name(cause)} → {name(effect)}\n"
    }
  }

  cause = evidence[position_of(evidence, link.cause)]
  effect = evidence[position_of(evidence, link.effect)]
  "- {name(cause)} → {name(effect)}\n"
}

fn standing_assumptions(outage: Incident) -> Text {
  claim result.is_empty() == outage.assumptions.all((_, it) => it.is_withdrawn)
  claim result.is_empty() or result.ends_with(assumption_rows(outage, false).join("") + "\n")

  rows = assumption_rows(outage, false)
  if rows.is_empty() { return "" }
  "## Assumptions\n\nThese are believed, and aren't evidence from the logs.\n\n{rows.join("")}\n"
}

fn withdrawn_assumptions(outage: Incident) -> Text {
  claim result.is_empty() == outage.assumptions.all((_, it) => not it.is_withdrawn)
  claim result.ends_with(assumption_rows(outage, true).join(""))

  rows = assumption_rows(outage, true)
  if rows.is_empty() { return "" }
  "\n## Assumptions that were withdrawn, and not counted\n\n{rows.join("")}"
}

// A row for each assumption that's withdrawn, or for each that isn't.
fn assumption_rows(outage: Incident, is_withdrawn: Bool) -> List<Text> {
  spec chosen = outage.assumptions.entry_list().filter(it => it.value.is_withdrawn == is_withdrawn)
  claim result.size == chosen.size
    and every i, it in chosen { result[i] == "- **A{it.key}**: {stated(outage, it.value)}\n" }

  var rows = List<Text>()
  for id, it in outage.assumptions {
    if it.is_withdrawn == is_withdrawn {
      rows.push("- **{assumptions.label(id)}**: {stated(outage, it)}\n")
    }
  }

  rows
}

fn stated(outage: Incident, assumption: Assumption) -> Text {
  words = escape.log_names(assumption.statement.in_words(outage.logs))
  if assumption.reason.is_blank() {
    words
  } else {
    "{words} Reason: {escape.free_text(assumption.reason)}"
  }
}

fn offset_blocks(found: Report) -> List<Text> {
  if found.offsets.is_empty() { return [] }
  rows = found.offsets.map(it => "- **{escape.log_names(it.machine)}**: {wording.offset(it.range)}")
  resting = if found.basis() is some(basis) { ", and resting on {basis}" } else { "" }
  lead = "Compared with the clock of {escape.log_names(found.reference_name)}{resting}:"
  ["## Clocks", lead, rows.join("\n")]
}

fn passage(entry: Entry, dial: Dial) -> Text {
  claim result
    == "{cited(entry.exhibit)}\n\n- When: {dial.span(entry.time)}"
      + listed("Caused by", entry.causes)
      + listed("Can't be put in order with", entry.unordered)
      + listed("Ordered only by assumption with", entry.assumed)

  var facts = "- When: {dial.span(entry.time)}"
  if not entry.causes.is_empty() { facts.add("\n- Caused by {labels(entry.causes)}") }
  if not entry.unordered.is_empty() {
    facts.add("\n- Can't be put in order with {labels(entry.unordered)}")
  }

  if not entry.assumed.is_empty() {
    facts.add("\n- Ordered only by assumption with {labels(entry.assumed)}")
  }

  "{cited(entry.exhibit)}\n\n{facts}"
}

spec fn listed(lead: [u8], ids: [Id]) -> [u8] {
  if ids.is_empty() { "" } else { "\n- " + lead + " " + labels(ids) }
}

// Its own label, and then its whole line.
fn cited(exhibit: Exhibit) -> Text {
  claim result.starts_with("**E{exhibit.id}** (")
    and result.ends_with("\n\n" + escape.log_line(exhibit.quote))

  "{title(exhibit)}\n\n{escape.log_line(exhibit.quote)}"
}

fn name(exhibit: Exhibit) -> Text {
  claim result.starts_with("**E{exhibit.id}** (")

  "**{label(exhibit.id)}** ({escape.log_names(exhibit.source())})"
}

fn title(exhibit: Exhibit) -> Text {
  if exhibit.note.is_blank() {
    name(exhibit)
  } else {
    "{name(exhibit)}: {escape.free_text(exhibit.note)}"
  }
}
