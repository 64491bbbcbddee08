// Writes the findings as Markdown, to paste into a postmortem.
import ./exhibits { Exhibit, label, position_of }
import ./incident { Incident }
import ./report { Entry, Report, labels }
import ./rules/clocks { Link }
import ./wording { Dial }

pub fn timeline(outage: Incident, evidence: [Exhibit], found: Report) -> Text {
  var blocks = offset_blocks(found)
  blocks.push("## Timeline")
  blocks.push(plain("{found.summary()} {found.time_note()}"))
  blocks.push(
    "The steps happened in this order for every clock offset that the links allow. "
      + "Each clock is assumed to have been off by a fixed amount throughout."
  )

  for i, step in found.steps() {
    doubt = if step.size > 1 { ": these {step.size} events can't all be put in order" } else { "" }
    blocks.push("### Step {i + 1}{doubt}")
    for entry in step { blocks.append(entry_blocks(entry, found.dial)) }
  }

  document(outage, evidence, blocks)
}

pub fn contradictions(outage: Incident, evidence: [Exhibit], groups: [List<Link>]) -> Text {
  var blocks: List<Text> = ["There's no timeline, since any would break one of the links below."]
  for i, group in groups {
    blocks.push("## Contradiction {i + 1}")
    blocks.push(report.diagnosis(group.size))
    for link in group.reversed() {
      (cause, effect) = (evidence[link.cause], evidence[link.effect])
      blocks.push("### {label(cause.id)} → {label(effect.id)}")
      blocks.push(plain(report.meaning(cause, effect)))
      for exhibit in [cause, effect] { blocks.append([title(exhibit), quoted(exhibit.quote)]) }
    }
  }

  document(outage, evidence, blocks)
}

fn document(outage: Incident, evidence: [Exhibit], body: [Text]) -> Text {
  var text = "# {plain(outage.heading())}\n\n{body.join("\n\n")}\n"
  withdrawn = outage.links.all.filter(link => link.is_withdrawn)
  if not withdrawn.is_empty() {
    text.add("\n## Links that were withdrawn, and not counted\n\n")
  }

  for link in withdrawn {
    ends = [link.cause, link.effect].map(id => name(evidence[position_of(evidence, id)]))
    text.add("- {ends.join(" → ")}\n")
  }

  text
}

fn offset_blocks(found: Report) -> List<Text> {
  if found.offsets.is_empty() { return [] }
  rows = found.offsets.map(it => "- **{plain(it.machine)}**: {wording.offset(it.range)}")
  ["## Clocks", "Compared with the clock of {plain(found.reference_name)}:", rows.join("\n")]
}

fn entry_blocks(entry: Entry, dial: Dial) -> List<Text> {
  var facts = "- When: {dial.span(entry.time)}"
  if not entry.causes.is_empty() { facts.add("\n- Caused by {labels(entry.causes)}") }
  if not entry.unordered.is_empty() {
    facts.add("\n- Can't be put in order with {labels(entry.unordered)}")
  }

  [title(entry.exhibit), quoted(entry.exhibit.quote), facts]
}

fn name(exhibit: Exhibit) -> Text { "**{label(exhibit.id)}** ({plain(exhibit.source())})" }

fn title(exhibit: Exhibit) -> Text {
  if exhibit.note.is_blank() { name(exhibit) } else { "{name(exhibit)}: {plain(exhibit.note)}" }
}

// Strangers can put text in a log, so the fence is longer than any that's in the line.
fn quoted(line: Str) -> Text {
  var fence = "```"
  while line.contains(fence) { fence = fence.repeat(2) }
  "{fence}\n{line}\n{fence}"
}

// Puts text on one line, and keeps it from being read as markup.
fn plain(text: Str) -> Text {
  var escaped = ""
  for word in text.words() {
    if not escaped.is_empty() { escaped.add(" ") }
    for c in word.chars {
      if c is '\\' | '`' | '*' | '_' | '[' | ']' | '<' | '&' | '~' | '#' { escaped.add("\\") }
      escaped.push_char(c)
    }
  }

  escaped
}

expect quoted("```") == "``````\n```\n``````"
expect plain("SELECT *\n\n# <b>") == `SELECT \* \# \<b>`
