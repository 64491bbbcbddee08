// Follows made-up outages to the export, reads that back, and compares it with a slow model.
import time
import ./assumptions { Closeness }
import ./conclusions
import ./incident { Id, Incident, MarkLink }
import ./markdown
import ./read_back { Chapter, Citation, Section, link_in }
import ./rules/range { Range, day, millisecond }
import ./stories { Outage, Stated, Story }
import ./wording

// 09:00 on 8 January 2027, in milliseconds.
pub const begun = 1_799_398_800_000

// An incident with a log for each name, and all of their lines highlighted in turn.
pub fn marked_incident(logs: [(Str, Str)]) -> Incident {
  var incident = Incident(Moment.from_ms(begun))
  for (name, text) in logs {
    log = incident.add_log(name, text.lines().map(it => Text(it)))
    for line in 0..text.lines().size { _ = incident.highlight(log, line) }
  }

  incident
}

pub fn exported(incident: Incident) -> Text {
  found = conclusions.draw(incident)
  markdown.export(incident, found.all_machines, found.evidence, found.outcome, found.shown)
    else panic("there's no report")
}

test "the export says what the model does, whatever the links, zones and assumptions" (
  story: Story,
) {
  outage = each(story, Story { ..story, hunches: [none; 4] }).play()
  var chapters = read_back.chapters(exported(outage.incident))[1..].list()

  if not outage.assumed().is_empty() {
    first = chapters.remove(0)
    expect first.heading == "Assumptions"
    check_rows(first.paragraphs[1..], outage.assumed())
  }

  if outage.stated.any(it => it.is_withdrawn) {
    last = try chapters.pop()
    expect last.heading == "Assumptions that were withdrawn, and not counted"
    check_rows(last.paragraphs, outage.stated.filter(it => it.is_withdrawn))
  }

  withdrawn = outage.links.filter(it => it.is_withdrawn)
  if not withdrawn.is_empty() {
    last = try chapters.pop()
    listed = last.paragraphs.map(it => link_in(it, is_withdrawn: true))
    expect last.heading == "Links that were withdrawn, and not counted"
    expect listed.size == withdrawn.size and withdrawn.all(it => listed.has(it))
  }

  if outage.is_possible(outage.standing()) {
    expect chapters.map(it => it.heading) == ["Clocks", "Timeline"]
    check_clocks(outage, chapters[0])
    check_steps(outage, chapters[1].sections)
    check_entries(outage, chapters[1])
  } else {
    expect not chapters.is_empty()
    for i, chapter in chapters {
      expect chapter.heading == "Contradiction {i + 1}"
      check_contradiction(outage, chapter.sections)
    }
  }
}

// Plays a story, and withdraws all that's false in it. If a log has whole dates to lend, it mustn't
// matter that the incident was begun decades from the outage.
fn play_truthfully(story: Story, is_begun_far_off: Bool) -> Outage {
  most_events = each(0, 12)
  has_whole_dates = story.servers.any(it => it.format is :iso | :apache | :json)
  var outage = if is_begun_far_off and has_whole_dates {
    story.play(most_events: most_events, begun: 0)
  } else {
    story.play(most_events: most_events)
  }

  for link in outage.standing() {
    if outage.fact(link.cause).truth > outage.fact(link.effect).truth {
      outage.incident.withdraw(link.cause, link.effect)
    }
  }

  for it in outage.stated {
    if not it.is_true { outage.incident.set_withdrawn(it.id, true) }
  }

  outage
}

fn includes(range: Range, value: Int) -> Bool {
  (range.low else value) <= value <= (range.high else value)
}

// These two don't go by the model, but by what really happened.
test "if nothing false stands, each range holds the true offset or time" (
  story: Story,
  is_begun_far_off: Bool,
) {
  outage = play_truthfully(story, is_begun_far_off)
  found = conclusions.draw(outage.incident).shown else panic("the truth was called a contradiction")
  base = outage.leads[outage.reference]
  expect found.offsets.size == 2 and found.entries.size == outage.facts.size
  for offset in found.offsets {
    expect includes(offset.range, outage.leads[offset.clock] - base)
  }

  for entry in found.entries {
    expect includes(entry.time, outage.fact(entry.exhibit.id).truth + base)
    expect entry.causes.all(cause => not entry.unordered.has(cause))
  }
}

test "if nothing false stands, the export reads forward in time, or admits a doubt" (
  story: Story,
  is_begun_far_off: Bool,
) {
  outage = play_truthfully(story, is_begun_far_off)
  timeline =
    try read_back.chapters(exported(outage.incident)).first_where(it => it.heading == "Timeline")
  cited = timeline.sections.flat_map(it => it.citations)
  expect cited.size == outage.facts.size
  for i, first in cited {
    for then in cited[i + 1..] {
      expect first.unordered.has(then.id)
        or outage.fact(first.id).truth < outage.fact(then.id).truth
    }
  }
}

test "200 highlights and ten assumptions make a timeline, or one contradiction for each" {
  set_time_limit(120s)
  var outage = Incident(Moment.epoch())
  for log in 1..=4 {
    outage.add_log("host {log}", List.filled_by(50, i => "2027-01-07 02:0{log}:00 job {i}"))
    for line in 0..50 { _ = outage.highlight(log, line) }
    outage.assume(:in_order(log), "")
  }

  for i in 0..6 {
    outage.assume(:close(Closeness { logs: [1, 2, 3, 4], within_ms: 900 - i }), "")
  }

  expect exported(outage)
    .contains("200 events. 19,900 of 19,900 pairs are ordered only by assumption.")

  for log in 0..4 { outage.link(log * 50 + 50, log * 50 + 1) }
  outage.link(160, 10)
  found = read_back.chapters(exported(outage)).filter(it => it.heading.starts_with("Contradiction"))
  expect found.map(it => it.sections.map(section => section.citations.size))
    == List.filled_by(10, i => [2, if i < 4 { 2 } else { 0 }].list())
}

const three_logs: [(Str, Str)] = [
  ("web", "2027-01-07 02:14:07.000 a"),
  ("queue", "2027-01-07 02:14:08.000 b"),
  ("db", "2027-01-07 02:14:09.000 c"),
]

// The links and the assumptions of each contradiction.
fn blamed_in(incident: Incident) -> List<Text> {
  read_back.chapters(exported(incident))
    .filter(it => it.heading.starts_with("Contradiction"))
    .map(it => it.sections.map(section => section.heading).join(", "))
}

test "of two circles that a link closes, the one that's shown is the one that was linked first" {
  (links, expected): (List<(Id, Id)>, Text) = each(
    ([(1, 2), (2, 3), (1, 3), (3, 1)], "E1 → E2, E2 → E3, E3 → E1"),
    ([(1, 3), (1, 2), (2, 3), (3, 1)], "E1 → E3, E3 → E1"),
  )
  var incident = marked_incident(three_logs)
  for (cause, effect) in links { incident.link(cause, effect) }
  expect blamed_in(incident) == [expected]
}

test "each assumption that a link breaks has its own contradiction, in the order of their labels" {
  var incident = marked_incident(three_logs)
  incident.link(3, 1)
  for within_ms in [1000, 0] {
    incident.assume(:close(Closeness { logs: [1, 3], within_ms }), "")
  }

  expect blamed_in(incident) == ["E3 → E1, A1", "E3 → E1, A2"]
}

fn check_rows(rows: [Text], stated: [Stated]) {
  expect rows.size == stated.size
  for i, row in rows {
    expect row.starts_with("- **A{stated[i].id}**: ")
      and row.ends_with(`. Reason: see \#\# Timeline`)
  }
}

fn check_clocks(outage: Outage, clocks: Chapter) {
  labels = outage.assumed().map(it => "A{it.id}")
  resting = match labels {
    [] => ""
    [only] => ", and resting on assumption {only}"
    [.., last] => ", and resting on assumptions {labels[..labels.size - 1].join(", ")} and {last}"
  }

  var expected: List<Text> = ["Compared with the clock of host {outage.reference}{resting}:"]
  for host in 0..3 {
    ahead = outage.gap(:clock(host), :clock(outage.reference), outage.standing())
    if host != outage.reference { expected.push("- **host {host}**: {wording.offset(ahead)}") }
  }

  expect clocks.paragraphs == expected
}

fn check_steps(outage: Outage, steps: [Section]) {
  row = steps.flat_map(step => step.citations.map(it => it.id))
  expect row.sorted() == outage.facts.map(it => it.id)
  for link in outage.standing() {
    expect (try row.find(link.cause)) < (try row.find(link.effect))
  }

  for i, first in row {
    expect row[i + 1..].all(then => not outage.is_before(then, first))
  }

  var at = 0
  for i, step in steps {
    check_arrangement(outage, step)
    size = step.citations.size
    doubt = if size > 1 { ": these {size} events can't all be put in order" } else { "" }
    expect step.heading == "Step {i + 1}{doubt}"
    for place in 0..size {
      is_certain = row[..at].all(a => row[at..].all(b => outage.is_before(a, b)))
      expect is_certain == (place == 0)
      at += 1
    }
  }
}

// Whatever is listed against the newest arrangement, nothing more of that could have been kept.
fn check_arrangement(outage: Outage, step: Section) {
  row: List<Id> = step.citations.map(it => it.id)
  shares = outage.arranged.map(it => it.filter(id => row.has(id))).filter(it => it.size > 1)
  expect step.remark == if shares.is_empty() { "" } else { "Arranged by hand." }
  wish = shares.first() else return
  kept = row.filter(id => wish.has(id))
  for i in 1..kept.size {
    is_wished = wish.first_where(id => kept[i - 1..=i].has(id)) == kept[i - 1]
    expect is_wished or outage.is_before(kept[i - 1], kept[i])
  }
}

fn check_entries(outage: Outage, timeline: Chapter) {
  cited = timeline.sections.flat_map(it => it.citations)
  times = cited.map(it => outage.gap(:clock(outage.reference), :event(it.id), outage.standing()))

  // The first day is that of the page's own order.
  own = read_back.steps(exported(outage.unarranged())).flat_map(it => it)
  start = own
      .map(id => outage.gap(:clock(outage.reference), :event(id), outage.standing()))
      .filter_map(it => it.low else it.high)
      .first()
    else 0
  unassuming = outage.with_only([])
  for i, citation in cited {
    id = citation.id
    check_quote(outage, citation)
    expect citation.when == span(times[i], outage.zone else 0, start)
    expect citation.causes
      == outage.standing().filter(it => it.effect == id).map(it => it.cause).sorted()
    expect citation.unordered == outage.facts.map(it => it.id).filter(other => {
      other != id and not outage.is_before(id, other) and not outage.is_before(other, id)
    })

    expect citation.assumed == outage.facts.map(it => it.id).filter(other => {
      [(id, other), (other, id)].any(
        ((a, b)) => outage.is_before(a, b) and not unassuming.is_before(a, b)
      )
    })
  }

  (open, pairs) = (cited.sum(it => it.unordered.size) / 2, cited.size * (cited.size - 1) / 2)
  assumed = cited.sum(it => it.assumed.size) / 2
  summary = timeline.paragraphs[0]
  expect summary.contains("all in a known order") == (open == 0 and assumed == 0 and pairs > 0)
  expect summary.contains("in no known order") == (open == pairs and pairs > 0)
  expect summary.contains(". {open} of {pairs} pairs can't") == (0 < open < pairs)
  expect summary.contains("only by assumption") == (assumed > 0)
  expect summary.split_text(". ")
      .any(it => it.starts_with("{assumed} of {pairs} pair") and it.ends_with("by assumption"))
    == (assumed > 0)
  expect summary.contains("Times are by the clock of host {outage.reference}")
  expect timeline.paragraphs.first_where(it => it.starts_with("Times are in"))
    == outage.zone.map(it => "Times are in {zone_name(it)}.")
}

fn zone_name(zone: Int) -> Text {
  if zone == 0 { return "UTC" }
  "UTC{if zone < 0 { "-" } else { "+" }}{shown(zone.abs(), 0, 0)[..5]}"
}

// Times are in the reference's zone, and say so if they aren't on the day that the timeline starts.
fn shown(moment: Int, zone: Int, start: Int) -> Text {
  days = (moment + zone) / day - (start + zone) / day
  text = Text(time.format_ms(Moment.from_ms((moment + zone) / millisecond))[11..23])
  if days == 0 { text } else if days > 0 { "{text} (+{days} d)" } else { "{text} ({days} d)" }
}

fn span(range: Range, zone: Int, start: Int) -> Text {
  match (
    range.low.map(it => shown(it, zone, start)),
    range.high.map(it => shown(it, zone, start)),
  ) {
    (some(low), some(high)) => if low == high { low } else { "{low} to {high}" }
    (some(low), none) => "{low} or later"
    (none, some(high)) => "{high} or earlier"
    (none, none) => "time unknown"
  }
}

fn check_quote(outage: Outage, citation: Citation) {
  fact = outage.fact(citation.id)
  expect citation.quote == fact.text and citation.source == "host {fact.host}, line {fact.line + 1}"
}

fn check_contradiction(outage: Outage, sections: [Section]) {
  links = sections.filter(it => it.heading.starts_with("E"))
  group = links.map(it => link_in(it.heading))
  blamed = sections[links.size..].map(section => {
    outage.assumed().first_where(it => section.heading == "A{it.id}")
      else panic("that doesn't stand")
  })

  expect blamed.is_empty() != outage.with_only([]).is_possible(outage.standing())
  accused = outage.with_only(blamed)
  expect group.all(it => outage.standing().has(it)) and not accused.is_possible(group)
  for i, link in group {
    expect accused.is_possible(group[..i] + group[i + 1..])
    expect links[i].remark == meaning(outage.with_only([]), link)
    expect links[i].citations.map(it => it.id) == [link.cause, link.effect]
  }

  for i, it in blamed {
    expect outage.with_only(blamed[..i] + blamed[i + 1..]).is_possible(group)
    expect sections[links.size + i].citations.all(line => outage.fact(line.id).host == it.in_order)
  }

  for citation in sections.flat_map(it => it.citations) { check_quote(outage, citation) }

  quoted = sections[links.size..].flat_map(it => it.citations).map(it => it.id)
  expect not ordering_only(accused, quoted).is_possible(group)
  for id in quoted {
    expect ordering_only(accused, quoted.filter(it => it != id)).is_possible(group)
  }
}

// Only these lines are held in order, where a log's are assumed to be.
fn ordering_only(outage: Outage, ids: [Id]) -> Outage {
  var narrowed = outage.stated.filter(it => it.in_order is none)
  for above in ids.map(id => outage.fact(id)) {
    for below in ids.map(id => outage.fact(id)) {
      if above.host == below.host and above.line < below.line {
        narrowed.push(Stated { id: 1, limits: [(:event(below.id), :event(above.id), -1)] })
      }
    }
  }

  outage.with_only(narrowed)
}

fn meaning(outage: Outage, link: MarkLink) -> Text {
  hosts = [link.cause, link.effect].map(id => outage.fact(id).host)
  (base, other) = (min(hosts[0], hosts[1]), max(hosts[0], hosts[1]))
  if not outage.is_possible([link]) {
    return "The clock of host {base} puts these the other way round."
  }

  if base == other { return "Both are on the clock of host {base}." }
  ahead = outage.gap(:clock(other), :clock(base), [link])
  "Against host {base}, this puts host {other}'s clock {wording.offset(ahead)}."
}
