// No claim can say what a view draws. So this opens made-up outages in the page, and compares the
// screen with the export, which exports.tests compares with a model.
import json
import test_tabs { BrowserTab, css }
import ./exports { exported }
import ./page_helpers { copy_export, open_saved }
import ./read_back { Chapter, ids_in }
import ./stories { Outage, Story }
import ./wording

with test_tabs

test "the screen shows what the export says" (story: Story) {
  set_time_limit(120s)
  outage = story.play()
  tab = open_saved(json.encode(outage.incident))

  chapters = read_back.chapters(exported(outage.incident))
  contradictions = chapters.filter(it => it.heading.starts_with("Contradiction"))
  expect tab.count(css(".contradiction")) == contradictions.size
  for i, chapter in contradictions { check_contradiction(tab, chapter, i + 1) }
  if chapters.first_where(it => it.heading == "Timeline") is some(timeline) {
    check_offsets(tab, try chapters.first_where(it => it.heading == "Clocks"))
    check_timeline(tab, timeline)
    expect tab.count(css(".basis")) == if outage.assumed().is_empty() { 0 } else { 2 }
    check_delays(tab, outage, timeline)
    check_moves(tab, outage, timeline)
  } else {
    expect tab.count(css(".step, .chart, .offset")) == 0
  }

  expect copy_export(tab) == exported(outage.incident)
}

fn tags(tab: BrowserTab, within: Str) -> List<Int> {
  tab.texts(css("{within} .tag")).map(it => ids_in(it)[0])
}

fn check_contradiction(tab: BrowserTab, chapter: Chapter, number: Int) {
  within = ".contradiction:nth-of-type({number})"
  cited = chapter.sections.flat_map(it => it.citations)
  expect tags(tab, within) == cited.map(it => it.id)
  expect tab.texts(css("{within} code")) == cited.map(it => it.quote)
  links = chapter.sections.filter(it => it.heading.starts_with("E"))
  expect tab.texts(css("{within} .meaning")) == links.map(it => it.remark)
  expect tab.texts(css("{within} .label")) == chapter.sections[links.size..].map(it => it.heading)
}

fn check_offsets(tab: BrowserTab, clocks: Chapter) {
  (names, ranges) = (tab.texts(css(".offset .machine")), tab.texts(css(".offset strong")))
  expect List.filled_by(names.size, i => "- **{names[i]}**: {ranges[i]}") == clocks.paragraphs[1..]
}

fn check_timeline(tab: BrowserTab, timeline: Chapter) {
  expect tab.texts(css(".summary")) == timeline.paragraphs[..1]
  expect tab.count(css(".step")) == timeline.sections.size
  for i, step in timeline.sections {
    within = ".step:nth-child({i + 1})"
    expect tags(tab, "{within} .quote") == step.citations.map(it => it.id)
    expect tab.count(css("{within} .doubt")) == if step.citations.size > 1 { 1 } else { 0 }
    expect tab.texts(css("{within} .by-hand")).map(it => "{it}.").join("") == step.remark
  }

  cited = timeline.sections.flat_map(it => it.citations)
  expect tab.texts(css(".entry code")) == cited.map(it => it.quote)
  expect tab.texts(css(".when")) == cited.map(it => it.when)
  expect tab.texts(css(".causes")).map(it => ids_in(it))
    == cited.map(it => it.causes).filter(it => not it.is_empty())
  expect tab.texts(css(".unordered")).map(it => ids_in(it))
    == cited.map(it => it.unordered).filter(it => not it.is_empty())
  expect tab.texts(css(".assumed")).map(it => ids_in(it))
    == cited.map(it => it.assumed).filter(it => not it.is_empty())

  expect tags(tab, ".chart") == cited.map(it => it.id)
  expect tags(tab, ".band") == cited.filter(it => not it.unordered.is_empty()).map(it => it.id)
  dots = tab.bounding_boxes(css(".dot")).map(box => box.x)
  for i, effect in cited {
    for j, cause in cited { expect dots[j] <= dots[i] or not effect.causes.has(cause.id) }
  }
}

// The export has no delays, so these are compared with the model.
fn check_delays(tab: BrowserTab, outage: Outage, timeline: Chapter) {
  chosen = outage.facts[0]
  tab.click(css(".chart-row[aria-label^='E{chosen.id},']"))
  others = timeline.sections.flat_map(it => it.citations).filter(it => it.id != chosen.id)
  expect tab.texts(css(".relative")) == others.map(it => {
    delay = outage.gap(:event(chosen.id), :event(it.id), outage.standing())
    "{wording.delay(delay)} E{chosen.id}{if it.assumed.has(chosen.id) { " only by assumption" } else { "" }}"
  })
}

// A move is offered just where the model can't put two neighbors of one step in order.
fn check_moves(tab: BrowserTab, outage: Outage, timeline: Chapter) {
  var expected = List<Text>()
  for step in timeline.sections {
    row = step.citations.map(it => it.id)
    for i in 1..row.size {
      if outage.is_before(row[i - 1], row[i]) { continue }
      expected.push("move-{row[i - 1]}-down")
      expected.push("move-{row[i]}-up")
    }
  }

  expect tab.count(css(".moves button:enabled")) == expected.size
  if not expected.is_empty() {
    expect tab.count(css(expected.map(id => "#{id}:enabled").join(", "))) == expected.size
  }
}
