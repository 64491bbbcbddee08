// What the page and the export say of a log whose stamps can't be trusted.
import test_tabs { BrowserTab, css }
import ../page_helpers { copy_export, line, link, open_app_log, open_log }

with test_tabs

// The lines of the export between its title and its first heading.
fn opening(tab: BrowserTab) -> List<Text> {
  text = copy_export(tab)
  text.cut_text("\n## ").0.lines()[1..].filter(it => not it.is_empty()).map(it => Text(it))
}

fn backward_at(number: Int) -> Text {
  "**Warning:** The log of **app** runs backward at 1 line, line {number}. "
    + "This log's order and times may be wrong."
}

const no_dates = "**Warning:** The log of **app** has no dates, so the day of each line is a guess."

test "a clock that's set back is warned of, above the timeline or the contradiction" {
  tab = open_app_log(["2026-10-25 02:59:58 CEST a", "2026-10-25 02:00:01 CET b"])
  expect tab.texts(css(".when")) == ["02:00:01.000 to 02:00:01.999", "02:59:58.000 to 02:59:58.999"]
  expect tab.texts(css(".log .alert span")) == ["This log runs backward at 1 line, line 2."]
  expect opening(tab) == [backward_at(2)]

  link(tab, line(1, 1), line(1, 2))
  expect opening(tab)
    == [backward_at(2), "There's no timeline, since any would break one of the links below."]
}

test "a long gap in a log with no dates is warned of, and so is the lack of dates" {
  tab = open_app_log(["08:00:00 boot", "22:00:00 crash"])
  expect tab.texts(css(".step .quote .tag")) == ["E2", "E1"]
  expect tab.texts(css(".log .alert span")) == ["This log runs backward at 1 line, line 2."]
  expect opening(tab) == [backward_at(2), no_dates]
}

test "a log runs backward only by more than a second" {
  (stamp, is_backward) = each(("02:14:06.900", false), ("02:14:06.899", true))
  tab = open_app_log(["02:14:07.900 a", "{stamp} b"], only: [1])
  expect tab.count(css(".log .alert")) == if is_backward { 1 } else { 0 }
  expect opening(tab).has(backward_at(2)) == is_backward
}

test "a quoted time that's its line's stamp is warned of" {
  texts = [
    "2027-01-07 02:14:06 boot",
    "[02:14:07] start",
    "Error: expired at 2026-12-01T00:00:00Z",
    "[02:14:08] crash",
  ]
  tab = open_app_log(texts, only: [2, 4])
  expect tab.texts(css(".log .alert span")) == ["This log runs backward at 1 line, line 3."]
  expect opening(tab) == [backward_at(3)]
}

test "a warning leads to its first line, even in a long log that's folded and filtered" {
  texts = List.filled_by(3000, i => "{if i is 1999 | 2499 { "09" } else { "10" }}:00:00 job {i}.")
  tab = open_log("app", [texts.join("\n")])
  tab.type("Filter the logs", "job 7.")
  tab.click(css(".log .name"))
  expect tab.texts(css(".log .alert span"))
    == ["This log runs backward at 2 lines, starting with line 2000."]

  tab.click("Go to line 2000 of app")
  expect tab.bounding_box(line(1, 2000)).overlaps(tab.bounding_box(css("#log-1")))
  expect tab.texts(css(".backward .gutter")) == ["2000"] and tab.count(css(".line .tag")) == 0
  tab.press("enter")
  expect tab.texts(css("#line-1-2000 .tag")) == ["E1"]
}
