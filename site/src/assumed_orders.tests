// Assumptions, followed from the form to the timeline and the export.
import test_tabs { BrowserTab, css }
import ./page_helpers {
  add_log, assume_ahead, assume_close, assume_in_order, copy_export, line, link, open_logs,
  open_marked, open_saved, remove_log, save_as_file, show_assumptions, summary, timeline,
}

with test_tabs

const web = ("web", "2027-01-07 02:14:07.000 a")
const db = ("db", "2027-01-07 02:14:09.000 b")

const syslog = (
  "syslog",
  "Jan  7 02:14:33 db kernel: invoked oom-killer\nJan  7 02:14:33 db kernel: Killed process 77",
)

fn offsets(tab: BrowserTab) -> List<Text> { tab.texts(css(".offset strong")) }

fn assumed(tab: BrowserTab) -> List<Text> {
  tab.texts(css(".assumed")).map(it => it.replace("Ordered only by assumption with ", ""))
}

// The links and the assumptions of the one contradiction, by their tags and labels.
fn blamed(tab: BrowserTab) -> Text {
  expect timeline(tab) == "" and tab.count(css(".contradiction")) == 1
  tab.texts(css(".contradiction :is(.tag, .label)")).join(" ")
}

fn change(tab: BrowserTab, label: Str, field: Str, text: Str) {
  show_assumptions(tab)
  tab.click("Edit {label}")
  tab.type(field, text)
  tab.click("Save")
}

test "close clocks order a pair only by assumption, until a link makes the order known" {
  set_time_limit(120s)
  tab = open_marked([web, db])
  expect tab.count(css(".basis")) == 0
  assume_close(tab, ["web", "db"], "1 s")
  expect timeline(tab) == "E1 | E2" and assumed(tab) == ["E2", "E1"]
  expect offsets(tab) == ["from 1 s behind to 1 s ahead"]
  expect tab.texts(css(".when"))[1] == "02:14:08.000 to 02:14:10.000"
  expect summary(tab) == "2 events. 1 of 1 pair is ordered only by assumption."
  expect tab.texts(css(".relative")) == ["999 ms to 3.001 s before E2 only by assumption"]
  expect tab.texts(css(".basis")) == [
    "These offsets, and any sliders and chart, rest on assumption A1.",
    "These steps, times and delays rest on assumption A1.",
  ]
  for (notch, end) in [("0", "ahead of"), ("100", "behind")] {
    tab.type("Try an offset for db", notch)
    expect tab.texts(css(".tried")) == ["The dots are drawn as if db were 1 s {end} web."]
  }

  change(tab, "A1", "Within", "1.999 s")
  expect timeline(tab) == "E1 | E2" and assumed(tab) == ["E2", "E1"]
  change(tab, "A1", "Within", "2 s")
  expect timeline(tab) == "E1 E2" and assumed(tab).is_empty()
  expect summary(tab) == "2 events, in no known order."

  change(tab, "A1", "Within", "1 s")
  link(tab, line(1, 1), line(2, 1))
  expect timeline(tab) == "E1 | E2" and assumed(tab).is_empty()
  expect summary(tab) == "2 events, all in a known order."
}

test "an assumption outlasts one of its three logs, is saved, and doesn't cover a new one" {
  set_time_limit(120s)
  tab = open_marked([
    web,
    ("queue", "2027-01-07 02:14:08.500 q"),
    ("db", "2027-01-07 02:14:10.000 d"),
  ])
  assume_close(tab, ["web", "queue", "db"], "1 s")
  expect timeline(tab) == "E1 | E2 | E3" and assumed(tab) == ["E2, E3", "E1, E3", "E1, E2"]
  remove_log(tab, "web")
  expect timeline(tab) == "E2 | E3"
  remove_log(tab, "queue")
  expect tab.is_visible("Assumptions (0)")
  for _ in 0..2 { tab.click("Undo") }

  other = open_saved(save_as_file(tab).body, browser: "colleague")
  for it in [tab, other] {
    expect timeline(it) == "E1 | E2 | E3"
    expect summary(it) == "3 events. 3 of 3 pairs are ordered only by assumption."
  }

  add_log(other, "cache", "2027-01-07 02:14:11.000 c")
  expect offsets(other)[1..] == ["from 1 s behind to 1 s ahead", "any amount behind or ahead"]
}

test "a measured offset may be exact, and may not be reversed" {
  set_time_limit(120s)
  tab = open_marked([
    ("postgres", "2027-01-07 02:14:35.100 UTC x"),
    ("syslog", "Jan  7 03:14:33 db kernel: oom"),
  ])
  assume_ahead(tab, "syslog", "1 h", "1 h", "postgres")
  expect timeline(tab) == "E2 | E1" and assumed(tab) == ["E1", "E2"]
  expect offsets(tab) == ["exactly 1 h ahead"] and tab.is_disabled("Try an offset for syslog")
  expect tab.texts(css(".when"))[0] == "02:14:33.000 to 02:14:33.999"
  expect copy_export(tab).contains("\n\nTimes are in UTC.\n\n")

  change(tab, "A1", "From", "3597 s")
  expect timeline(tab) == "E2 E1" and tab.texts(css(".when"))[0] == "02:14:33.000 to 02:14:36.999"

  show_assumptions(tab)
  tab.click("Edit A1")
  tab.type("From", "2 s")
  tab.type("To", "1 s")
  tab.click("Save")
  expect tab.has_text(css("dialog [role=alert]"), "The range is reversed.")
  tab.click("Cancel")
  expect timeline(tab) == "E2 E1" and offsets(tab) == ["59 min 57 s to 1 h ahead"]
}

test "lines in order cover a later highlight, and make no line a cause" {
  tab = open_logs([syslog])
  tab.click(line(1, 2))
  assume_in_order(tab, "syslog")
  tab.click(line(1, 1))
  expect timeline(tab) == "E2 | E1" and assumed(tab) == ["E1", "E2"]
  expect tab.count(css(".causes")) == 0 and tab.is_visible("Links (0)")
}

test "a contradiction has no innocent assumption, and none at all if the links are enough" {
  set_time_limit(120s)
  tab = open_marked([web, db])
  assume_close(tab, ["web", "db"], "1 s")
  assume_in_order(tab, "web")
  link(tab, line(2, 1), line(1, 1))
  expect blamed(tab) == "E2 E1 A1"
  expect tab.has_text(css(".contradiction"), "satisfy this link and this assumption together.")

  tab.click("Withdraw A1")
  expect timeline(tab) == "E2 | E1" and summary(tab) == "2 events, all in a known order."
  expect offsets(tab) == ["at least 1.999 s ahead"]
  expect copy_export(tab).ends_with(
    "## Assumptions that were withdrawn, and not counted\n\n"
      + "- **A1**: The clocks of web and db were within 1 s of one another.\n"
  )

  show_assumptions(tab)
  tab.click("Restore A1")
  link(tab, line(1, 1), line(2, 1))
  expect blamed(tab) == "E2 E1 E1 E2"
}

test "assumptions can contradict each other with no highlights, and a label isn't used again" {
  set_time_limit(120s)
  tab = open_logs([("a", web.1), ("b", web.1), ("c", web.1)])
  assume_close(tab, ["a", "b"], "0 s")
  assume_close(tab, ["b", "c"], "0 s")
  assume_ahead(tab, "c", "5 s", "6 s", "a")
  expect blamed(tab) == "A1 A2 A3"
  expect copy_export(tab).lines().filter(it => it.starts_with("##"))
    == ["## Assumptions", "## Contradiction 1", "### A1", "### A2", "### A3"]
  tab.click("Delete A2")
  expect copy_export(tab).contains("- **b**: the same clock\n- **c**: 5 s to 6 s ahead\n")
  expect offsets(tab) == ["the same clock", "5 s to 6 s ahead"]
  assume_in_order(tab, "a")
  expect tab.texts(css(".assumption .label")) == ["A1", "A3", "A4"]
}

test "lines that are said to be in order, and aren't, are quoted" {
  texts: List<Text> = ["2027-01-07 02:14:09 a", "2027-01-07 02:14:07 b"]
  tab = open_logs([("app", texts.join("\n"))])
  assume_in_order(tab, "app")
  tab.click(line(1, 1))
  expect timeline(tab) == "E1" and tab.is_visible("This log runs backward at 1 line, line 2.")
  tab.click(line(1, 2))
  expect blamed(tab) == "A1 E1 E2" and tab.texts(css(".contradiction code")) == texts
  expect copy_export(tab).lines().filter(it => it.starts_with("2027")).map(it => Text(it)) == texts
  expect tab.is_visible("This log runs backward at 1 line, line 2.")
}

const nginx = """
  10.0.0.9 - - [07/Jan/2027:02:14:02 +0000] "POST /pay" 200
  10.0.0.9 - - [07/Jan/2027:02:14:37 +0000] "POST /pay" 502
  """

const postgres = """
  2027-01-07 02:14:33.100 UTC terminated by signal 9
  2027-01-07 02:49:50.000 UTC ready to accept connections
  """

const opening = """
  # Untitled incident

  ## Assumptions

  These are believed, and aren't evidence from the logs.

  - **A1**: The logs of postgres and syslog had the same clock.
  - **A2**: The clocks of nginx and postgres were within 2 s of one another. Reason: both run chrony
  - **A3**: In the log of syslog, each highlighted line came before those below it.

  ## Clocks

  Compared with the clock of nginx, and resting on assumptions A1, A2 and A3:

  - **postgres**: from 2 s behind to 2 s ahead
  - **syslog**: from 2 s behind to 2 s ahead

  ## Timeline

  6 events. 8 of 15 pairs are ordered only by assumption. Times are by the clock of nginx, on 7 January.

  Times are in UTC.

  These steps and times rest on assumptions A1, A2 and A3.

  The steps happened in this order for every clock offset that the links and the assumptions allow.
  """

test "three assumptions put the database's return after the 502" {
  set_time_limit(120s)
  tab = open_marked([("nginx", nginx), ("postgres", postgres), syslog])
  link(tab, line(3, 2), line(2, 1))
  link(tab, line(2, 1), line(1, 2))
  expect tab.count(css(".step")) == 1
  expect summary(tab) == "6 events. 8 of 15 pairs can't be put in order."

  assume_close(tab, ["postgres", "syslog"], "0")
  assume_close(tab, ["nginx", "postgres"], "2 s", reason: "both run chrony")
  assume_in_order(tab, "syslog")
  expect timeline(tab) == "E1 | E5 | E6 | E3 | E2 | E4" and assumed(tab).last() == "E1, E2"
  expect summary(tab) == "6 events. 8 of 15 pairs are ordered only by assumption."
  expect tab.texts(css(".when")).last() == "02:49:48.000 to 02:49:52.000"
  expect copy_export(tab).starts_with(opening)

  show_assumptions(tab)
  tab.click("Withdraw A3")
  expect timeline(tab) == "E1 | E6 E3 E5 | E2 | E4"
  expect tab.texts(css(".unordered")).last() == "Can't be put in order with E3, E6"
  expect summary(tab)
    == "6 events. 2 of 15 pairs can't be put in order. 6 of 15 pairs are ordered only by assumption."
}
