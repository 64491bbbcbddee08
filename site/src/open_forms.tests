// Forms that are left open while another tab changes the incident.
import test_tabs { BrowserTab, css, open_tab }
import ./steps { assume_close, assume_in_order, fill_log, line, open_two_logs, show_assumptions }

with test_tabs

const pasted = "2027-01-07 02:14:30 db second"
const queued = "2027-01-07 02:14:10 queue first"
const db_in_order = "In the log of db, each highlighted line came before those below it."

fn open_second() -> BrowserTab {
  tab = open_tab("/")
  tab.click("Untitled incident")
  tab
}

fn add_log(tab: BrowserTab, name: Str, text: Str) {
  tab.click("Add a log")
  fill_log(tab, name, text)
}

fn begin_editing_db(tab: BrowserTab) {
  tab.click("Options for db")
  tab.click("Rename or add lines")
  tab.paste("Lines to add at the end", pasted)
}

fn begin_editing_a1(tab: BrowserTab) {
  show_assumptions(tab)
  tab.click("Edit A1")
}

fn save(tab: BrowserTab) { tab.click(css("dialog button.primary")) }

// Each log's name and lines.
fn logs(tab: BrowserTab) -> List<(Text, List<Text>)> {
  tab.texts(css(".log .name")).map(name => (name, tab.texts(css("[aria-label={name}] .text"))))
}

test "lines for a log that was undone don't go to the log that was added next" {
  (first, second) = (open_two_logs(), open_second())
  begin_editing_db(second)
  first.click("Undo")
  add_log(first, "queue", queued)
  expect second.is_visible("Another tab removed this log, so this will be a new one.")
  save(second)
  expect first.texts(css(".log .name")) == ["web", "queue", "db"]
  expect logs(first)[1].1 == [queued] and logs(first)[2].1 == [pasted]
}

test "an edit of an assumption that was undone doesn't replace the next to have its label" {
  (first, second) = (open_two_logs(), open_second())
  assume_in_order(first, "db")
  begin_editing_a1(second)
  first.click("Undo")
  assume_close(first, ["web", "db"], "1 s")
  expect second.is_visible("Another tab deleted this assumption, so this will be a new one.")
  save(second)
  expect first.texts(css(".assumption .label")) == ["A1", "A2"]
  expect first.texts(css(".statement"))
    == ["The clocks of web and db were within 1 s of one another.", db_in_order]
}
