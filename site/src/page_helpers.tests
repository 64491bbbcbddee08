// What the page tests share: ways to open the page, to work it and to read it back.
import test_tabs { BrowserTab, css, open_tab }

pub const web_log = """
  2027-01-07 10:00:00.000 send request 7
  2027-01-07 10:00:01.000 cache miss
  2027-01-07 10:00:02.000 got reply 7
  2027-01-07 10:00:09.000 give up
  """

// This clock is about half a minute behind the other.
pub const db_log = """
  2027-01-07 09:59:30.000 got request 7
  2027-01-07 09:59:30.500 send reply 7
  2027-01-07 09:59:35.000 PANIC
      at checkpoint
  """

pub fn fill_log(tab: BrowserTab, name: Str, text: Str) {
  tab.type("Machine", name)
  tab.paste("Log lines", text)
  tab.click("Add log")
}

pub fn add_log(tab: BrowserTab, name: Str, text: Str) {
  tab.click("Add a log")
  fill_log(tab, name, text)
}

pub fn begin_editing_log(tab: BrowserTab, name: Str) {
  tab.click("Options for {name}")
  tab.click("Rename or add lines")
}

pub fn remove_log(tab: BrowserTab, name: Str) {
  tab.click("Options for {name}")
  tab.click("Remove this log")
}

pub fn open_log(name: Str, texts: [Str]) -> BrowserTab {
  tab = open_tab("/")
  tab.click("Paste your first log")
  fill_log(tab, name, texts.join("\n"))
  tab
}

pub fn open_two_logs() -> BrowserTab {
  tab = open_log("web", [web_log])
  add_log(tab, "db", db_log)
  tab
}

// Logs and lines both count from 1.
pub fn line(log: Int, number: Int) -> Text { css("#line-{log}-{number}") }

pub fn link(tab: BrowserTab, cause: Str, effect: Str) {
  tab.click(cause)
  tab.click("Led to…")
  tab.click(effect)
}

// Links the request, E1 → E2, and the reply, E3 → E4.
pub fn open_round_trip() -> BrowserTab {
  tab = open_two_logs()
  link(tab, line(1, 1), line(2, 1))
  link(tab, line(2, 2), line(1, 3))
  tab
}

// Adds a log for each name, and highlights all of their lines in turn.
pub fn open_marked(logs: [(Str, Str)]) -> BrowserTab {
  tab = open_logs(logs)
  for i, (_, text) in logs {
    for number in 1..=text.lines().size { tab.click(line(i + 1, number)) }
  }

  tab
}

// Adds one log, "app", and highlights these lines of it, or else all of them.
pub fn open_app_log(texts: [Str], only: [Int]? = none) -> BrowserTab {
  numbers = only else return open_marked([("app", texts.join("\n"))])
  tab = open_log("app", texts)
  for number in numbers { tab.click(line(1, number)) }
  tab
}

pub fn open_logs(logs: [(Str, Str)]) -> BrowserTab {
  tab = open_log(logs[0].0, [logs[0].1])
  for (name, text) in logs[1..] { add_log(tab, name, text) }

  tab
}

// Another tab on the incident that the first has open.
pub fn open_second() -> BrowserTab {
  tab = open_tab("/")
  tab.click("Untitled incident")
  tab
}

pub fn save_as_file(tab: BrowserTab) -> test_tabs.TestFile {
  tab.click("More")
  tab.click("Save the incident as a file")
  tab.downloads()[0]
}

// Chooses a saved incident's file on the first screen.
pub fn give_saved(tab: BrowserTab, body: [u8], name: Str = "saved.json") {
  tab.add_file(name, "application/json", body)
  tab.type(css("input[type=file]"), name)
}

pub fn open_saved(body: [u8], browser: Str = "tab") -> BrowserTab {
  tab = open_tab("/", browser: browser)
  give_saved(tab, body)
  tab
}

pub fn show_assumptions(tab: BrowserTab) { tab.click(css("[role=tab]:nth-child(3)")) }
pub fn show_timeline(tab: BrowserTab) { tab.click(css("[role=tab]:first-child")) }

fn begin_assumption(tab: BrowserTab, kind: Str) {
  show_assumptions(tab)
  tab.click("State an assumption")
  tab.type(css("dialog .kind"), kind)
}

pub fn assume_close(tab: BrowserTab, names: [Str], within: Str, reason: Str = "") {
  begin_assumption(tab, "Close clocks")
  for name in names {
    tab.type(css("#close-logs"), name)
    tab.click(css("dialog [role=option]", text: name))
  }

  tab.type("Within", within)
  tab.type("Reason (optional)", reason)
  tab.click("Save")
}

pub fn assume_ahead(tab: BrowserTab, name: Str, least: Str, most: Str, other: Str) {
  begin_assumption(tab, "A measured offset")
  tab.type(css("dialog .log-choice"), name)
  tab.type(css("dialog .other-choice"), other)
  tab.type("From", least)
  tab.type("To", most)
  tab.click("Save")
}

pub fn assume_in_order(tab: BrowserTab, name: Str) {
  begin_assumption(tab, "Lines in order")
  tab.type(css("dialog .log-choice"), name)
  tab.click("Save")
}

pub fn copy_export(tab: BrowserTab) -> Text {
  tab.click("Export")
  tab.click("Copy Markdown")
  tab.click("Close")
  tab.copied() else panic("nothing was copied")
}

// As in "E1 | *E3 E2", where a bar begins a step, and a star means "Arranged by hand".
pub fn timeline(tab: BrowserTab) -> Text {
  show_timeline(tab)
  List
    .filled_by(tab.count(css(".step")), i => {
      step = ".step:nth-child({i + 1})"
      star = if tab.has_text(css(step), "Arranged by hand") { "*" } else { "" }
      star + tab.texts(css("{step} .quote .tag")).join(" ")
    })
    .join(" | ")
}

// How much of the order is known.
pub fn summary(tab: BrowserTab) -> Text { tab.texts(css(".summary"))[0].cut_text(" Times are").0 }
