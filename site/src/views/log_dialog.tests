// Files that are given to the form for a log.
import test_tabs { BrowserTab, css, open_tab }
import ../page_helpers { begin_editing_log, line, open_log }

with test_tabs

const web = ("web.log", "2027-01-07 02:14:07 a")
const db = ("db.log", "2027-01-07 02:14:09 b")
const notes = ("notes.txt", "hello")
const no_stamps = "No timestamps were found. At least one line needs a time such as 02:14:07."

fn drop(tab: BrowserTab, files: [(Str, Str)]) {
  for (name, text) in files { tab.add_file(name, "text/plain", text.bytes) }
  tab.drop_files(css("dialog textarea"), files.map(((name, _)) => name))
}

fn open_form() -> BrowserTab {
  tab = open_tab("/")
  tab.click("Paste your first log")
  tab
}

test "files that are dropped together get a clock each, in one step to undo" {
  tab = open_form()
  drop(tab, [web, db])
  expect tab.texts(css(".log .name")) == ["web", "db"]
  for log in [1, 2] { tab.click(line(log, 1)) }
  expect tab.texts(css(".summary"))[0].starts_with("2 events, in no known order.")

  for _ in 0..2 { tab.click("Undo") }
  expect tab.count(css(".log")) == 2
  tab.click("Undo")
  expect tab.count(css(".log")) == 0 and tab.is_disabled("Undo")
}

test "one file with no stamp keeps all of them out, and no incident is begun" {
  tab = open_form()
  drop(tab, [web, db, notes])
  expect tab.texts(css("dialog [role=alert]")) == ["Nothing was added. notes.txt: {no_stamps}"]
  tab.click("Cancel")
  expect tab.is_visible("Paste your first log") and tab.count(css(".list .link")) == 0
}

test "files that are added to a log are joined to it" {
  set_time_limit(120s)
  tab = open_log("app", ["2027-01-07 02:14:00 boot"])
  begin_editing_log(tab, "app")
  drop(tab, [web, db])
  tab.click("Save")
  expect tab.texts(css(".log .name")) == ["app"]
  expect tab.texts(css(".text")) == ["2027-01-07 02:14:00 boot", web.1, db.1]
}

test "each of several files becomes its own log, or none does, and a paste is never touched" {
  set_time_limit(120s)
  (files, names, refused): (List<(Str, Str)>, List<Text>, List<Text>) = each(
    ([db, web], ["db", "web"], []),
    ([web, ("web.log.1", db.1), ("queue .log", db.1)], ["web", "web.log.1", "queue"], []),
    ([notes, web], [], ["notes.txt"]),
    ([web, ("empty.log", ""), notes], [], ["empty.log", "notes.txt"]),
    ([web, ("app.log", db.1)], [], ["app.log"]),
    ([web, ("web", db.1)], [], ["web"]),
    ([web, (".log", db.1)], [], [".log"]),
  )
  pasted = each("", "10:00:00 half done")
  tab = open_log("app", ["2027-01-07 02:14:00 boot"])
  tab.click("Add a log")
  tab.type("Machine", "cache")
  if not pasted.is_empty() { tab.paste("Log lines", pasted) }
  drop(tab, files)

  expect tab.texts(css(".log .name"))[1..] == names
  for i, _ in names { expect tab.texts(css("#log-{i + 2} .text")) == [files[i].1] }
  message = tab.texts(css("dialog [role=alert]")).join("")
  for (name, _) in files {
    expect message.contains(" {name}: ") == refused.any(it => it == name)
  }

  stays_open = not refused.is_empty() or not pasted.is_empty()
  expect tab.count(css("dialog.log-dialog")) == if stays_open { 1 } else { 0 }
  if stays_open {
    expect tab.value("Log lines") == pasted and tab.value("Machine") == "cache"
  }
}

test "a paste in the first form can still be added, once files have begun the incident" {
  set_time_limit(120s)
  tab = open_form()
  tab.type("Machine", "cache")
  tab.paste("Log lines", "10:00:00 up")
  drop(tab, [web, db])
  expect tab.is_visible("These logs were added: web, db.")
  tab.click("Add log")
  expect tab.texts(css(".log .name")) == ["web", "db", "cache"]
}
