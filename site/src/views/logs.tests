import test_tabs { css, open_tab }
import ../page_helpers {
  add_log, begin_editing_log, line, open_log, open_two_logs, remove_log, web_log,
}

with test_tabs

test "pasted logs show with their stamps picked out, and outlast a reload" {
  tab = open_two_logs()
  tab.reload()
  expect tab.texts(css(".log .name")) == ["web", "db"]
  expect tab.texts(css("#log-1 .text")).join("\n") == web_log
  expect tab.texts(css("#line-2-3 .stamp")) == ["2027-01-07 09:59:35.000"]
}

test "one filter narrows every log, and keeps the lines' numbers" {
  tab = open_two_logs()
  tab.type("Filter the logs", "7 REPLY")
  expect tab.texts(css(".gutter")) == ["3", "2"]
  tab.type("Filter the logs", "panic")
  expect tab.texts(css(".log header small")) == ["0 of 4 lines", "1 of 4 lines"]
  expect tab.is_visible("No lines match.")
}

test "a log is refused with a reason, and what was pasted stays" {
  set_time_limit(120s)
  (name, text, reason) = each(
    (" ", "10:00:00 up", "Give the machine a name."),
    ("db ", "10:00:00 up", "already a machine called db"),
    ("db\u{a0}", "10:00:00 up", "already a machine called db"),
    ("\u{a0}", "10:00:00 up", "Give the machine a name."),
    ("queue", "hello", "No timestamps were found."),
  )
  tab = open_two_logs()
  add_log(tab, name, text)
  expect tab.has_text(css("dialog .alert"), reason) and tab.value("Log lines") == text
  tab.click("Cancel")
  expect tab.count(css(".log")) == 2
}

test "a dropped file gives its name and its lines" {
  tab = open_tab("/")
  tab.click("Paste your first log")
  tab.add_file("queue.log", "text/plain", "10:00:00 up\n".bytes)
  tab.drop_files("Log lines", ["queue.log"])
  tab.click("Add log")
  expect tab.texts(css(".log .name")) == ["queue"] and tab.texts(css(".text")) == ["10:00:00 up"]
  expect tab.is_visible("No dates")
}

test "a log can be renamed, extended, folded and removed" {
  set_time_limit(120s)
  tab = open_two_logs()
  begin_editing_log(tab, "web")
  tab.type("Machine", "edge")
  tab.type("Lines to add at the end", "2027-01-07 10:01:00.000 restart")
  tab.click("Save")
  expect tab.count(css("#log-1 .line")) == 5
  tab.click(css(".log .name", text: "edge"))
  expect tab.count(css("#log-1 .line")) == 0
  remove_log(tab, "edge")
  expect tab.texts(css(".log .name")) == ["db"]
}

test "clearing the filter shows a found line among its neighbors in a long log" {
  set_time_limit(120s)
  tab = open_log("web", [List.filled_by(5000, i => "10:00:00 request {i + 1}.").join("\n")])
  tab.type("Filter the logs", "4321.")
  tab.click(line(1, 4321))
  tab.type("Filter the logs", "")
  expect tab.bounding_box(line(1, 4320)).overlaps(tab.bounding_box(css("#log-1")))
}

test "picking evidence in the timeline uncovers its line" {
  tab = open_two_logs()
  tab.click(line(2, 3))
  tab.click(css(".log .name", text: "db"))
  tab.type("Filter the logs", "reply")
  tab.click(css(".entry .quote"))
  expect tab.is_visible(line(2, 3)) and tab.value("Filter the logs") == ""
}
