import test_tabs { css, open_tab }
import ../page_helpers { line, link, open_round_trip, open_second, open_two_logs, remove_log }

with test_tabs

test "undo takes back a whole note, and then a link with the highlight that it made" {
  tab = open_two_logs()
  link(tab, line(1, 1), line(2, 1))
  tab.type("Note on E2", "It")
  tab.type("Note on E2", "It arrived")
  tab.click("Undo")
  expect tab.value("Note on E2") == ""
  tab.click("Undo")
  expect tab.texts(css(".line .tag")) == ["E1"] and tab.is_visible("Links (0)")
  tab.click("Redo")
  tab.click("Redo")
  expect tab.texts(css(".note")) == ["It arrived"] and tab.is_disabled("Redo")
}

test "undo brings back a log with its evidence, but doesn't reach into another incident" {
  tab = open_round_trip()
  remove_log(tab, "db")
  tab.press("ctrl+z")
  expect tab.texts(css(".offset strong")) == ["29.999 s to 31.501 s behind"]
  tab.click("All incidents")
  tab.click("Explore an example")
  expect tab.is_disabled("Undo") and tab.is_visible("Click a telling line to highlight it.")
}

test "a note and a link can be made from the keyboard" {
  tab = open_two_logs()
  tab.press_in("Lines of web", "down")
  for key in ["enter", "c", "escape", "l"] { tab.press(key) }
  tab.press_in("Lines of db", "down")
  for key in ["enter", "n"] { tab.press(key) }
  expect tab.is_focused("Note on E2")
  expect tab.texts(css(".causes")) == ["caused by E1"]
}

test "two tabs share an incident, and neither can undo the other's work" {
  first = open_two_logs()
  second = open_second()
  first.click(line(1, 1))
  first.click("Led to…")
  second.click(line(2, 3))
  expect first.is_disabled("Undo")
  first.click(line(2, 1))
  for tab in [first, second] {
    expect tab.texts(css(".line .tag")) == ["E1", "E3", "E2"] and tab.is_visible("Links (1)")
  }
}

test "a note that's erased on a later visit can be brought back" {
  tab = open_round_trip()
  tab.type("Note on E4", "The reply came late")
  tab.click(line(1, 1))
  tab.click(line(1, 3))
  tab.type("Note on E4", "")
  tab.click("Undo")
  expect tab.value("Note on E4") == "The reply came late"
}

test "undo and redo pass through each text that a field was left with" {
  set_time_limit(120s)
  tab = open_round_trip()
  field = each("Note on E4", "Incident title")
  elsewhere: List<Text> =
    each(["Filter the logs"], [line(1, 1), line(1, 3)], ["Led to…", "Cancel link"])
  versions = ["", "first", "second", ""]
  for text in versions[1..] {
    tab.type(field, text)
    for target in elsewhere { tab.click(target) }
  }

  for text in reverse versions[..3] {
    tab.click("Undo")
    expect tab.value(field) == text
  }

  for text in versions[1..] {
    tab.click("Redo")
    expect tab.value(field) == text
  }
}

test "a log that's removed by mistake can be brought back after work on another incident" {
  first = open_round_trip()
  second = open_tab("/")
  remove_log(first, "db")
  second.click("Explore an example")
  expect first.is_enabled("Undo")
  first.click("Undo")
  expect first.texts(css(".offset strong")) == ["29.999 s to 31.501 s behind"]
}

test "another tab ends this one's undo and redo exactly when it changes the same incident" {
  set_time_limit(120s)
  first = open_two_logs()
  first.type("Incident title", "Friday")
  second = open_tab("/")
  second.click("Explore an example")
  second.click("All incidents")
  for target in [line(1, 1), line(1, 2), "Undo"] { first.click(target) }

  (targets, has_changed_it): (List<Text>, Bool) = each(
    (["Explore an example"], false),
    (["Example: checkout down at 02:14", line(1, 1)], false),
    (["Delete Example: checkout down at 02:14", "Delete"], false),
    (["Friday"], false),
    (["Friday", line(2, 1)], true),
  )
  for target in targets { second.click(target) }
  for button in ["Undo", "Redo"] { expect first.is_disabled(button) == has_changed_it }
}
