import test_tabs { css }
import ../page_helpers { line, open_two_logs }

with test_tabs

test "a line is highlighted once, and keeps its own note" {
  tab = open_two_logs()
  tab.double_click(line(1, 2))
  tab.type("Note on E1", "Cold cache")
  tab.click(line(2, 3))
  expect tab.value("Note on E2") == ""
  tab.type("Note on E2", "It died")
  tab.reload()
  expect tab.texts(css(".line .tag")) == ["E1", "E2"]
  expect tab.texts(css(".line .note")) == ["Cold cache", "It died"]

  tab.click(line(1, 2))
  expect tab.texts(css(".reading")) == ["10:00:01.000 by its own clock"]
  tab.click("Remove highlight")
  expect tab.texts(css(".line .tag")) == ["E2"]
  expect tab.is_visible("Click a telling line to highlight it.")
}

test "the keys reach a line with no stamp, which is timed by the one above" {
  tab = open_two_logs()
  tab.press_in("Lines of db", "end")
  tab.press("enter")
  expect tab.texts(css(".reading"))
    == ["09:59:35.000 or later by its own clock, going by the lines around it"]
}
