// Incidents that were edited by hand.
import test_tabs { BrowserTab, css, open_tab }
import ./steps { fill_log, line }

const edited =
  `{"created":"2027-03-01T09:00:00Z","logs":[[1,{"name":"web","lines":["10:00:00 a"]}],`
    + `[2,{"name":"web","lines":["10:00:00 b"]}],[3,{"name":"web (2)","lines":["10:00:00 c"]}]],`
    + `"marks":[[1,{"log":2,"line":0,"note":"It began here"}]],`
    + `"next_log":9223372036854775807,"next_mark":9223372036854775807}`

// An earlier version of the page opened such a file as it was, and kept it in the browser.
fn open_edited(was_kept: Bool) -> BrowserTab {
  tab = open_tab("/")
  if was_kept {
    tab.store_file("incidents/edited", edited.bytes)
    tab.reload()
    tab.click("Untitled incident")
  } else {
    tab.add_file("edited.json", "application/json", edited.bytes)
    tab.type(css("input[type=file]"), "edited.json")
  }

  tab
}

test "a repeated name gets the first free ending" with test_tabs {
  tab = open_edited(each(false, true))
  expect tab.texts(css(".log .name")) == ["web", "web (3)", "web (2)"]
  expect tab.texts(css("#line-2-1 .note")) == ["It began here"]
  tab.click("Export")
  tab.click("Copy Markdown")
  expect (try tab.copied()).contains("Compared with the clock of web:\n\n- **web (3)**: ")
}

test "a line can be highlighted and a log added, though the next ids were the largest"
    with test_tabs {
  tab = open_edited(each(false, true))
  tab.click(line(1, 1))
  tab.click("Add a log")
  fill_log(tab, "db", "10:00:00 d")
  tab.reload()
  expect tab.texts(css(".line .tag")) == ["E2", "E1"] and tab.count(css(".log")) == 4
  expect tab.texts(css("#line-2-1 .note")) == ["It began here"]
}
