import test_tabs { BrowserTab, css }
import ../page_helpers { line, link, open_round_trip, open_saved, open_two_logs, remove_log }

with test_tabs

fn link_ends(tab: BrowserTab) -> Text {
  tab.click(css("[role=tab]:nth-child(2)"))
  tab.texts(css(".link-card .tag")).join(" ")
}

test "a link can be made from either end, and only once" {
  set_time_limit(120s)
  tab = open_two_logs()
  link(tab, line(1, 1), line(2, 1))
  link(tab, line(1, 1), line(2, 1))
  tab.click(line(1, 3))
  tab.click("Caused by…")
  tab.click(line(2, 2))
  expect link_ends(tab) == "E1 E2 E4 E3"
}

test "a link that's abandoned is never completed" {
  set_time_limit(120s)
  tab = open_two_logs()
  link(tab, line(1, 1), line(1, 1))
  tab.click("Cancel link")
  tab.click(line(2, 1))
  tab.click("Led to…")
  remove_log(tab, "db")
  tab.click(line(1, 2))
  expect link_ends(tab) == "" and tab.texts(css(".line .tag")) == ["E1", "E3"]
}

test "a link can be withdrawn, restored and deleted" {
  set_time_limit(120s)
  tab = open_round_trip()
  expect link_ends(tab) == "E1 E2 E3 E4"
  tab.click("Withdraw E3 → E4")
  expect tab.texts(css(".withdrawn .tag")) == ["E3", "E4"]
  tab.click("Restore E3 → E4")
  expect tab.count(css(".withdrawn")) == 0
  tab.click("Delete E1 → E2")
  expect link_ends(tab) == "E3 E4"
}

test "links that can't all hold are shown together, and there's no timeline until one goes" {
  set_time_limit(120s)
  tab = open_round_trip()
  link(tab, line(2, 3), line(1, 2))
  expect tab.texts(css(".contradiction .tag")) == ["E1", "E2", "E5", "E6"]
  expect tab.texts(css(".meaning")) == [
    "Against web, this puts db's clock at least 29.999 s behind.",
    "Against web, this puts db's clock at most 26.001 s behind, or any amount ahead.",
  ]
  expect tab.count(css(".step")) == 0

  tab.click("Withdraw E1 → E2")
  expect tab.count(css(".contradiction")) == 0 and tab.count(css(".entry")) == 6
}

test "a circle of causes is a contradiction, and so is a link against one clock" {
  tab = open_two_logs()
  link(tab, line(1, 1), line(2, 1))
  link(tab, line(2, 1), line(1, 1))
  link(tab, line(1, 4), line(1, 1))
  expect tab.texts(css(".contradiction h2")) == ["Contradiction 1 of 2", "Contradiction 2 of 2"]
  expect tab.texts(css(".contradiction .tag")) == ["E1", "E2", "E2", "E1", "E3", "E1"]
  expect tab.texts(css(".meaning"))[2] == "The clock of web puts these the other way round."
}

const link_twice = `{"created":"2027-03-01T09:00:00Z","logs":[[1,{"name":"app","lines":["10:00:00 a","10:00:00 b"]}]],`
  + `"marks":[[1,{"log":1,"line":0}],[2,{"log":1,"line":1}]],`
  + `"links":[{"cause":1,"effect":2},{"cause":1,"effect":2}],"next_log":2,"next_mark":3}`

test "a link that a file holds twice is shown once, and withdrawn at one click" {
  tab = open_saved(link_twice)
  expect tab.texts(css(".causes")) == ["caused by E1"]
  expect link_ends(tab) == "E1 E2"
  tab.click("Withdraw E1 → E2")
  tab.click("Timeline")
  expect tab.count(css(".causes")) == 0 and tab.count(css(".uncertain .entry")) == 2
}

const line_marked_twice = `{"created":"2027-03-01T09:00:00Z","logs":[[1,{"name":"app","lines":["10:00:00 a","10:00:05 b"]}],`
  + `[2,{"name":"db","lines":["10:00:00 c"]}]],"marks":[[1,{"log":1,"line":0,"note":"one"}],`
  + `[2,{"log":1,"line":0,"note":"two"}],[3,{"log":1,"line":1}]],"next_log":3,"next_mark":4}`

test "a link goes to the highlight that was picked, though a file put another on its line" {
  tab = open_saved(line_marked_twice)
  tab.click(line(1, 2))
  tab.click("Caused by…")
  tab.click(css(".entry .quote", showing: "two"))
  expect tab.texts(css(".causes")) == ["caused by E2"]
}

test "wherever a highlight is shown, picking it selects that one, and its line shows it" {
  tab = open_saved(line_marked_twice)
  for place in [".chart-row", ".entry .quote"] {
    for id in [2, 1, 3, 2] {
      tab.click(css("{place} .tag", text: "E{id}"))
      expect tab.texts(css(".inspector .tag")) == ["E{id}"]
      expect tab.texts(css(".line[aria-selected=true] .tag")).has("E{id}")
    }
  }

  tab.click("Deselect")
  expect tab.texts(css("#log-1 .tag")) == ["E1", "E2", "E3"]
  expect tab.texts(css("#log-1 .note")) == ["one", "two"]
}
