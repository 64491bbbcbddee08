import test_tabs { BrowserTab, css, open_tab }
import ../page_helpers { add_log, line, link, open_log, open_round_trip, open_two_logs, remove_log }

with test_tabs

test "following the page's advice narrows an offset from each side in turn" {
  set_time_limit(120s)
  tab = open_two_logs()
  expect tab.texts(css(".offset strong")) == ["any amount behind or ahead"]
  expect tab.has_text(css(".offset"), "link a cause on web to an effect on db")
  link(tab, line(1, 1), line(2, 1))
  expect tab.texts(css(".offset strong")) == ["at least 29.999 s behind"]
  expect tab.has_text(css(".offset .advice"), "link a cause on db to an effect on web")
  link(tab, line(2, 2), line(1, 3))
  expect tab.texts(css(".offset strong")) == ["29.999 s to 31.501 s behind"]
  expect tab.count(css(".offset .advice")) == 0
}

test "another machine can be the reference, until its log is removed" {
  set_time_limit(120s)
  tab = open_round_trip()
  tab.type(css(".picker select"), "db")
  expect tab.texts(css(".offset .machine")) == ["web"]
  expect tab.texts(css(".offset strong")) == ["29.999 s to 31.501 s ahead"]
  expect tab.texts(css(".when"))[..2] == ["09:59:28.499 to 09:59:30.000", "09:59:30.000"]

  remove_log(tab, "db")
  expect tab.texts(css(".when")) == ["10:00:00.000", "10:00:02.000"]
}

fn centers(tab: BrowserTab, selector: Str) -> List<F64> {
  tab.bounding_boxes(css(selector)).map(box => box.x + box.width / 2.0)
}

fn tried(tab: BrowserTab) -> List<Text> {
  tab.texts(css(".tried")).map(it => it.replace("The dots are drawn as if ", ""))
}

test "a slider says in a sentence what it's trying, even if that's no offset at all" {
  tab = open_two_logs()
  tab.click(line(2, 1))
  expect tab.texts(css(".tried")) == ["The dots are drawn as if db and web had the same clock."]
  tab.type("Try an offset for db", "0")
  expect tab.texts(css(".tried")) == ["The dots are drawn as if db were 1 min ahead of web."]
}

fn is_near(a: F64, b: F64) -> Bool { (a - b).abs() < 1.5 }

test "the chart draws bars between the events that limit them, and arrows between dots" {
  tab = open_round_trip()
  tab.click(line(1, 2))
  expect tab.texts(css(".chart .words"))
    == ["send request 7", "got request 7", "cache miss", "send reply 7", "got reply 7"]
  expect tab.texts(css(".band .tag")) == ["E2", "E5", "E3"]

  (dots, bars) = (centers(tab, ".dot"), tab.bounding_boxes(css(".bar")))
  expect is_near(bars[1].x, dots[0]) and is_near(bars[3].x + bars[3].width, dots[4])
  expect bars[3].x < dots[2] < bars[1].x + bars[1].width

  expect tab.texts(css(".axis span"))[0] == "10:00:00.000"
  expect is_near(centers(tab, ".axis span")[0], dots[0])

  arrows = centers(tab, ".across")
  expect is_near(arrows[0], (dots[0] + dots[1]) / 2.0)
    and is_near(arrows[1], (dots[3] + dots[4]) / 2.0)
  expect tab.count(css(`.down[y1="12"][y2="36"], .down[y1="84"][y2="108"]`)) == 2
}

test "a slider swaps unordered events, but never a cause and its effect" {
  set_time_limit(120s)
  tab = open_round_trip()
  tab.click(line(1, 2))
  expect tried(tab) == ["db were 30.750 s behind web."]

  tab.type("Try an offset for db", "100")
  expect tried(tab) == ["db were 31.500 s behind web."]
  late = centers(tab, ".dot")
  expect late[2] < late[1] < late[3] <= late[4]

  tab.type("Try an offset for db", "0")
  early = centers(tab, ".dot")
  expect early[0] <= early[1] < early[3] < early[2]

  // The guess was about the old reference, and means nothing for the new one.
  tab.type(css(".picker select"), "db")
  expect tried(tab) == ["web were 30.750 s ahead of db."]
}

test "one slider pushes another as far as the links between them demand" {
  tab = open_tab("/")
  tab.click("Explore an example")
  tab.type("Try an offset for queue", "100")
  expect tried(tab)[0] == "queue were 39.659 s ahead of web."

  // The job now starts a microsecond after 02.118 by web's clock, and at 45.204 by its own.
  tab.type("Try an offset for database", "0")
  expect tried(tab) == ["queue were 43.085 s ahead of web.", "database were 20.710 s behind web."]
  expect tab.value("Try an offset for queue") == "0"
}

test "a slider still works if a stamp is thousands of years off" {
  set_time_limit(120s)
  tab = open_log("web", ["2027-01-07 10:00:00 ask\nlease runs until 9999-12-31 23:59:59"])
  add_log(tab, "db", "2027-01-07 10:00:00 answer")
  link(tab, line(1, 1), line(2, 1))
  link(tab, line(2, 1), line(1, 2))
  expect tab.value("Try an offset for db") == "50"
  tab.type("Try an offset for db", "100")
  expect tried(tab) == ["db were 2912071 d 13 h 59 min 59.999 s behind web."]
}
