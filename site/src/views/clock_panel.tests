import test_tabs { css }
import ../steps { line, link, open_round_trip, open_two_logs }

with test_tabs

test "following the page's advice narrows an offset from each side in turn" {
  tab = open_two_logs()
  expect tab.texts(css(".offset strong")) == ["any amount behind or ahead"]
  expect tab.has_text(css(".offset"), "link a cause on web to an effect on db")
  link(tab, line(1, 1), line(2, 1))
  expect tab.texts(css(".offset strong")) == ["at least 29.999 s behind"]
  expect tab.has_text(css(".offset .advice"), "link a cause on db to an effect on web")
  link(tab, line(2, 2), line(1, 3))
  expect tab.texts(css(".offset strong")) == ["29.999 s to 31.501 s behind"]
  expect tab.count(css(".offset .advice")) == 0
}

test "another machine can be the reference, until its log is removed" {
  tab = open_round_trip()
  tab.type(css(".picker select"), "db")
  expect tab.texts(css(".offset .machine")) == ["web"]
  expect tab.texts(css(".offset strong")) == ["29.999 s to 31.501 s ahead"]
  expect tab.texts(css(".when"))[..2] == ["09:59:28.499 to 09:59:30.000", "09:59:30.000"]

  tab.click("Options for db")
  tab.click("Remove this log")
  expect tab.texts(css(".when")) == ["10:00:00.000", "10:00:02.000"]
}
