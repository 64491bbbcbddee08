// The example in README.md, taken a step at a time.
import test_tabs { css }
import ./page_helpers { line, link, open_logs, timeline }

const web = """
  2027-01-07 02:14:00.000 sent query 88
  2027-01-07 02:14:01.000 health check failed
  2027-01-07 02:14:02.000 query 88 failed
  """

const db = """
  2027-01-07 02:13:30.000 got query 88
  2027-01-07 02:13:30.500 query 88 deadlocked
  """

test "the example in README.md gives the offset and the order that it shows" with test_tabs {
  set_time_limit(120s)
  tab = open_logs([("web", web), ("db", db)])
  link(tab, line(1, 1), line(2, 1))
  link(tab, line(2, 2), line(1, 3))
  tab.click(line(1, 2))
  expect tab.texts(css(".offset strong")) == ["29.999 s to 31.501 s behind"]
  expect timeline(tab) == "E1 | E2 E5 E3 | E4"
  expect tab.texts(css(".unordered"))[1] == "Can't be put in order with E2, E3"
  expect tab.texts(css(".when")) == [
    "02:14:00.000",
    "02:14:00.000 to 02:14:01.501",
    "02:14:01.000",
    "02:14:00.499 to 02:14:02.000",
    "02:14:02.000",
  ]
}
