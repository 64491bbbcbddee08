// Logs in which a message quotes a time, followed from the paste to the timeline.
import test_tabs { BrowserTab, css }
import ./page_helpers { add_log, line, link, open_app_log, open_log }

with test_tabs

const expired = "Error: expired at 2026-12-01T00:00:00Z"

fn expect_in_order(tab: BrowserTab, first: Str, then: Str, on_date: Str) {
  expect tab.texts(css(".step .quote .tag")) == ["E1", "E2"]
  expect tab.texts(css(".when")) == ["{first}.000 to {first}.999", "{then}.000 to {then}.999"]
  expect tab.texts(css(".summary"))
    == ["2 events, all in a known order. Times are by the clock of app{on_date}."]
}

test "a quoted date doesn't put a crash before the start" {
  texts = ["2027-01-07 02:14:06 boot", "[02:14:07] start", expired, "[02:14:08] crash"]
  tab = open_app_log(texts, only: [2, 4])
  expect_in_order(tab, "02:14:07", "02:14:08", ", on 7 January")
}

test "a quoted date doesn't take the stamps from a log that has no dates" {
  tab = open_app_log(["01/07/2027 02:14:07 start", expired, "01/07/2027 02:14:08 crash"], only: [
    1, 3,
  ])
  expect_in_order(tab, "02:14:07", "02:14:08", "")
  expect tab.is_visible("No dates")
}

test "a quoted zone isn't the next line's" {
  quote = "Error: expired at 2027-01-07T02:14:07+05:00"
  tab = open_app_log(["2027-01-07 02:14:07 UTC start", quote, "2027-01-07 02:14:09 crash"], only: [
    1, 3,
  ])
  expect_in_order(tab, "02:14:07", "02:14:09", ", on 7 January")
}

test "the year in a journal's heading isn't its lines'" {
  tab = open_log("db", [
    "-- Logs begin at Mon 2026-03-02 10:00:00 UTC, end at Thu 2027-01-07 09:00:00 UTC. --",
    "Jan 07 02:14:07 db x",
  ])
  add_log(tab, "web", "2027-01-07 02:14:08 x")
  link(tab, line(1, 2), line(2, 1))
  expect tab.texts(css(".offset strong")) == ["at most 2 s ahead, or any amount behind"]
}
