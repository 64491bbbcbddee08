import test_tabs { css }
import ../page_helpers { line, link, open_log, open_round_trip, open_two_logs }

with test_tabs

test "an effect moves below its cause, although its stamp is earlier" {
  tab = open_two_logs()
  expect tab.is_visible("The lines that you highlight will be put in order here.")
  tab.click(line(1, 1))
  tab.click(line(2, 1))
  expect tab.texts(css(".uncertain .quote .tag")) == ["E2", "E1"]
  expect tab.texts(css(".when")) == ["time unknown", "10:00:00.000"]

  link(tab, line(1, 1), line(2, 1))
  expect tab.texts(css(".step .quote .tag")) == ["E1", "E2"] and tab.count(css(".uncertain")) == 0
  expect tab.texts(css(".when")) == ["10:00:00.000", "10:00:00.000 or later"]
  expect tab.has_text(css(".summary"), "2 events, all in a known order.")
}

// The round trip took 2 s, and the database spent 0.5 s of it. That leaves 1.5 s of play.
test "an event during a round trip can't be ordered against the far end" {
  set_time_limit(120s)
  tab = open_round_trip()
  tab.click(line(1, 2))
  tab.click(line(2, 3))
  expect tab.texts(css(".summary")) == [
    "6 events. 2 of 15 pairs can't be put in order. Times are by the clock of web, on 7 January.",
  ]
  expect tab.texts(css(".step .quote .tag")) == ["E1", "E2", "E5", "E3", "E4", "E6"]
  expect tab.texts(css(".uncertain .quote .tag")) == ["E2", "E5", "E3"]
  expect tab.texts(css(".unordered"))
    == ["E5", "E2, E3", "E5"].map(it => "Can't be put in order with {it}")
  expect tab.texts(css(".causes")) == ["caused by E1", "caused by E3"]
  expect tab.texts(css(".when")) == [
    "10:00:00.000",
    "10:00:00.000 to 10:00:01.501",
    "10:00:01.000",
    "10:00:00.499 to 10:00:02.000",
    "10:00:02.000",
    "10:00:04.999 to 10:00:06.501",
  ]

  relative = tab.texts(css(".relative"))
  expect relative[0] == "4.999 s to 6.502 s before E6"
  expect relative[1] == "4.999 s to 5.001 s before E6"
}

test "lines that share a whole-second stamp aren't ordered, and keep their log's time zone" {
  tab = open_log("nginx", ["[08/Jan/2027:00:30:07 +0100] a\n[08/Jan/2027:00:30:07 +0100] b"])
  tab.click(line(1, 2))
  tab.click(line(1, 1))
  expect tab.texts(css(".when"))[0] == "00:30:07.000 to 00:30:07.999"
  expect tab.texts(css(".summary"))
    == ["2 events, in no known order. Times are by the clock of nginx, on 8 January."]
  expect tab.texts(css(".uncertain .source")) == ["nginx, line 1", "nginx, line 2"]
}
