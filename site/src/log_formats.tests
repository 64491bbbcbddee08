// Everyday kinds of log, followed from the paste to the timeline.
import test_tabs { BrowserTab, css, open_tab }
import ./steps { fill_log, line, link }

with test_tabs

fn open_highlighted(texts: [Str]) -> BrowserTab {
  tab = open_tab("/")
  tab.click("Paste your first log")
  fill_log(tab, "app", texts.join("\n"))
  for number in 1..=texts.size { tab.click(line(1, number)) }
  tab
}

fn all_ordered(count: Int) -> Text {
  "{count} events, all in a known order. Times are by the clock of app, on 7 January."
}

test "a failed job is timed by its line's own field, and not by the job's" {
  tab = open_highlighted([
    `{"level":30,"time":1799288045000,"msg":"job 8843 started"}`,
    `{"level":50,"time":1799288047123,"job":{"id":"8843","timestamp":1799287000000},"msg":"job failed"}`,
  ])
  expect tab.texts(css(".when")) == ["02:14:05.000", "02:14:07.123"]
  expect tab.texts(css(".step .quote .tag")) == ["E1", "E2"]
  expect tab.texts(css(".summary")) == [all_ordered(2)]
  link(tab, line(1, 1), line(1, 2))
  expect tab.count(css(".contradiction")) == 0 and tab.texts(css(".causes")) == ["caused by E1"]
}

test "the first outer field that holds a time wins, wherever it stands" {
  tab = open_highlighted([
    `{"jobs":[{"time":1799287000000}],"msg":"odd \" and }","time":1799288047123}`,
    `{"time":1799288048500,"timestamp":"2026-12-01T00:00:00Z"}`,
    `{"time":31,"timestamp":"2027-01-07T02:14:09.250Z"}`,
  ])
  expect tab.texts(css(".when")) == ["02:14:07.123", "02:14:08.500", "02:14:09.250"]
  expect tab.texts(css(".summary")) == [all_ordered(3)]
}

test "a JSON line with no time field of its own gets the first time in it" {
  tab = open_highlighted([
    `{"t":{"$date":"2027-01-07T02:14:07.123+00:00"},"msg":"Slow query","attr":{"filter":{"timestamp":"2026-12-01T00:00:00Z"}}}`,
    `{"meta":{"time":1799288048500},"msg":"done"}`,
  ])
  expect tab.texts(css(".when")) == ["02:14:07.123", "02:14:08.500"]
  expect tab.texts(css(".summary")) == [all_ordered(2)]
}

// An earlier version of the page wrote this file.
const saved_incident =
  `{"title":"","created":"2027-03-01T09:00:00.000252Z","logs":[[1,{"name":"app","lines":[`
    + `"{\"time\":1799288045000}",`
    + `"{\"time\":1799288047123,\"job\":{\"timestamp\":1799287000000}}"]}]],`
    + `"marks":[[1,{"log":1,"line":0,"note":""}],[2,{"log":1,"line":1,"note":"It failed"}]],`
    + `"links":[{"cause":1,"effect":2,"is_withdrawn":false}],`
    + `"reference":1,"next_log":2,"next_mark":3}`

test "a saved incident keeps its highlights, notes and links, and its lines are timed afresh" {
  tab = open_tab("/")
  tab.add_file("saved.json", "application/json", saved_incident.bytes)
  tab.type(css("input[type=file]"), "saved.json")
  tab.reload()
  expect tab.texts(css(".when")) == ["02:14:05.000", "02:14:07.123"]
  expect tab.texts(css("#line-1-2 .note")) == ["It failed"]
  expect tab.texts(css(".causes")) == ["caused by E1"]
}
