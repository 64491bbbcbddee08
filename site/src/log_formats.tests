// Everyday kinds of log, followed from the paste to the timeline.
import test_tabs { BrowserTab, css }
import ./page_helpers {
  assume_close, copy_export, line, link, open_app_log, open_marked, open_saved, show_timeline,
}

with test_tabs

fn all_ordered(count: Int) -> Text {
  "{count} events, all in a known order. Times are by the clock of app, on 7 January."
}

test "a failed job is timed by its line's own field, and not by the job's" {
  tab = open_app_log([
    `{"level":30,"time":1799288045000,"msg":"job 8843 started"}`,
    `{"level":50,"time":1799288047123,"job":{"id":"8843","timestamp":1799287000000},"msg":"job failed"}`,
  ])
  expect tab.texts(css(".when")) == ["02:14:05.000", "02:14:07.123"]
  expect tab.texts(css(".step .quote .tag")) == ["E1", "E2"]
  expect tab.texts(css(".summary")) == [all_ordered(2)]
  link(tab, line(1, 1), line(1, 2))
  expect tab.count(css(".contradiction")) == 0 and tab.texts(css(".causes")) == ["caused by E1"]
}

test "the first outer field that holds a time wins, wherever it stands" {
  tab = open_app_log([
    `{"jobs":[{"time":1799287000000}],"msg":"odd \" and }","time":1799288047123}`,
    `{"time":1799288048500,"timestamp":"2026-12-01T00:00:00Z"}`,
    `{"time":31,"timestamp":"2027-01-07T02:14:09.250Z"}`,
  ])
  expect tab.texts(css(".when")) == ["02:14:07.123", "02:14:08.500", "02:14:09.250"]
  expect tab.texts(css(".summary")) == [all_ordered(3)]
}

test "a JSON line with no time field of its own gets the first time in it" {
  tab = open_app_log([
    `{"t":{"$date":"2027-01-07T02:14:07.123+00:00"},"msg":"Slow query","attr":{"filter":{"timestamp":"2026-12-01T00:00:00Z"}}}`,
    `{"meta":{"time":1799288048500},"msg":"done"}`,
  ])
  expect tab.texts(css(".when")) == ["02:14:07.123", "02:14:08.500"]
  expect tab.texts(css(".summary")) == [all_ordered(2)]
}

// An earlier version of the page wrote this file.
const saved_incident =
  `{"title":"","created":"2027-03-01T09:00:00.000252Z","logs":[[1,{"name":"app","lines":[`
    + `"{\"time\":1799288045000}",`
    + `"{\"time\":1799288047123,\"job\":{\"timestamp\":1799287000000}}"]}]],`
    + `"marks":[[1,{"log":1,"line":0,"note":""}],[2,{"log":1,"line":1,"note":"It failed"}]],`
    + `"links":[{"cause":1,"effect":2,"is_withdrawn":false}],`
    + `"reference":1,"next_log":2,"next_mark":3}`

test "a saved incident keeps its highlights, notes and links, and its lines are timed afresh" {
  tab = open_saved(saved_incident)
  tab.reload()
  expect tab.texts(css(".when")) == ["02:14:05.000", "02:14:07.123"]
  expect tab.texts(css("#line-1-2 .note")) == ["It failed"]
  expect tab.texts(css(".causes")) == ["caused by E1"]
}

test "a container's JSON lines keep their times, and are shown and quoted whole" {
  texts = [
    `web-1  | {"level":30,"time":1799288045000,"msg":"started"}`,
    `web-1  | {"level":50,"time":1799288047123,"msg":"token expired at 2027-01-06T23:00:00Z"}`,
  ]
  tab = open_app_log(texts)
  expect tab.texts(css(".when")) == ["02:14:05.000", "02:14:07.123"]
  expect tab.texts(css(".summary")) == [all_ordered(2)]
  expect tab.texts(css(".line .stamp")) == ["1799288045000", "1799288047123"]
  expect tab.texts(css(".line .text")).map(it => it.starts_with("web-1 ")) == [true, true]
  copied = copy_export(tab)
  for text in texts { expect copied.contains("```\n{text}\n```") }
}

test "a container's indented line has no stamp, and a time before the bar is one" {
  tab = open_app_log([
    "db-1  | 2027-01-07 02:14:07.123 UTC [77] LOG:  statement: SELECT *",
    "db-1  |     WHERE made > '2026-01-01 00:00:00'",
    "2027-01-07T02:14:09.000Z | retry at 2027-01-07 03:00:00",
  ])
  expect tab.count(css("#line-1-2 .stamp")) == 0
  expect tab.texts(css(".when")) == ["02:14:07.123", "02:14:07.123 to 02:14:09.000", "02:14:09.000"]
}

test "a log that pads its levels is accepted" {
  tab = open_app_log([
    " INFO 2027-01-07 02:14:07.123 pool is full",
    " WARN 2027-01-07 02:14:09.500 retrying",
  ])
  expect tab.texts(css(".when")) == ["02:14:07.123", "02:14:09.500"]
  expect tab.texts(css(".summary")) == [all_ordered(2)]
}

const gin_log: [Str] = [
  "2027/01/07 02:10:00 listening on :8080",
  `[GIN] 2027/01/07 - 02:14:07 | 500 | 30.0s | 10.0.0.1 | POST "/pay"`,
  `[GIN] 2027/01/07 - 02:20:00 | 200 | 12ms | 10.0.0.1 | POST "/pay"`,
]

test "requests with a dash between the date and the time are put in order" {
  tab = open_app_log(gin_log)
  expect tab.texts(css(".when")) == [
    "02:10:00.000 to 02:10:00.999",
    "02:14:07.000 to 02:14:07.999",
    "02:20:00.000 to 02:20:00.999",
  ]
  expect tab.texts(css(".summary")) == [all_ordered(3)]
}

test "a log has dates even if a dash follows each one" {
  tab = open_app_log(gin_log[1..])
  expect not tab.is_visible("No dates")
  expect tab.texts(css(".line .stamp")) == ["2027/01/07 - 02:14:07", "2027/01/07 - 02:20:00"]
  expect tab.texts(css(".summary")) == [all_ordered(2)]
}

// The line is at 02:14:05.123 in UTC, four seconds before the web server's.
fn expect_before_bad_gateway(text: Str) -> BrowserTab {
  tab = open_marked([("web", "2027-01-07T02:14:09.000Z 502 Bad Gateway"), ("db", text)])
  assume_close(tab, ["web", "db"], "1 s")
  show_timeline(tab)
  expect tab.texts(css(".step .quote .tag")) == ["E2", "E1"] and tab.count(css(".step")) == 2
  expect tab.texts(css(".when")) == ["02:14:04.123 to 02:14:06.123", "02:14:09.000"]
  link(tab, line(2, 1), line(1, 1))
  expect tab.count(css(".contradiction")) == 0 and tab.texts(css(".causes")) == ["caused by E2"]
  tab
}

test "a stamp with a comma keeps its zone" {
  set_time_limit(120s)
  stamp = "2027-01-07T03:14:05,{each("123456", "123456789")}+01:00"
  tab = expect_before_bad_gateway("{stamp} Out of memory")
  expect tab.texts(css("#line-2-1 .stamp")) == [stamp]
}

test "with no zone, a comma only comes before milliseconds" {
  tab = open_app_log(["2027-01-07 02:14:07,123 INFO x", "2027-01-07 02:14:07,123456,paid"])
  expect tab.texts(css(".when")) == ["02:14:07.123", "02:14:07.000 to 02:14:07.999"]
}

test "an escape in a JSON time field keeps its zone, and is shown and quoted as it was written" {
  set_time_limit(120s)
  text = `{"timestamp":"2027-01-07T03:14:05.123\u002B01:00","message":"oom"}`
  tab = expect_before_bad_gateway(text)
  expect tab.texts(css("#line-2-1 .text")) == [text]
  expect tab.texts(css("#line-2-1 .stamp")) == [`2027-01-07T03:14:05.123\u002B01:00`]
  expect copy_export(tab).contains("```\n{text}\n```")
}

test "a JSON time field with escaped slashes isn't passed over for the message's time" {
  tab = open_app_log([
    `{"time":"07\/Jan\/2027:02:14:07 +0000","message":"retry at 2027-01-07 05:00:00"}`,
  ])
  expect tab.texts(css(".when")) == ["02:14:07.000 to 02:14:07.999"]
  expect tab.texts(css(".line .stamp")) == [`07\/Jan\/2027:02:14:07 +0000`]
}
