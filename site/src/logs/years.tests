// Logs that write their year after the time, and logs with no years beside them.
import sim
import time
import ../assumptions { Closeness }
import ../exports { begun, exported }
import ../incident { Incident }
import ../machines
import ../read_back
import ../rules/range { millisecond }
import ./stamps

// The export of logs that have the same clock, with every line highlighted.
fn export_of(logs: [List<Text>]) -> Text {
  var outage = Incident(Moment.from_ms(begun))
  for i, texts in logs {
    log = outage.add_log("host {i}", texts)
    for line in 0..texts.size { _ = outage.highlight(log, line) }
  }

  same_clock = Closeness { logs: outage.logs.keys(), within_ms: 0 }
  if logs.size > 1 { outage.assume(:close(same_clock), "") }
  exported(outage)
}

fn times_in(markdown: Str) -> List<Text> {
  markdown.lines().filter_map(line => line.strip_prefix("- When: ").map(it => Text(it)))
}

test "a year after the time puts a line after the crash that caused it" {
  (text, when) = each(
    ("[Thu Jan 07 02:14:10.123456 2027] [proxy:error] no backend", "02:14:10.123 (+220 d)"),
    ("Thu Jan  7 02:14:10 UTC 2027", "02:14:10.000 (+220 d) to 02:14:10.999 (+220 d)"),
  )
  markdown = export_of([
    ["2026-06-01 09:00:00.000 UTC started", "2027-01-07 02:14:05.000 UTC crash"],
    [text],
  ])
  expect read_back.outline(markdown) == "E1 | E2 | E3"
  expect times_in(markdown) == ["09:00:00.000", "02:14:05.000 (+220 d)", when]
}

test "with no weekday, four digits after the time aren't a year" {
  markdown = export_of([["Jan  7 02:14:07 start", "Jan  7 02:14:10 2048 bytes read"]])
  expect times_in(markdown) == ["02:14:07.000 to 02:14:07.999", "02:14:10.000 to 02:14:10.999"]
}

test "a log with no years stays beside one that began over six months before" {
  markdown = export_of([
    ["[Mon Jun  1 09:00:00 2026] boot", "[Thu Jan  7 02:14:07 2027] Out of memory"],
    ["Jan  7 02:14:12 web nginx: 502"],
  ])
  expect read_back.outline(markdown) == "E1 | E2 | E3" and not markdown.contains("runs backward")
  expect times_in(markdown) == [
    "09:00:00.000 to 09:00:00.999",
    "02:14:07.000 (+220 d) to 02:14:07.999 (+220 d)",
    "02:14:12.000 (+220 d) to 02:14:12.999 (+220 d)",
  ]
}

test "a log with no years goes by the first whole date, unless some log writes its years last" {
  (dated, outline, when) = each(
    (
      "[Thu Jan  7 02:14:07 2027] oom",
      "E1 | E2 | E3",
      "02:14:12.000 (+365 d) to 02:14:12.999 (+365 d)",
    ),
    ("2027-01-07 02:14:07 oom", "E1 | E3 | E2", "02:14:12.000 to 02:14:12.999"),
  )
  markdown = export_of([["2026-01-07 02:14:07 x"], [dated], ["Jan  7 02:14:12 web 502"]])
  expect read_back.outline(markdown) == outline and times_in(markdown).has(when)
}

const day_ms = 86_400_000

// When each line of each log begins, in milliseconds.
fn starts(logs: [List<Text>]) -> List<List<Int>> {
  var outage = Incident(Moment.from_ms(begun))
  for i, texts in logs { outage.add_log("host {i}", texts) }
  machines.read_all(outage.logs, outage.created).map(machine => {
    machine.log.lines.filter_map(line => line.reading.low.map(it => it / millisecond))
  })
}

// As in "Thu", "Jan  7", "02:14:10" and "2027".
fn parts(ms: Int) -> (Text, Text, Text, Text) {
  (date, iso) = (time.date(Moment.from_ms(ms)), time.format_ms(Moment.from_ms(ms)))
  weekday = ["Thu", "Fri", "Sat", "Sun", "Mon", "Tue", "Wed"][ms / day_ms % 7]
  month_and_day = "{time.month_names[date.month - 1][..3]} {"{date.day}".pad_start(2)}"
  (weekday, month_and_day, iso[11..19], iso[..4])
}

// What may come between a time and its year, and how many minutes that takes off the time.
table Between | text: Str | minutes: Int {
  nothing     | ""        | 0
  fraction    | ".000000" | 0
  utc         | " UTC"    | 0
  gmt         | " GMT"    | 0
  unread      | " CET"    | 0
  summer      | " CEST"   | 0
  moscow      | " MSK"    | 0
  hours_only  | " -03"    | 0
  numeric     | " +0530"  | 330
}

test "a stamp with a weekday has the year that follows its time, whatever the other logs say" (
  days: u16,
  seconds: u16,
) {
  (ms, between) = (Int(days) * day_ms + Int(seconds) * 1000, each(Between.all))
  (weekday, date, clock, year) = parts(ms)
  (opening, closing) = sim.one_of([("", ""), ("[", "] up"), ("web-1  | ", ": up"), ("a b ", " up")])
  stamp = "{date} {clock}{between.text} {year}"
  text = "{opening}{weekday} {stamp}{closing}"
  expect starts([["2026-06-01 09:00:00 up"], [text]])[1] == [ms - between.minutes * 60_000]
  expect stamps.find(text).map(it => Text(text[it.start..it.end])) == stamp
}

test "any other number after the time leaves the year to be guessed" (number: u16) {
  digits = (Int(number) % 10_000).zero_pad(4)
  (opening, rest) = each(
    ("", " {digits} bytes"),
    ("", " CET {digits}"),
    ("Sunny ", " {digits}"),
    ("xThu ", " {digits}"),
    ("Thu ", " {digits}ms"),
    ("Thu ", " {digits}7"),
    ("Thu ", " {digits[1..]}"),
    ("Thu ", "] {digits}"),
    ("Thu ", " port {digits}"),
    ("Thu ", " INFO {digits}"),
  )
  expect starts([["{opening}Jan  8 09:00:00{rest}"]]) == [[begun]]
}

type Style = year_first | year_last | yearless

fn Style.write(self, ms: Int) -> Text {
  (weekday, date, clock, year) = parts(ms)
  match self {
    :year_first => "{time.format_ms(Moment.from_ms(ms))[..19]} up"
    :year_last => "[{weekday} {date} {clock} {year}] up"
    :yearless => "{date} {clock} host up"
  }
}

// The days between a log's lines, going back from the outage. A log with no years can't show a
// pause of half a year.
fn Style.pause(self, drawn: u16) -> Int {
  Int(drawn) % if self is :yearless { 150 } else { 800 }
}

test "logs that all reach one outage get their true years, if one writes its years last" (
  days_ago: u16,
  first: [u16?; 2],
  others: [(Style, [u16?; 2]); 3],
) {
  outage = begun - Int(days_ago) % 4000 * day_ms
  var logs = others.list()
  logs.insert(Sim.below(4), (:year_last, first))

  var texts = List<List<Text>>(), truth = List<List<Int>>()
  for i, (style, pauses) in logs {
    var times = [outage + i * 5000].list()
    for pause in pauses.filter_map(it => it) {
      times.insert(0, times[0] - style.pause(pause) * day_ms)
    }

    texts.push(times.map(ms => style.write(ms)))
    truth.push(times)
  }

  expect starts(texts) == truth
}

test "a log with no years that shares no day with the others is put within half a year of one" (
  days_ago: u16,
  apart: i8,
) {
  dated = begun - Int(days_ago) % 4000 * day_ms
  near = dated + Int(apart) * day_ms
  expect starts([[Style.year_last.write(dated)], [Style.yearless.write(near)]]) == [[dated], [near]]
}

test "a log with no years that passes 29 February is put in a year that has one" {
  read = starts([
    ["[Fri Mar  1 00:00:05 2024] up"],
    ["Feb 28 00:00:00 a", "Feb 29 00:00:00 b", "Mar  1 00:00:00 c"],
  ])
  expect read[1].map(it => read[0][0] - it) == [2 * day_ms + 5000, day_ms + 5000, 5000]
}

test "a log with no years stays beside the log that it shares a day with" {
  read = starts([
    ["[Mon Jun  1 09:00:00 2026] boot"],
    ["2027-01-08 09:00:00 crash"],
    ["Jan  8 09:00:05 web nginx: 502"],
  ])
  expect read[2] == [begun + 5000]
}

test "lines with no years go by a year that's written last below them" (days_ago: u16) {
  ms = begun - Int(days_ago) % 4000 * day_ms
  expect starts([[Style.yearless.write(ms), Style.year_last.write(ms + 5000)]]) == [[ms, ms + 5000]]
}

test "a year that's written last doesn't take a log with no dates from the day that it had" {
  dmesg: List<Text> = [Style.year_last.write(begun - 220 * day_ms), Style.year_last.write(begun)]
  expect starts([dmesg, ["09:00:05 up"]])[1] == [begun + 5000]
}
