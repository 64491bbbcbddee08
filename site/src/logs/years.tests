// Logs that write their year after the time, and logs with no years beside them.
import ../assumptions { Closeness }
import ../exports { exported }
import ../incident { Incident }
import ../read_back

// 09:00 on 8 January 2027, in milliseconds.
const begun = 1_799_398_800_000

// The export of logs that have the same clock, with every line highlighted.
fn export_of(logs: [List<Text>]) -> Text {
  var outage = Incident(Moment.from_ms(begun))
  for i, texts in logs {
    log = outage.add_log("host {i}", texts)
    for line in 0..texts.size { _ = outage.highlight(log, line) }
  }

  same_clock = Closeness { logs: outage.logs.keys(), within_ms: 0 }
  if logs.size > 1 { outage.assume(:close(same_clock), "") }
  exported(outage)
}

fn times_in(markdown: Str) -> List<Text> {
  markdown.lines().filter_map(line => line.strip_prefix("- When: ").map(it => Text(it)))
}

test "a year after the time puts a line after the crash that caused it" {
  (text, when) = each(
    ("[Thu Jan 07 02:14:10.123456 2027] [proxy:error] no backend", "02:14:10.123 (+220 d)"),
    ("Thu Jan  7 02:14:10 UTC 2027", "02:14:10.000 (+220 d) to 02:14:10.999 (+220 d)"),
  )
  markdown = export_of([
    ["2026-06-01 09:00:00.000 UTC started", "2027-01-07 02:14:05.000 UTC crash"],
    [text],
  ])
  expect read_back.outline(markdown) == "E1 | E2 | E3"
  expect times_in(markdown) == ["09:00:00.000", "02:14:05.000 (+220 d)", when]
}

test "with no weekday, four digits after the time aren't a year" {
  markdown = export_of([["Jan  7 02:14:07 start", "Jan  7 02:14:10 2048 bytes read"]])
  expect times_in(markdown) == ["02:14:07.000 to 02:14:07.999", "02:14:10.000 to 02:14:10.999"]
}

test "a log with no years stays beside one that began over six months before" {
  markdown = export_of([
    ["[Mon Jun  1 09:00:00 2026] boot", "[Thu Jan  7 02:14:07 2027] Out of memory"],
    ["Jan  7 02:14:12 web nginx: 502"],
  ])
  expect read_back.outline(markdown) == "E1 | E2 | E3" and not markdown.contains("runs backward")
  expect times_in(markdown) == [
    "09:00:00.000 to 09:00:00.999",
    "02:14:07.000 (+220 d) to 02:14:07.999 (+220 d)",
    "02:14:12.000 (+220 d) to 02:14:12.999 (+220 d)",
  ]
}
