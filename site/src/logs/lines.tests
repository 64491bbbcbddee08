import ../rules/range { hour, second }
import ./pastes
import ./years

fn readings(text: Str) -> List<Range> {
  scan(pastes.split(text)).read_times(0).lines.map(line => line.reading)
}

fn seconds_apart(text: Str) -> Int? {
  found = readings(text)
  ((try found.last()?.low) - (try found[0].low)) / second
}

test "a second file's byte order mark doesn't let a JSON line's payload give its time" {
  file = "\u{feff}" + `{"job":{"at":"2026-01-01T00:00:00Z"},"time":1799288047123}`
  expect seconds_apart("{file}\n{file}") == 0
}

test "a stamp covers the whole of its last digit" {
  expect readings("00:00:07 a\n00:00:07.250 b\n00:00:07.250001 c") == [
    Range { low: 7_000_000, high: 7_999_999 },
    Range { low: 7_250_000, high: 7_250_999 },
    Range { low: 7_250_001, high: 7_250_002 },
  ]
}

test seconds_apart {
  "Opened 2027-01-07 02:00:00\n[02:00:05] a"                    => 5
  "Opened 2027-01-07 02:00:00\n【02:00:05】 a"                  => 5
  "23:59:58 a\n00:00:01 b"                                      => 3
  "00:00:01 a\n23:59:59 written late"                           => -2
  "Dec 31 23:59:58 a\nJan  1 00:00:01 b"                        => 3
  "2026-10-25T02:59:59+02:00 a\n2026-10-25T02:00:01+01:00 b"    => 2
  "Oct 25 2026 02:59:59 GMT+0200 a\nOct 25 2026 02:00:01 GMT+0100 b" => 2
  "2026-10-25 02:59:59 UTC+02:00 a\n2026-10-25 02:00:01 UTC+01:00 b" => 2
  "2027/01/07 03:00:00 no zone\n[07/Jan/2027:03:00:04 +0100] b" => 4
}

test "a line with no stamp is somewhere between its neighbors" {
  found = readings("top\n00:00:07 a\n  at main\n00:00:09 b\n  at main\n00:00:02 another file\nend")
  expect found[0] == Range { low: none, high: 7_999_999 }
  expect found[2] == Range { low: 7 * second, high: 9_999_999 }
  expect found[4] == Range { low: 9 * second, high: none }
  expect found[6] == Range { low: 2 * second, high: none }
}

test "a duration or a day that doesn't exist isn't taken for a stamp" {
  log = scan(["Jan 7 02:00:00 a", "took 00:00:30", "Feb 31 02:00:00 b"]).read_times(0)
  expect log.lines.map(line => line.stamp is none) == [false, true, true]
}

test "a log with no dates borrows the nearest day" {
  dated: List<Text> = ["10:00:00 no", "1970-01-03 23:00:00 yes"]
  near = years.starting_times([scan(dated)], Moment.epoch())[0]
  expect scan(["01:00:00 a"]).read_times(near).lines[0].reading.low == 3 * day + hour
}

test "one o'clock comes after noon, however PM is written" {
  pm = each("\u{202f}PM", " pm", "PM", " p.m.")
  expect seconds_apart("Jan 07, 2027 12:59:59{pm} a\nJan 07, 2027 1:00:01{pm} b") == 2
}

expect seconds_apart("2027-01-07 13:59:58 a\n2027-01-07 14:00:00 AM radio is down") == 2

test "a Unix time names no zone for the lines below it" {
  expect seconds_apart("2027-01-07T03:14:07+01:00 a\n1799288048 b\n2027/01/07 03:14:09 c") == 2
}

test "a missing date is the nearest one, even if the zone has changed" {
  expect seconds_apart("2027-01-07T02:00:00Z a\n15:00:01+13:00 b") == 1
}

test "a time that isn't taken for a stamp gives its log no zone and no dates" {
  expect scan(["window 01:00:00-02:00:00", "2027-01-07T02:14:07Z a"]).read_times(0).zone == 0
  expect seconds_apart("INFO 02:14:07 a\nE1234 02:14:08 b\nINFO 02:14:09 c") == 2
}

test "a heading still lends its date, and a labeled time its zone" {
  heading = scan(["Opened 2027-01-05 02:00:00", "[02:14:07] a"]).read_times(0).lines[1]
  expect heading.reading.low == readings("2027-01-05 02:14:07")[0].low

  labeled = "level=info ts=2027-01-07T02:14:07+01:00 msg=a"
  expect seconds_apart("{labeled}\n2027/01/07 02:14:09 b") == 2
  expect scan([labeled, "took 00:00:30"]).read_times(0).lines[1].stamp is none
}
