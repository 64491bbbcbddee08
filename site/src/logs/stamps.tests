import ../rules/range { second }

// The text of the stamp, and then its date, its seconds since midnight in UTC, and its tick.
fn reading(line: Str) -> Text {
  stamp = find(line) else return "none"
  date = match stamp.dating {
    :full(known) => "{known}"
    :yearless(month, number) => "{month}/{number}"
    :undated => "undated"
  }

  utc = stamp.since_midnight - (stamp.zone else 0)
  "{line[stamp.start..stamp.end]} = {date} {utc / second}.{(utc % second).zero_pad(6)} {stamp.tick}"
}

test reading {
  "2027-01-07\t01:00:07\tGET"            => "2027-01-07\t01:00:07 = 2027-01-07 3607.000000 1000000"
  "2027-01-07T01:00:07.25Z up"           => "2027-01-07T01:00:07.25Z = 2027-01-07 3607.250000 10000"
  "2027-01-07T06:30:07+05:30 up"         => "2027-01-07T06:30:07+05:30 = 2027-01-07 3607.000000 1000000"
  "2027-01-07 02:00:07+01 LOG"           => "2027-01-07 02:00:07+01 = 2027-01-07 3607.000000 1000000"
  "2027-01-07 01:00:07,123 INFO"         => "2027-01-07 01:00:07,123 = 2027-01-07 3607.123000 1000"
  "2027-01-07 01:00:07,200,GET"          => "2027-01-07 01:00:07 = 2027-01-07 3607.000000 1000000"
  "2027/01/07 01:00:07 -12 left"         => "2027/01/07 01:00:07 = 2027-01-07 3607.000000 1000000"
  "2027-01-07 01:00:07 UTC-10.0.0.1-LOG" => "2027-01-07 01:00:07 UTC = 2027-01-07 3607.000000 1000000"
  "::1 - [07/Jan/2027:00:00:07 -0100]"   => "07/Jan/2027:00:00:07 -0100 = 2027-01-07 3607.000000 1000000"
  "1:M 07 Jan 2027 01:00:07.123 * ok"    => "07 Jan 2027 01:00:07.123 = 2027-01-07 3607.123000 1000"
  "Jan  7 01:00:07 db kernel:"           => "Jan  7 01:00:07 = 1/7 3607.000000 1000000"
  "Dec 07, 2027 12:00:07 AM x"           => "Dec 07, 2027 12:00:07 AM = 2027-12-07 7.000000 1000000"
  "E0107 01:00:07.123456 1 pod.go"       => "E0107 01:00:07.123456 = 1/7 3607.123456 1"
  "é [1:00:07 PM] go"                    => "1:00:07 PM = undated 46807.000000 1000000"
  "01:00:07.123456789: go"               => "01:00:07.123456789 = undated 3607.123456 1"
  "1799283607.5 GET"                     => "1799283607.5 = 2027-01-07 3607.500000 100000"
  "level=info ts=1799283607"             => "1799283607 = 2027-01-07 3607.000000 1000000"
  `{"msg":"due 09:00:00","time":1799283607123}` => "1799283607123 = 2027-01-07 3607.123000 1000"
  "order 1799283607 failed"              => "none"
  "link 00:11:22:33:44:55 is up"         => "none"
  "\tWHERE made > '2026-01-01 00:00:00'" => "none"
  "\tсрок 2026-01-01 00:00:00"           => "none"
  "24:00:00 or 10:61:00"                 => "none"
  ""                                     => "none"
}

fn stamp_text(line: Str) -> Text? { find(line).map(stamp => Text(line[stamp.start..stamp.end])) }

test stamp_text {
  `{"é":{"ts":1799280000},"ts":1799283607,"msg":"cut sho` => "1799283607"
  `{"job":{"ts":1799280000},"time":"01:00:07`             => "01:00:07"
  `{"a\"time":1799280000,"timer":1799280000,"ts":1799283607}` => "1799283607"
  `{"time":"yesterday","ts":1799283607}`                  => "1799283607"
  `{"msg":"up at 01:00:07"} {"ts":1799280000}`            => "01:00:07"
  `{"time":null,"id":1799280000}`                         => none
  `{"msg":"a | 09:00:00","ts":1799283607}`                => "1799283607"
  `{"job":{"ts":1799283607},"msg":"a | 09:00:00"}`        => "1799283607"
  "host | web-1 | 1799283607 up"                          => "1799283607"
  "[01:00:07] | 09:00:00"                                 => "01:00:07"
  "two words | 1799280000"                                => none
  " web-1 | 1799280000"                                   => none
  "web-1| 1799280000"                                     => none
  "web-1\t| 1799280000"                                   => none
  "web-1 |1799280000"                                     => none
  " | 1799280000"                                         => none
  `sent {"ts":1799280000}`                                => none
}

test "a stamp that's cut short and followed by anything is never a panic" (cut: u8, tail: Text) {
  whole = each(
    "2027-01-07T06:30:07.123+05:30",
    "Jan  7 01:00:07,123",
    `{"ts":1799283607.12`,
    `é  | {"a":["\""],"ts" : "`,
    `{"\ud83d\udd51\/1:00:07\u002B01`,
  )
  line = "{whole.first_bytes(Int(cut) % 32)}{tail}"
  if find(line) is some(stamp) { expect not line[stamp.start..stamp.end].is_empty() }
}

test "a number that's part of a longer word is no time, and no zone" {
  (line, stamp) = each(
    ("[4815162342f00dfe] 2027-01-07 02:14:07 charged", "2027-01-07 02:14:07"),
    ("1234567890ab | 2027-01-07 02:14:07 up", "2027-01-07 02:14:07"),
    ("level=info packets=1234567890 ts=1799288047", "1799288047"),
    ("uptime=1234567890 ts=1799288047", "1799288047"),
    ("2027-01-07 02:14:07 +1000ms slow", "2027-01-07 02:14:07"),
  )
  expect stamp_text(line) == stamp
}
