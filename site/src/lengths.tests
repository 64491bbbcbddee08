test read {
  "1 s"                         => 1000
  " 1.999s "                    => 1999
  "250\u{a0}MS"                 => 250
  ".5 min"                      => 30_000
  "5.75 h"                      => 20_700_000
  "0.0000025 h"                 => 9
  "1.50000000000000000000000 s" => 1500
  "-2 s"                        => -2000
  "−0.5 s"                      => -500
  "+1 h"                        => 3_600_000
  "0"                           => 0
  "-1000000 h"                  => -3_600_000_000_000
}

test "a length is refused for the right reason" {
  (text, problem): (Str, Problem) = each(
    ("", :unreadable),
    ("s", :unreadable),
    (". s", :unreadable),
    ("5", :unreadable),
    ("5 m", :unreadable),
    ("1,5 s", :unreadable),
    ("1.2.3 s", :unreadable),
    ("1e3 ms", :unreadable),
    ("--1 s", :unreadable),
    ("1 h 30 min", :unreadable),
    ("0.5 ms", :too_fine),
    ("1.0001 s", :too_fine),
    ("0.00000000000000000000001 h", :too_fine),
    ("1000001 h", :too_long),
    ("-3600000000.001 s", :too_long),
    ("9223372036854775807 h", :too_long),
    ("99999999999999999999999 ms", :too_long),
  )
  _ = read(text) catch found {
    expect found == problem
    return
  }

  panic("it was accepted")
}

test "a length reads back as it's written, and in seconds" (count: i16, unit: Unit) {
  length = try Milliseconds.of(count * unit.in_ms)
  expect read(write(length)) == length
  sign = if length < 0 { "-" } else { "" }
  expect read("{sign}{length.abs() / 1000}.{(length.abs() % 1000).zero_pad(3)} s") == length
}

test "any text is read or refused" (text: Text) {
  _ = read(text) catch _ { return }
}
