test length {
  999_999        => "999 ms"
  -1_050_000     => "1.050 s"
  3_600_000_000  => "1 h"
  90_062_000_000 => "1 d 1 h 1 min 2 s"
}

fn between(low: Int?, high: Int?) -> Text { offset(Range { low, high }) }

test between {
  1, none        => "some way ahead"
  none, -1       => "some way behind"
  0, 0           => "the same clock"
  2_000, 2_000   => "exactly 2 ms ahead"
  -2_000, -2_000 => "exactly 2 ms behind"
  2_001, 2_001   => "2 ms to 3 ms ahead"
  0, none        => "at least 0 ms ahead"
  1_999, 2_001   => "1 ms to 3 ms ahead"
  -2_001, -1_999 => "1 ms to 3 ms behind"
  -1, 2_000      => "from 1 ms behind to 2 ms ahead"
  1_999, none    => "at least 1 ms ahead"
  -1_001, none   => "at most 2 ms behind, or any amount ahead"
  none, -1_999   => "at least 1 ms behind"
  none, 1_001    => "at most 2 ms ahead, or any amount behind"
  none, none     => "any amount behind or ahead"
}

test "a dial shows its own zone, and marks other days" {
  dial = Dial.around(22 * hour, hour)
  expect dial.span(Range { low: 22 * hour, high: 22 * hour + 999 }) == "23:00:00.000"
  expect dial.span(Range { low: none, high: 23 * hour + 1_500 }) == "00:00:00.001 (+1 d) or earlier"
  expect dial.span(Range { low: -2 * hour, high: none }) == "23:00:00.000 (-1 d) or later"
  expect dial.date() == "1 January"
}

// A length of time that may be near zero, or near a whole number of any unit.
data Amount { count: i16, unit: Unit, extra: i16 }

table Unit | micros: Int    | word: Str {
  ms       | 1000           | "ms"
  s        | 1_000_000      | "s"
  min      | 60_000_000     | "min"
  h        | 3_600_000_000  | "h"
  d        | 86_400_000_000 | "d"
}

fn Amount.micros(self) -> Int { @count * @unit.micros + @extra }

// Reads the start of a text such as "1 min 2.050 s ahead".
fn read_length(text: Str) -> Int {
  var total = 0
  for pair in text.words().list().chunks(2) {
    unit = Unit.all.first_where(it => it.word == pair.get(1)) else break
    (whole, fraction) = pair[0].cut('.')
    total += (whole.to_int() else break) * unit.micros + (fraction?.to_int() else 0) * 1000
  }

  total
}

fn read_signed(text: Str) -> Int {
  read_length(text) * if text.ends_with("behind") { -1 } else { 1 }
}

// The range that a reader would take from the words.
fn read_offset(text: Str) -> (Int?, Int?) {
  if text == "any amount behind or ahead" { return (none, none) }
  if text == "the same clock" { return (0, 0) }
  if text.strip_prefix("exactly ") is some(rest) { return (read_signed(rest), read_signed(rest)) }
  if text == "some way ahead" { return (1, none) }
  if text == "some way behind" { return (none, -1) }
  if text.strip_prefix("at least ") is some(rest) {
    return if rest.ends_with("ahead") {
      (read_signed(rest), none)
    } else {
      (none, read_signed(rest))
    }
  }

  if text.strip_prefix("at most ") is some(rest) {
    end = read_signed(rest.cut(',').0)
    return if rest.ends_with("any amount ahead") { (end, none) } else { (none, end) }
  }

  (from, some(to)) = (text.strip_prefix("from ") else text).cut_text(" to ") else panic("no range")
  if text.starts_with("from ") { return (read_signed(from), read_signed(to)) }
  if to.ends_with("ahead") {
    (read_length(from), read_length(to))
  } else {
    (-read_length(to), -read_length(from))
  }
}

test "the words for a range cover all of it, and under a millisecond more" (
  a: Amount?,
  b: Amount?,
) {
  var low = a?.micros(), high = b?.micros()
  if low is some(x) and high is some(y) and x > y { (low, high) = (y, x) }
  words = offset(Range { low, high })
  (least, most) = read_offset(words)
  expect (least is none) == (low is none) and (most is none) == (high is none)
  expect 0 <= (low else 0) - (least else 0) < 1000 and 0 <= (most else 0) - (high else 0) < 1000
  expect delay(Range { low, high })
    == words
      .replace("the same clock", "exactly 0 ms ahead")
      .replace("behind", "before")
      .replace("ahead", "after")
}
