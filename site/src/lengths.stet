// Lengths of time, as a person types them.
import unicode
import ./assumptions { Milliseconds, longest_ms }

table Unit | in_ms: Int {
  h        | 3_600_000
  min      | 60_000
  s        | 1000
  ms       | 1
}

// With more places than this, not even a number of hours comes to whole milliseconds.
const most_places = 7
const number_bytes = ascii_set("0123456789.")

pub table Problem | advice: Str {
  unreadable      | "can't be read. Write a number and a unit, such as 250 ms, 1.5 s, 2 min or 1 h."
  too_fine        | "is too fine. Lengths go to the millisecond."
  too_long        | "is too long. The most is 1,000,000 h."
}

// Reads a text such as "1.5 s" or "-2h". Only zero needs no unit.
pub fn read(typed: Str) -> Milliseconds {
  text = unicode.trim(typed)
  after_minus = text.strip_prefix("-") else text.strip_prefix("−")
  rest = after_minus else text.strip_prefix("+") else text
  number = rest[..rest.bytes.skip(0, number_bytes)]
  if number.bytes.count(it => it == '.') > 1 or not number.bytes.any(it => it.is_digit()) {
    fail Problem.unreadable
  }

  name = unicode.trim(rest[number.size..]).lower_ascii()
  if name.is_empty() and number.bytes.all(it => it is '0' | '.') { return 0 }
  size = milliseconds(number, Unit.from_name(name) else fail Problem.unreadable)
  if after_minus is none { size } else { -size }
}

fn milliseconds(number: Str, unit: Unit) -> Milliseconds {
  (whole, after_point) = number.cut('.')
  count = "0{whole}".to_int() else fail Problem.too_long
  if count > longest_ms / unit.in_ms { fail Problem.too_long }

  places = (after_point else "").trim_end_chars(ascii_set("0"))
  if places.size > most_places { fail Problem.too_fine }
  (part, scale) =
    (("0{places}".to_int() else panic("those aren't digits")) * unit.in_ms, 10.pow(places.size))
  if part % scale != 0 { fail Problem.too_fine }
  Milliseconds.of(count * unit.in_ms + part / scale) else fail Problem.too_long
}

// A text that reads back as this length.
pub fn write(length: Milliseconds) -> Text {
  if length == 0 { return "0 s" }
  unit =
    Unit.all.first_where(it => length % it.in_ms == 0) else panic("it isn't whole milliseconds")
  "{length / unit.in_ms} {unit.name}"
}
