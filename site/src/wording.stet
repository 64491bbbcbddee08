// Puts times and ranges into words. Ranges are rounded outward to milliseconds, so that the words
// never claim more than is known.
import time
import ./rules/range { Range, day, hour, millisecond, minute, second }

// A length of time, without its sign or any part of a millisecond.
pub fn length(amount: Int) -> Text {
  var rest = amount.abs(), parts = List<Text>()
  if rest < second { return "{rest / millisecond} ms" }
  for (unit, name) in [(day, "d"), (hour, "h"), (minute, "min")] {
    if rest >= unit { parts.push("{rest / unit} {name}") }
    rest %= unit
  }

  fraction = rest % second / millisecond
  if fraction > 0 {
    parts.push("{rest / second}.{fraction.zero_pad(3)} s")
  } else if rest >= second {
    parts.push("{rest / second} s")
  }

  parts.join(" ")
}

// How a clock compares with the reference, as in "2 s to 3.250 s behind".
pub fn offset(range: Range) -> Text {
  if range.low == 0 and range.high == 0 { return "the same clock" }
  signed_range(range, "behind", "ahead")
}

// How an event compares with another, as in "at least 2 s after".
pub fn delay(range: Range) -> Text { signed_range(range, "before", "after") }

fn signed_range(range: Range, minus: Str, plus: Str) -> Text {
  least = range.low.map(it => it.floor_div(millisecond) * millisecond)
  most = range.high.map(it => -(-it).floor_div(millisecond) * millisecond)
  match (least, most) {
    (some(low), some(high)) if low == high =>
      "exactly {length(low)} {if low < 0 { minus } else { plus }}"
    (some(low), some(high)) if low >= 0 => "{length(low)} to {length(high)} {plus}"
    (some(low), some(high)) if high <= 0 => "{length(high)} to {length(low)} {minus}"
    (some(low), some(high)) => "from {length(low)} {minus} to {length(high)} {plus}"
    (some(0), none) if range.low != 0 => "some way {plus}"
    (none, some(0)) if range.high != 0 => "some way {minus}"
    (some(low), none) if low >= 0 => "at least {length(low)} {plus}"
    (some(low), none) => "at most {length(low)} {minus}, or any amount {plus}"
    (none, some(high)) if high <= 0 => "at least {length(high)} {minus}"
    (none, some(high)) => "at most {length(high)} {plus}, or any amount {minus}"
    (none, none) => "any amount {minus} or {plus}"
  }
}

// One offset that's being tried, as in "as if db were 2 s behind web".
pub fn supposing(machine: Str, ahead: Int, reference: Str) -> Text {
  if ahead.abs() < millisecond { return "as if {machine} and {reference} had the same clock" }
  "as if {machine} were {length(ahead)} {if ahead < 0 { "behind" } else { "ahead of" }} {reference}"
}

// As in "web, queue and db".
pub fn series(names: [Text]) -> Text {
  if names.size < 2 { return names.join("") }
  "{names[..names.size - 1].join(", ")} and {names[names.size - 1]}"
}

// Where a log runs backward, given the positions of those lines.
pub fn backward(positions: [Size]) -> Text {
  require not positions.is_empty()

  count = if positions.size == 1 {
    "1 line,"
  } else {
    "{positions.size.with_commas()} lines, starting with"
  }

  "runs backward at {count} line {positions[0] + 1}"
}

// Shows times as one machine's log would. Those that aren't on the usual day say so.
pub data Dial { zone: Int, usual_day: Int }

pub fn Dial.around(moment: Int, zone: Int) -> Dial {
  Dial { zone, usual_day: (moment + zone).floor_div(day) }
}

// Like a stamp, the text covers the whole of its last digit.
pub fn Dial.time(self, moment: Int) -> Text {
  local = moment + @zone
  rest = local.floor_mod(day)
  fields = [rest / hour, rest % hour / minute, rest % minute / second].map(it => it.zero_pad(2))
  text = "{fields.join(":")}.{(rest % second / millisecond).zero_pad(3)}"
  days = local.floor_div(day) - @usual_day
  if days == 0 { text } else if days > 0 { "{text} (+{days} d)" } else { "{text} ({days} d)" }
}

pub fn Dial.span(self, range: Range) -> Text {
  match (range.low.map(it => @time(it)), range.high.map(it => @time(it))) {
    (some(low), some(high)) => if low == high { low } else { "{low} to {high}" }
    (some(low), none) => "{low} or later"
    (none, some(high)) => "{high} or earlier"
    (none, none) => "time unknown"
  }
}

// The year is left out, since many logs don't have one.
pub fn Dial.date(self) -> Text? {
  date = time.Date.from_day_number(try time.DayNumber.of(@usual_day))
  "{date.day} {time.month_names[date.month - 1]}"
}

// As in "UTC" or "UTC-03:30".
pub fn Dial.zone_name(self) -> Text {
  if @zone == 0 { return "UTC" }
  (sign, size) = (if @zone < 0 { "-" } else { "+" }, @zone.abs())
  "UTC{sign}{(size / hour).zero_pad(2)}:{(size % hour / minute).zero_pad(2)}"
}
