// Reads a time at one place in a line, in any of the usual notations. Whether that's the line's own
// time is for stamps.stet to say.
import time
import ../rules/range { day, hour, minute, second }
import ./reader { Reader, ends_with_word, is_word_byte }
import ./stamps { Dating, Stamp }

const weekdays = ["Monday", "Tuesday", "Wednesday", "Thursday", "Friday", "Saturday", "Sunday"]

// Reads the seconds, milliseconds, microseconds or nanoseconds since 1970.
pub fn read_epoch(take here: Reader) -> Stamp? {
  start = here.at
  count = here.digits_ahead()
  if count is not 10 | 13 | 16 | 19 { return none }
  seconds = try here.rest()[..10].utf8()?.to_int()
  here.at += 10
  (part, tick) = if count > 10 or here.skip(".") { read_fraction(edit here) } else { (0, second) }
  if here.has_word_ahead() { return none }  // It's only the start of an id.
  total = seconds * second + part
  dating = Dating.full(time.Date.from_day_number(total / day))
  Stamp {
    dating,
    since_midnight: total % day,
    zone: none,
    tick,
    start,
    end: here.at,
    is_epoch: true,
  }
}

// Reads a time of day, with any date before it and any zone or year after it.
pub fn read_written(take here: Reader) -> Stamp? {
  start = here.at
  dating = read_dating(edit here) else :undated
  if dating is :undated { here.at = start }

  var since_midnight = try read_time_of_day(edit here)
  if dating is :undated and is_in_address(here, start) { return none }
  (part, tick) = if skip_decimal_mark(edit here) { read_fraction(edit here) } else { (0, second) }
  if since_midnight < 13 * hour and skip_half_day(edit here, "AM", "am", "a.m.") {
    since_midnight %= 12 * hour
  } else if skip_half_day(edit here, "PM", "pm", "p.m.") {
    since_midnight = since_midnight % (12 * hour) + 12 * hour
  }

  zone = read_zone(edit here)
  stamp = Stamp { dating, since_midnight: since_midnight + part, zone, tick, start, end: here.at }
  with_year_last(stamp, here) else stamp
}

// Reads the rest of a stamp such as "Thu Jan  7 02:14:10 CET 2027". With no weekday it's syslog's,
// and a number there begins the message.
fn with_year_last(stamp: Stamp, take here: Reader) -> Stamp? {
  :yearless(month, day_of_month) = stamp.dating else return none
  if not here.skip(" ") { return none }
  if stamp.zone is none and skip_zone_name(edit here) and not here.skip(" ") { return none }
  year = try here.number(4, 4)
  if here.has_word_ahead() or not begins_with_weekday(here.text, stamp.start) { return none }
  date = try time.Date.of(year, month, day_of_month)
  Stamp { ..stamp, dating: :full(date), end: here.at, has_year_last: true }
}

// Whether there's a month's name at that place, with a weekday's before it.
fn begins_with_weekday(text: [u8], at: Int) -> Bool {
  var here = Reader { text, at }
  before = text[..at].trim_end()
  named = before.strip_suffix(",") else before
  here.month() is not none
    and weekdays.any(name => ends_with_word(named, name[..3]) or ends_with_word(named, name))
}

// Passes over a zone that isn't read, such as "CET" or "-03". Nearly every name ends in T, which
// tells it from a word such as "INFO".
fn skip_zone_name(edit here: Reader) -> Bool {
  word = here.rest().cut(' ').0
  is_name = word is "MSK" | "WIB" | "WITA" | "ChST"
    or (3 <= word.size <= 5 and word.ends_with("T") and word.all(it => it is 'A'..='Z'))
    or (word is ['+' | '-', '0' | '1', '0'..='9'])
  if is_name { here.at += word.size }
  is_name
}

// Parts of a MAC or an IPv6 address look like a time of day.
fn is_in_address(after: Reader, start: Int) -> Bool {
  after.text[..start].ends_with(":") or (after.rest() is [':', next, ..] and is_word_byte(next))
}

// Reads a date, and whatever separates it from the time.
fn read_dating(edit here: Reader) -> Dating? {
  match here.digits_ahead() {
    0 => if here.month() is some(month) {
      read_month_first(edit here, month)
    } else {
      read_glog(edit here)
    }
    4 => read_year_first(edit here)
    else => read_day_first(edit here)
  }
}

// As in "2027-01-07T", "2027/01/07 " or "2027/01/07 - ".
fn read_year_first(edit here: Reader) -> Dating? {
  year = try here.number(4, 4)
  if not skip_date_mark(edit here) { return none }
  month = try here.number(1, 2)
  if not skip_date_mark(edit here) { return none }
  date = try time.Date.of(year, month, try here.number(1, 2))
  is_separated =
    here.skip("T") or here.skip("\t") or here.skip(" - ") or here.skip("  ") or here.skip(" ")
  if is_separated { :full(date) } else { none }
}

// As in "07/Jan/2027:" or "07 Jan 2027 ".
fn read_day_first(edit here: Reader) -> Dating? {
  day_of_month = try here.number(1, 2)
  if not skip_date_mark(edit here) { return none }
  month = try here.month()
  if not skip_date_mark(edit here) { return none }
  date = try time.Date.of(try here.number(4, 4), month, day_of_month)
  if here.skip(":") or here.skip(" ") { :full(date) } else { none }
}

// As in the rest of "Jan  7 " or "Jan 07, 2027 ".
fn read_month_first(edit here: Reader, month: Int) -> Dating? {
  while here.skip(" ") {}
  day_of_month = try here.number(1, 2)
  if not (here.skip(", ") or here.skip(" ")) { return none }
  year = here.number(4, 4) else return yearless(month, day_of_month)
  if here.skip(" ") { :full(try time.Date.of(year, month, day_of_month)) } else { none }
}

// As in Kubernetes' "E0107 ", which is a severity, a month and a day.
fn read_glog(edit here: Reader) -> Dating? {
  if here.rest().first() is not some('I' | 'W' | 'E' | 'F') { return none }
  here.at += 1
  digits = try here.number(4, 4)
  if here.skip(" ") { yearless(digits / 100, digits % 100) } else { none }
}

// It's none if not even a leap year has that day.
fn yearless(month: Int, day_of_month: Int) -> Dating? {
  time.Date.of(2000, month, day_of_month).map(_ => Dating.yearless(month, day_of_month))
}

fn skip_date_mark(edit here: Reader) -> Bool { here.skip("-") or here.skip("/") or here.skip(" ") }

fn read_time_of_day(edit here: Reader) -> Int? {
  hours = try here.number(1, 2)
  if not here.skip(":") { return none }
  minutes = try here.number(2, 2)
  if not here.skip(":") { return none }
  seconds = try here.number(2, 2)
  if hours > 23 or minutes > 59 or seconds > 60 { return none }
  hours * hour + minutes * minute + seconds * second
}

// Skips AM or PM in any of its spellings, and the space before it if there's one.
fn skip_half_day(edit here: Reader, upper: Str, lower: Str, dotted: Str) -> Bool {
  var ahead = copy here
  _ = ahead.skip(" ") or ahead.skip("\u{202f}") or ahead.skip("\u{a0}")
  is_there = ahead.skip_word(upper)
    or ahead.skip_word(dotted)
    or (ahead.skip_word(lower) and not is_in_host_name(ahead))
  if is_there { here.at = ahead.at }
  is_there
}

// Syslog puts a name such as "pm-db" right after the time.
fn is_in_host_name(after: Reader) -> Bool {
  after.rest() is ['-' | '.' | '_', next, ..] and is_word_byte(next)
}

// Python and Java put a comma before their milliseconds, and ISO 8601 may before any fraction. But
// in CSV a comma begins the next field, so it takes three digits or a zone to mark a fraction.
fn skip_decimal_mark(edit here: Reader) -> Bool {
  if here.rest().is_empty() { return false }
  count = Reader { text: here.text, at: here.at + 1 }.digits_ahead()
  if count > 0 and here.skip(".") { return true }
  if not (here.rest().starts_with(",") and 1 <= count <= 9) { return false }

  var after = Reader { text: here.text, at: here.at + 1 + count }
  is_milliseconds = count == 3 and not after.rest().starts_with(",")
  (is_milliseconds or read_zone(edit after) is not none) and here.skip(",")
}

// Returns a fraction of a second, and what its last digit is worth. Digits past six are dropped.
fn read_fraction(edit here: Reader) -> (Int, Int) {
  count = here.digits_ahead()
  var part = 0, tick = second
  for digit in here.rest()[..min(count, 6)] {
    tick /= 10
    part += Int(digit - '0') * tick
  }

  here.at += count
  (part, tick)
}

// Reads "Z", " UTC", "+01:00", " -0500", "+01" or " GMT+0100".
fn read_zone(edit here: Reader) -> Int? {
  var ahead = copy here
  _ = ahead.skip(" UTC") or ahead.skip(" GMT") or ahead.skip(" ")
  needs_minutes = ahead.at > here.at
  if read_offset(edit ahead, needs_minutes) is some(zone) {
    here.at = ahead.at
    return zone
  }

  if here.skip_word("Z") or here.skip_word(" UTC") { 0 } else { none }
}

// Reads a sign, the hours and the minutes. Two digits alone could be anything, as in " -12 left".
fn read_offset(edit here: Reader, needs_minutes: Bool) -> Int? {
  sign = if here.skip("+") { 1 } else if here.skip("-") { -1 } else { return none }
  start = here.at
  digits = here.number(4, 4) else {
    hours = try here.number(2, 2)
    if here.skip(":") {
      hours * 100 + (try here.number(2, 2))
    } else if needs_minutes {
      return none
    } else {
      hours * 100
    }
  }

  // "+1000ms" is an amount.
  if here.has_word_ahead() and not here.text[start..here.at].has(':') { return none }
  if digits > 1400 or digits % 100 is not 0 | 30 | 45 { return none }
  sign * (digits / 100 * hour + digits % 100 * minute)
}
