// Chooses which of the times in a line is its stamp, and tells whether that leads. notations.stet
// reads each time.
import time
import unicode
import ./json_escapes
import ./json_fields
import ./notations { read_epoch, read_written }
import ./reader { Reader, ends_with_word, is_word_byte }

// Many formats leave out the year, and some the whole date.
pub type Dating = full(time.Date) | yearless(month: Int, day: Int) | undated

pub data Stamp {
  dating: Dating,
  since_midnight: Int,
  // How far its time zone is ahead of UTC, if it says.
  zone: Int?,
  // What its last digit is worth.
  tick: Int,
  // Where it is in the line, in bytes.
  start: Int,
  end: Int,
  // It's a bare time in mid-line, which may be something else, such as a duration.
  is_doubtful: Bool = false,
  // It counts from 1970 in UTC, and so says nothing about its machine's zone.
  is_epoch: Bool = false,
  // Its year comes after its time, as in "Thu Jan  7 02:14:10 2027".
  has_year_last: Bool = false,
  // Its place in the line marks it as the line's own time, and not one that a message quotes.
  leads: Bool = false,
}

const levels = ["TRACE", "DEBUG", "INFO", "NOTICE", "WARN", "WARNING", "ERROR", "FATAL"]
const name_bytes = ascii_set_where(byte => is_word_byte(byte) or byte == '_')
const spaces = ascii_set(" ")
const blank = ascii_set(" \t")

pub fn find(line: Str) -> Stamp? {
  // Several rules go by how a line begins, so what only leads up to it comes off first.
  var body = line
  while (after_container_name(body) else after_level_padding(body)) is some(rest) { body = rest }
  stamp = if is_json(body) {
    own_time(body) else by_value(body, plain_time)
  } else {
    plain_time(body)
  }

  stamp?.moved(line.size - body.size)
}

// What follows a prefix such as "web-1  | ".
fn after_container_name(line: Str) -> Str? {
  // A JSON line may be all one word as far as a bar in its message.
  if line.starts_with(`{"`) { return none }

  word = line[..line.bytes.find_in_or_end(blank)]
  rest = try line[word.size..].trim_start_chars(spaces).strip_prefix("| ")
  if word.is_empty() or first_time(word) is not none { none } else { rest }
}

// The spaces in " INFO" line it up with "ERROR", and aren't an indent.
fn after_level_padding(line: Str) -> Str? {
  rest = (try line.strip_prefix(" ")).trim_start_chars(spaces)
  word = rest[..rest.bytes.skip(0, name_bytes)]
  if levels.any(level => level == word) { rest } else { none }
}

fn is_json(line: [u8]) -> Bool { line.starts_with("\{") }

// The first time in a JSON line's own time fields. Their names leave no doubt, even of a bare one.
fn own_time(line: Str) -> Stamp? {
  found = json_fields.read_outer_time(
    line,
    (from, to) => by_value(line[from..to], first_time)?.moved(from),
  )
  found.map(stamp => Stamp { ..stamp, is_doubtful: false, leads: true })
}

// Looks for a stamp in what some JSON stands for, and places it in the JSON as it's written.
fn by_value(written: Str, find_in: fn(Str) -> Stamp?) -> Stamp? {
  first_escape = written.find('\\') else return find_in(written)

  // The time is usually ahead of the first string that has an escape, and undoing those is slow.
  if find_in(written[..written[..first_escape].find_last('"') else 0]) is some(stamp) {
    return stamp
  }

  value = json_escapes.undo(written)
  stamp = try find_in(value.text)
  Stamp { ..stamp, start: value.as_written(stamp.start), end: value.as_written(stamp.end) }
}

// The first time in a line that has no time field of its own.
fn plain_time(line: Str) -> Stamp? {
  stamp = try first_time(line)
  before = line[..stamp.start]
  Stamp { ..stamp, leads: word_count(before) <= 1 or has_own_time_label(before) }
}

// A word is a run of letters, with any accents on them.
fn word_count(text: Str) -> Int {
  var count = 0, is_in_word = false
  for c in text.chars {
    if unicode.mark_category(c) is not none { continue }
    is_letter = unicode.is_letter(c)
    if is_letter and not is_in_word { count += 1 }
    is_in_word = is_letter
  }

  count
}

fn first_time(text: Str) -> Stamp? {
  for at, byte in text.bytes {
    if not is_word_byte(byte) or (at > 0 and is_word_byte(text[at - 1])) { continue }
    before = text[..at]

    // An indented line continues a message, so a time in the middle of it is only being quoted.
    if text[0].is_space() and before.chars.any(c => unicode.is_word_char(c)) { return none }

    here = Reader { text: text.bytes, at }
    if read_written(here) is some(stamp) {
      return Stamp { ..stamp, is_doubtful: stamp.dating is :undated and before.char_count() > 1 }
    }

    if read_epoch(here) is some(stamp) and introduces_epoch(before) { return stamp }
  }

  none
}

// Places a stamp in its whole line, given where the part that it was found in begins.
fn Stamp.moved(self, part_start: Int) -> Stamp {
  Stamp { ..self, start: part_start + @start, end: part_start + @end }
}

// Two rules go by these labels, and match them differently since they ask different things. The end
// of a label, as in "expiry_time=", shows that a number is a time. It takes the whole label to show
// that a time is the line's own.
const time_labels = ["ts", "time", "timestamp"]

// Whether a long number here is a Unix time. Anywhere else, it's more likely to be an id. Linux's
// audit log has its time after "audit(", which isn't a label and doesn't make it lead.
fn introduces_epoch(before: [u8]) -> Bool {
  if before.is_empty() or before == "[" or ends_with_word(before, "audit(") { return true }
  if is_json(before) and json_fields.introduces_time(before) { return true }
  named = before.strip_suffix("=") else return false
  time_labels.any(label => ends_with_word(named, label))
}

// Whether a label makes the time here lead, however many words are before it.
fn has_own_time_label(before: Str) -> Bool {
  unquoted = before.strip_suffix("\"") else before
  named = unquoted.strip_suffix("=") else return false
  (_, label) =
    unicode.split_suffix_where(named, c => unicode.is_word_char(c) or c is '_' | '.' | '-')
  time_labels.has(label)
}
