// A position in a line of text. Each method moves on only if it finds what it's looking for.
import time

pub data Reader { text: [u8], at: Int }

pub fn is_word_byte(byte: u8) -> Bool { byte is 'a'..='z' | 'A'..='Z' | '0'..='9' }

// So "event_ts" ends with "ts", and "packets" doesn't.
pub fn ends_with_word(text: [u8], word: Str) -> Bool {
  rest = text.strip_suffix(word) else return false
  not (rest.last() is some(last) and is_word_byte(last))
}

pub fn Reader.rest(self) -> [u8] { @text[@at..] }

pub fn Reader.has_word_ahead(self) -> Bool { @rest().first() is some(next) and is_word_byte(next) }

pub fn Reader.skip(edit self, expected: Str) -> ignorable Bool {
  if not @rest().starts_with(expected) { return false }
  @at += expected.size
  true
}

pub fn Reader.skip_word(edit self, expected: Str) -> Bool {
  if @rest().get(expected.size) is some(next) and is_word_byte(next) { return false }
  @skip(expected)
}

pub fn Reader.digits_ahead(self) -> Int {
  var end = @at
  while end < @text.size and @text[end].is_digit() { end += 1 }
  end - @at
}

// Reads a whole run of digits, if it has from `fewest` to `most` of them.
pub fn Reader.number(edit self, fewest: Int, most: Int) -> Int? {
  count = @digits_ahead()
  if count < fewest or count > most { return none }
  var value = 0
  for digit in @rest()[..count] { value = value * 10 + Int(digit - '0') }
  @at += count
  value
}

// Reads a name such as "Jan", which is month 1.
pub fn Reader.month(edit self) -> Int? {
  if @rest().first() is not some('A'..='S') { return none }
  for i, name in time.month_names {
    if @skip_word(name.first_bytes(3)) { return i + 1 }
  }

  none
}
