// Undoes the escapes in a part of a JSON line, and remembers where each character was written.
import json

// `anchors` has where each escape ends, in `text` and as it was written.
pub type Unescaped { pub readonly text: Text, anchors: List<(Int, Int)> }

// A quote and a backslash stay escaped, so that a message can't pass for the structure around it.
// What's no escape, as at the end of a line that was cut short, stays as it is.
pub fn undo(written: Str) -> Unescaped {
  var text = "", anchors = List<(Int, Int)>(), rest = written
  while rest.find('\\') is some(at) {
    (value, size) = read_escape(rest[at..]) else ("\\", 1)
    text.add(rest[..at])
    text.add(if size > 1 and value is `"` | `\` { "\\{value}" } else { value })
    rest = rest[at + size..]
    anchors.push((text.size, written.size - rest.size))
  }

  Unescaped { text: text + rest, anchors }
}

pub fn Unescaped.as_written(self, at: Int) -> Int {
  (here, there) = @anchors.last_where(it => it.0 <= at) else (0, 0)
  there + (at - here)
}

// The character that an escape stands for, and the escape's size.
fn read_escape(text: Str) -> (Text, Int)? {
  is_pair =
    code_unit(text) is some(0xd800..=0xdbff) and code_unit(text[6..]) is some(0xdc00..=0xdfff)
  size = if is_pair { 12 } else if text.starts_with(`\u`) { 6 } else { 2 }
  (try json.unquote("\"{try text.slice(0, size)}\""), size)
}

fn code_unit(text: Str) -> Int? { text.strip_prefix(`\u`)?.slice(0, 4)?.parse_digits(16) }
