// Locates the time fields in a JSON line. A parser wouldn't say where they are, and would refuse a
// line that was cut short.
import ./json_escapes

const time_names = [`"@timestamp"`, `"timestamp"`, `"time"`, `"ts"`]
const blank = ascii_set(" \t")
const punctuation = ascii_set(`{}[]",`)

// Gives `read_value` the start and the end of each outer time field's value, until it can read one.
pub fn read_outer_time<T>(line: Str, read_value: fn(Int, Int) -> T?) -> T? {
  var depth = 0, at = 0
  while at < line.size {
    match line[at] {
      '{' | '[' => depth += 1
      '}' | ']' => depth -= 1
      '"' => {
        opening = at
        at = closing_quote(line, opening) else break
        colon = line.bytes.skip(at + 1, blank)
        if depth == 1 and line.get(colon) == ':' and is_time_name(line[opening..at + 1]) {
          (start, end) = value_after(line, colon)
          if read_value(start, end) is some(found) { return found }
        }
      }
      else => {}
    }

    if depth == 0 { break }
    at += 1
  }

  none
}

fn is_time_name(quoted: Str) -> Bool {
  time_names.has(quoted) or (quoted.has('\\') and time_names.has(json_escapes.undo(quoted).text))
}

// A string's quotes are left out, and so is all of an object or a list.
fn value_after(line: [u8], colon: Int) -> (Int, Int) {
  start = line.skip(colon + 1, blank)
  if line.get(start) == '"' {
    return (start + 1, closing_quote(line, start) else line.size)
  }

  (start, start + line[start..].find_in_or_end(punctuation))
}

fn closing_quote(line: [u8], opening: Int) -> Int? {
  var at = opening + 1
  while at < line.size {
    match line[at] {
      '"' => return at
      '\\' => at += 2
      else => at += 1
    }
  }

  none
}

// Whether the value of a time field comes next, at any depth.
pub fn introduces_time(before: [u8]) -> Bool {
  unquoted = before.strip_suffix("\"") else before
  named = unquoted.trim_end().strip_suffix(":") else return false
  time_names.any(name => named.trim_end().ends_with(name))
}
