// Locates the time fields in a JSON line. A parser wouldn't say where they are, and would refuse a
// line that was cut short.

const time_names = [`"@timestamp"`, `"timestamp"`, `"time"`, `"ts"`]
const blank = ascii_set(" \t")
const punctuation = ascii_set(`{}[]",`)

// Where the value of each time field at the outer level begins and ends.
pub fn outer_time_values(line: [u8]) -> List<(Int, Int)> {
  var found = List<(Int, Int)>(), depth = 0, at = 0
  while at < line.size {
    match line[at] {
      '{' | '[' => depth += 1
      '}' | ']' => depth -= 1
      '"' => {
        opening = at
        at = closing_quote(line, opening) else break
        if depth == 1 and time_names.any(name => line[opening..].starts_with(name)) {
          colon = line.skip(at + 1, blank)
          if line.get(colon) == ':' { found.push(value_at(line, line.skip(colon + 1, blank))) }
        }
      }
      else => {}
    }

    if depth == 0 { break }
    at += 1
  }

  found
}

// A string's quotes are left out, and so is all of an object or a list.
fn value_at(line: [u8], start: Int) -> (Int, Int) {
  if line.get(start) == '"' { return (start + 1, closing_quote(line, start) else line.size) }
  (start, start + line[start..].find_in_or_end(punctuation))
}

fn closing_quote(line: [u8], opening: Int) -> Int? {
  var at = opening + 1
  while at < line.size {
    if line[at] == '"' { return at }
    at += if line[at] == '\\' { 2 } else { 1 }
  }

  none
}

// Whether the value of a time field comes next, at any depth.
pub fn introduces_time(before: [u8]) -> Bool {
  unquoted = before.strip_suffix("\"") else before
  named = unquoted.trim_end().strip_suffix(":") else return false
  time_names.any(name => named.trim_end().ends_with(name))
}
