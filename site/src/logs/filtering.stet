// Searches a log for what's typed into the filter.
import unicode
import ./lines { TimedLog }

// The positions of the lines that have every word of the filter, in either case.
pub fn matching(log: TimedLog, filter: Str) -> List<Size> {
  wanted = unicode.lower(filter)
  words = wanted.words().list()
  var found = List<Size>()
  for i, line in log.lines {
    if words.all(word => unicode.lower(line.text).contains(word)) { found.push(i) }
  }

  found
}
