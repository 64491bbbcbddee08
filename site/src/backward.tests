// Made-up logs whose clocks jump either way, and the warnings that their export has to begin with.
import time
import ./exports { exported }
import ./incident { Incident }
import ./read_back

// How far a clock moves from one line to the next, in milliseconds.
table Jump      | ms: Int {
  still         | 0
  forward       | 700
  hour_forward  | 3_600_000
  a_little_back | -600
  second_back   | -1000
  just_further  | -1001
  hour_back     | -3_600_000
}

type Written = in_milliseconds | in_seconds | without_stamp

data Log { has_dates: Bool, entries: List<(Jump, Written)> }

// Half a second after a midnight, in milliseconds, so that a jump back can cross it.
const start = 1_799_280_000_500

// Returns the lines, and the numbers of those at which they run backward.
fn Log.write(self) -> (List<Text>, List<Int>) {
  var texts = List<Text>(), backward = List<Int>(), now = start, above = start
  for (jump, written) in [(Jump.still, Written.in_milliseconds)] + @entries {
    if written is :without_stamp {
      texts.push("  at main")
      continue
    }

    now += jump.ms
    (shown, end) = if written is :in_seconds { (now - now % 1000, 19) } else { (now, 23) }
    iso = time.format_ms(Moment.from_ms(shown))
    texts.push("{iso[if @has_dates { 0 } else { 11 }..end]} up")
    if above - shown > 1000 { backward.push(texts.size) }
    above = shown
  }

  (texts, backward)
}

test "the export names just the logs that run backward, and just those with no dates" (
  logs: [Log; 3],
  is_contradictory: Bool,
) {
  var outage = Incident(Moment.from_ms(start)), backward = List<Text>(), undated = List<Text>()
  for i, log in logs {
    (texts, numbers) = log.write()
    outage.add_log("host_{i}", texts)
    lead = "**Warning:** The log of **host\\_{i}**"
    if numbers.first() is some(first) {
      count = if numbers.size == 1 { "1 line," } else { "{numbers.size} lines, starting with" }
      backward.push(
        "{lead} runs backward at {count} line {first}. This log's order and times may be wrong."
      )
    }

    if not log.has_dates {
      undated.push("{lead} has no dates, so the day of each line is a guess.")
    }
  }

  // The third log has no highlight, and is warned of all the same.
  (a, b) = (try outage.highlight(1, 0), try outage.highlight(2, 0))
  outage.link(a, b)
  if is_contradictory { outage.link(b, a) }

  text = exported(outage)
  expect text.contains("## Contradiction") == is_contradictory
  expect read_back.chapters(text)[0].paragraphs.filter(it => it.starts_with("**Warning"))
    == backward + undated
  expect text.lines().count(it => it.contains("backward")) == backward.size
}
