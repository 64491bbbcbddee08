// These tests make up an outage whose true times are known, write it into logs with skewed clocks,
// and check that what's concluded from the text is true.
import time
import ./exhibits
import ./incident { Incident }
import ./machines
import ./markdown
import ./report
import ./rules/contradictions
import ./rules/range { Range, millisecond }

type Host = Int where 0 <= it <= 2
type Pause = Int where 1 <= it <= 3000

// `pause` is the milliseconds since the last event, and `back` picks an earlier one as its cause.
data Happening { host: Host, pause: Pause, back: u8?, has_stamp: Bool }

// Two seconds before a new year, in milliseconds, so that stamps have to roll over.
const start = 1_798_761_598_000

// The hosts log in ISO 8601, in syslog's whole seconds with no year, and in tenths with no date.
fn stamp(host: Host, shown: Int) -> Text {
  iso = time.format_ms(Moment.from_ms(shown))
  match host {
    0 => iso
    1 => "{if iso.starts_with("2026") { "Dec 31" } else { "Jan  1" }} {iso[11..19]}"
    else => iso[11..21]
  }
}

fn includes(range: Range, value: Int) -> Bool {
  (range.low else value) <= value <= (range.high else value)
}

// Returns the incident, and the true time of each mark.
fn play(story: [Happening], skews: [Int]) -> (Incident, Map<Int, Int>) {
  var outage = Incident(Moment.epoch()), truth = Map<Int, Int>(), now = start
  for host in 0..3 {
    outage.add_log("host {host}", ["{stamp(host, now + skews[host])} boot"])
  }

  // A mark that has gone keeps ids from matching positions.
  outage.remove_mark(outage.highlight(1, 0) else panic("there's no first line"))

  for event in story {
    now += event.pause
    log = event.host + 1
    text = if event.has_stamp { stamp(event.host, now + skews[event.host]) } else { "  at main" }
    line = outage.logs.get(log)?.lines.size else panic("there's no such log")
    outage.extend_log(log, "host {event.host}", [text])
    id = outage.highlight(log, line) else panic("the line wasn't added")
    if event.back is some(back) and truth.size > 0 {
      outage.link(id - 1 - Int(back) % truth.size, id)
    }

    truth[id] = now * millisecond
  }

  (outage, truth)
}

test "true links never lead to a false conclusion" (story: List<Happening>, a: i16, b: i16) {
  skews: List<Int> = [0, a, b]
  (outage, truth) = play(story.first_items(12), skews)
  all = machines.read_all(outage.logs, outage.created)
  evidence = exhibits.gather(all, outage.marks)
  links = exhibits.links_of(evidence, outage.links.all)
  outcome = contradictions.weigh_links(3, exhibits.events_of(evidence), links)
  :consistent(known, _) = outcome else panic("true links were called a contradiction")
  found = report.compile(known, known, evidence, all, all[0])

  for offset in found.offsets {
    expect includes(offset.range, skews[offset.clock] * millisecond)
  }

  for entry in found.entries {
    happened = try truth.get(entry.exhibit.id)
    expect includes(entry.time, happened)
  }

  // Reading down the export is reading forward in time, except where it admits a doubt.
  exported = markdown.with_timeline(outage, all, evidence, found)
  for entry in found.entries {
    place = try exported.find_bytes("**E{entry.exhibit.id}**")
    for later in outage.marks.keys().filter(id => id > entry.exhibit.id) {
      expect entry.unordered.has(later) or place < (try exported.find_bytes("**E{later}**"))
    }

    expect entry.causes.all(cause => not entry.unordered.has(cause))
  }
}
