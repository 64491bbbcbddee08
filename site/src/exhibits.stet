// Highlighted lines as evidence. People and files know one by its id, and the rules know it by its
// position, so this is also where one is turned into the other.
import ./incident { Id, Mark, MarkLink }
import ./machines { Machine }
import ./rules/clocks { Event, Link }
import ./rules/range { Range }

const after_stamp = ascii_set("]: \t")

pub data Exhibit {
  key id: Id,
  position: Size,
  log: Id,
  clock: Size,
  machine: Text,
  line: Size,
  quote: Text,
  reading: Range,
  stamp: (Int, Int)?,
  note: Text,
}

pub fn label(id: Id) -> Text { "E{id}" }

pub fn Exhibit.source(self) -> Text { "{@machine}, line {@line + 1}" }

// What to call it where there's little room: its note, or else the message after its stamp.
pub fn Exhibit.caption(self) -> Text {
  if not @note.is_blank() { return @note }
  (start, end) = @stamp else return @quote.trim()
  message = @quote[@quote.bytes.skip(end, after_stamp)..]

  // In JSON, the stamp may be the last field.
  if message.size > start / 2 { message } else { @quote }
}

// The evidence is in the order of the logs, which the timeline falls back on for a tie.
pub fn gather(all_machines: [Machine], marks: Map<Id, Mark>) -> List<Exhibit> {
  var found = List<Exhibit>()
  for (id, mark) in marks.map((id, it) => (id, copy it)).sorted_by(((_, it)) => (it.log, it.line)) {
    machine = all_machines.first_where(it => it.id == mark.log) else panic("a mark has no log")
    line = machine.log.lines[mark.line]
    found.push(Exhibit {
      id,
      position: found.size,
      log: mark.log,
      clock: machine.clock,
      machine: machine.name,
      line: mark.line,
      quote: line.text,
      reading: line.reading,
      stamp: line.stamp,
      note: mark.note,
    })
  }

  found
}

pub fn position_of(evidence: [Exhibit], id: Id) -> Size {
  claim result < evidence.size and evidence[result].id == id

  evidence.find_where(it => it.id == id) else panic("a link has no mark")
}

pub fn events_of(evidence: [Exhibit]) -> List<Event> {
  evidence.map(it => Event { clock: it.clock, reading: it.reading })
}

// The rules get every link that stands, the right way round, and no others.
pub fn links_of(evidence: [Exhibit], marked: [MarkLink]) -> List<Link> {
  claim every it in marked {
    it.is_withdrawn or any link in result { is_same(evidence, link, it) }
  }

  claim every link in result {
    any it in marked { not it.is_withdrawn and is_same(evidence, link, it) }
  }

  var found = List<Link>()
  for it in marked {
    if it.is_withdrawn { continue }
    found.push(Link {
      cause: position_of(evidence, it.cause),
      effect: position_of(evidence, it.effect),
    })
  }

  found
}

spec fn is_same(evidence: [Exhibit], link: Link, marked: MarkLink) -> Bool {
  evidence.get(link.cause)?.id == marked.cause and evidence.get(link.effect)?.id == marked.effect
}
