// Highlighted lines as evidence. People and files know one by its id, and the rules know it by its
// position, so this is also where one is turned into the other.
import ./assumptions { Assumption, Statement }
import ./incident { Id, Mark, MarkLink }
import ./machines { Machine }
import ./rules/beliefs { Belief, Placed, Rule }
import ./rules/bounds { Scenario }
import ./rules/clocks { Event, Link }
import ./rules/range { Range, millisecond }

const after_stamp = ascii_set("]: \t")

pub data Exhibit {
  key id: Id,
  position: Size,
  log: Id,
  clock: Size,
  machine: Text,
  line: Size,
  quote: Text,
  reading: Range,
  stamp: (Int, Int)?,
  note: Text,
}

pub fn label(id: Id) -> Text { "E{id}" }

pub fn Exhibit.source(self) -> Text { "{@machine}, line {@line + 1}" }

// What to call it where there's little room: its note, or else the message after its stamp.
pub fn Exhibit.caption(self) -> Text {
  if not @note.is_blank() { return @note }
  (start, end) = @stamp else return @quote.trim()
  message = @quote[@quote.bytes.skip(past_brackets(@quote, end), after_stamp)..]

  // In JSON, the stamp may be the last field.
  if message.size > start / 2 { message } else { @quote }
}

// Just past the brackets that are open at a place in a line, or that place if they never close.
fn past_brackets(line: [u8], place: Int) -> Int {
  var awaited = List<u8>()
  for at, byte in line {
    if at >= place and awaited.is_empty() { return at }
    match byte {
      '[' => awaited.push(']')
      '(' => awaited.push(')')
      else => if awaited.last() == byte { _ = awaited.pop() }
    }
  }

  if awaited.is_empty() { line.size } else { place }
}

// The evidence is in the order of the logs, which the timeline falls back on for a tie.
pub fn gather(all_machines: [Machine], marks: Map<Id, Mark>) -> List<Exhibit> {
  // Every highlight is there once, and nothing else is.
  claim result.size == marks.size and every id, _ in marks { result.any(it => it.id == id) }
  claim is_numbered(result)
  claim every exhibit in result {
    marks.get(exhibit.id) is some(mark)
      and any machine in all_machines { is_drawn_from(exhibit, mark, machine) }
  }

  in_order = marks.map((id, it) => (id, copy it)).sorted_by(((_, it)) => (it.log, it.line))
  prove every later in 0..in_order.size {
    every earlier in 0..later { in_order[earlier].0 != in_order[later].0 }
  }

  var found = List<Exhibit>()
  for position, (id, mark) in in_order {
    invariant found.size == position and every i in 0..position { found[i].id == in_order[i].0 }

    machine = all_machines.first_where(it => it.id == mark.log) else panic("a mark has no log")
    line = machine.log.lines[mark.line]
    found.push(Exhibit {
      id,
      position,
      log: mark.log,
      clock: machine.clock,
      machine: machine.name,
      line: mark.line,
      quote: line.text,
      reading: line.reading,
      stamp: line.stamp,
      note: mark.note,
    })
  }

  found
}

// Each exhibit knows its position, and has an id of its own.
pub spec fn is_numbered(evidence: [Exhibit]) -> Bool {
  every i, exhibit in evidence {
    exhibit.position == i and every earlier in 0..i { evidence[earlier].id != exhibit.id }
  }
}

// An exhibit has its mark's note, its own machine's clock, and its own line's text and reading.
pub spec fn is_drawn_from(exhibit: Exhibit, mark: Mark, machine: Machine) -> Bool {
  (exhibit.log, exhibit.line, exhibit.note) == (mark.log, mark.line, mark.note)
    and (machine.id, machine.clock, machine.name) == (mark.log, exhibit.clock, exhibit.machine)
    and machine.log.lines.get(mark.line) is some(line)
    and (line.text, line.reading, line.stamp) == (exhibit.quote, exhibit.reading, exhibit.stamp)
}

pub fn position_of(evidence: [Exhibit], id: Id) -> Size {
  claim result < evidence.size and evidence[result].id == id

  evidence.find_where(it => it.id == id) else panic("a link has no mark")
}

pub fn events_of(evidence: [Exhibit]) -> List<Event> {
  claim result.size == evidence.size and every i, event in result {
    event.clock == evidence[i].clock and event.reading == evidence[i].reading
  }

  evidence.map(it => Event { clock: it.clock, reading: it.reading })
}

// The rules get every link that stands, the right way round, and no others.
pub fn links_of(evidence: [Exhibit], marked: [MarkLink]) -> List<Link> {
  claim every it in marked {
    it.is_withdrawn or any link in result { is_same(evidence, link, it) }
  }

  claim every link in result {
    any it in marked { not it.is_withdrawn and is_same(evidence, link, it) }
  }

  var found = List<Link>()
  for it in marked {
    if it.is_withdrawn { continue }
    found.push(Link {
      cause: position_of(evidence, it.cause),
      effect: position_of(evidence, it.effect),
    })
  }

  found
}

spec fn is_same(evidence: [Exhibit], link: Link, marked: MarkLink) -> Bool {
  evidence.get(link.cause)?.id == marked.cause and evidence.get(link.effect)?.id == marked.effect
}

// The rules get every assumption that stands, with the same meaning, and no others.
pub fn beliefs_of(logs: [Id], evidence: [Exhibit], stated: Map<Id, Assumption>) -> List<Belief> {
  claim every id, it in stated {
    it.is_withdrawn or any belief in result { belief.id == id }
  }

  claim every belief in result {
    belief.id >= 1
      and stated.get(belief.id) is some(it)
      and not it.is_withdrawn
      and if are_distinct(logs) and is_numbered(evidence) {
        means(belief.rule, it.statement, logs, evidence)
      }
  }

  var found = List<Belief>()
  for id, it in stated {
    if not it.is_withdrawn {
      found.push(Belief { id, rule: rule_of(it.statement, logs, evidence) })
    }
  }

  found
}

fn rule_of(statement: Statement, logs: [Id], evidence: [Exhibit]) -> Rule {
  claim if are_distinct(logs) and is_numbered(evidence) { means(result, statement, logs, evidence) }

  match statement {
    :close(it) => :close(it.logs.map(log => clock_of(logs, log)), it.within_ms * millisecond)
    :ahead(it) => :ahead(
      clock_of(logs, it.log),
      clock_of(logs, it.other),
      it.least_ms * millisecond,
      it.most_ms * millisecond,
    )
    :in_order(log) => :in_order(evidence
      .filter(it => it.log == log)
      .map(it => Placed { event: it.position, line: it.line }))
  }
}

fn clock_of(logs: [Id], log: Id) -> Size { logs.find(log) else panic("an assumption has no log") }

pub spec fn are_distinct(logs: [Id]) -> Bool {
  every later in 0..logs.size {
    every earlier in 0..later { logs[earlier] != logs[later] }
  }
}

// A rule holds in just the scenarios in which a statement is true.
pub spec fn means(rule: Rule, statement: Statement, logs: [Id], evidence: [Exhibit]) -> Bool {
  every scenario: Scenario {
    if scenario.times.size == logs.size + evidence.size {
      beliefs.holds(scenario, logs.size, rule) == is_true(statement, logs, evidence, scenario.times)
    }
  }
}

// What a statement says, in a person's terms. `logs` has their ids, in the order of their clocks.
pub spec fn is_true(statement: Statement, logs: [Id], evidence: [Exhibit], times: [Int]) -> Bool {
  times.size == logs.size + evidence.size and match statement {
    :close(it) => every a, log in logs {
      every b, other in logs {
        if it.logs.has(log) and it.logs.has(other) { times[b] - times[a] <= it.within_ms * 1000 }
      }
    }
    // A clock that's ahead read zero earlier.
    :ahead(it) => every a, log in logs {
      every b, other in logs {
        if (log, other) == (it.log, it.other) {
          it.least_ms * 1000 <= times[b] - times[a] <= it.most_ms * 1000
        }
      }
    }
    :in_order(log) => every a, above in evidence {
      every b, below in evidence {
        if above.log == log and below.log == log and above.line < below.line {
          times[logs.size + a] < times[logs.size + b]
        }
      }
    }
  }
}
