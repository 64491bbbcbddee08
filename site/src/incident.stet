// All that a person has entered about one outage. This is what's saved, and the rest is derived.
import json { Json }
import unicode
import ./arrangements { Arrangement }
import ./assumptions { Assumption, Statement }
import ./mending

pub type Id = Int where it >= 1

// Nobody gets this far by counting, so only a hand-edited file has a higher id or counter.
pub const highest_counted = Int.max_value() / 2

// One machine's log.
pub data MachineLog { name: Text, lines: Frozen<List<Text>> }

// A highlighted line, counted from 0.
pub data Mark { log: Id, line: Size, note: Text = "" }

// One mark must have come before another. A link that's withdrawn stays on record, and that's all.
pub data MarkLink { cause: Id, effect: Id, is_withdrawn: Bool = false }

pub type MarkLinks { pub readonly all: List<MarkLink> = [] }
  // No link is there twice, so its two ends are enough to name it.
  claim every later in 0..@all.size {
    every earlier in 0..later {
      not @all[earlier].joins(@all[later].cause, @all[later].effect)
    }
  }

// They're saved as a plain list, in which a file may repeat a link. That's read as one link, which
// stands if any of its copies does, so that no cause is lost.
pub MarkLinks is StandIn {
  fn stand_in(self) -> List<MarkLink> { copy @all }

  fn from_stand_in(take saved: List<MarkLink>) -> MarkLinks? {
    claim result is not none

    // No link is made up or lost, and one that stands in the file still stands.
    claim if result is some(found) {
      found.all.all(link => saved.has(link)) and every link in saved {
        found.all.has(link) or found.all.has(MarkLink { ..link, is_withdrawn: false })
      }
    }

    var merged = MarkLinks {}
    for link in saved {
      match merged.find(link.cause, link.effect) {
        some(at) => if not link.is_withdrawn { merged.all[at].is_withdrawn = false }
        none => merged.all.push(link)
      }
    }

    merged
  }
}

pub type Incident {
  pub title: Text = "",
  pub readonly created: Moment,
  pub readonly logs: Map<Id, MachineLog> = Map(),
  pub readonly marks: Map<Id, Mark> = Map(),
  pub readonly links: MarkLinks = MarkLinks {},
  pub readonly assumptions: Map<Id, Assumption> = Map(),
  // The newest is first, and outranks the others.
  pub readonly arrangements: List<Arrangement> = [],
  // The log whose clock the others are compared with. If it has gone, that's the first log.
  pub reference: Id = 1,
  // A removed id isn't used again, since a note may mention one, as in "see E3". Only Undo frees
  // one, and it takes back any such note first. handles.stet says which it frees, and why.
  next_mark: Id = 1,
  next_assumption: Id = 1,
  next_log: Id = 1,
  next_serial: Id = 1,
}
  claim every id, _ in @logs { id < @next_log or id > highest_counted }
  claim every id, _ in @marks { id < @next_mark or id > highest_counted }
  claim every id, _ in @assumptions { id < @next_assumption or id > highest_counted }
  claim have_own_names(@logs)
  // Every mark is on a line that's there, and every link joins two marks that are.
  claim every _, mark in @marks {
    @logs.get(mark.log) is some(log) and mark.line < log.lines.size
  }
  claim every link in @links.all {
    link.cause != link.effect and @marks.has(link.cause) and @marks.has(link.effect)
  }
  claim every _, assumption in @assumptions { assumption.statement.fits(@logs) }
  // So a new highlight never inherits a place, even if it gets an id that was once used.
  claim every arrangement in @arrangements { arrangement.all(id => @marks.has(id)) }

pub spec fn have_own_names(logs: Map<Id, MachineLog>) -> Bool {
  every id, log in logs {
    every other_id, other in logs { id == other_id or log.name != other.name }
  }
}

pub fn has_name(logs: Map<Id, MachineLog>, name: Str) -> Bool {
  logs.any((_, log) => log.name == name)
}

// An incident as a file holds it, which a person may have edited. One that breaks these claims is
// refused, and anything else is mended as it's read.
pub type SavedIncident {
  title: Text = "",
  created: Moment,
  logs: Map<Id, MachineLog> = Map(),
  marks: Map<Id, Mark> = Map(),
  links: MarkLinks = MarkLinks {},
  assumptions: Map<Id, Assumption> = Map(),
  arrangements: List<Arrangement> = [],
  reference: Id = 1,
  next_log: Id = 1,
  next_mark: Id = 1,
  next_assumption: Id = 1,
  next_serial: Id = 1,
}
  claim every id, _ in @logs { id < @next_log or id > highest_counted }
  claim every id, _ in @marks { id < @next_mark or id > highest_counted }
  claim every id, _ in @assumptions { id < @next_assumption or id > highest_counted }
  claim every _, mark in @marks {
    @logs.get(mark.log) is some(log) and mark.line < log.lines.size
  }
  claim every link in @links.all {
    link.cause != link.effect and @marks.has(link.cause) and @marks.has(link.effect)
  }
  claim every _, assumption in @assumptions { assumption.statement.fits(@logs) }

pub SavedIncident is Json

// The ids that its title, its notes and its reasons mention after a letter.
fn SavedIncident.mentioned(self, letter: Str) -> List<Id> {
  texts = @marks.map((_, it) => it.note) + @assumptions.map((_, it) => it.reason) + [@title]
  texts.flat_map(text => mending.ids_in(text, letter))
}

pub Incident is StandIn {
  fn stand_in(self) -> SavedIncident {
    Incident {
      title,
      created,
      logs,
      marks,
      links,
      assumptions,
      arrangements: arranged,
      reference,
      next_log,
      next_mark,
      next_assumption,
      next_serial,
    } = copy self

    SavedIncident {
      title,
      created,
      logs,
      marks,
      links,
      assumptions,
      arrangements: arranged,
      reference,
      next_log,
      next_mark,
      next_assumption,
      next_serial,
    }
  }

  fn from_stand_in(take saved: SavedIncident) -> Incident? {
    // Every line, highlight, note, link and assumption is kept, under the id that it had.
    claim result is some(found)
      and (found.title, found.marks, found.links) == (saved.title, saved.marks, saved.links)
      and found.assumptions == saved.assumptions
      and every id: Id { found.logs.get(id)?.lines == saved.logs.get(id)?.lines }

    // Half of all the ids are still to come.
    claim result is some(found)
      and max(max(found.next_log, found.next_mark), found.next_assumption) <= highest_counted + 1
      and found.next_serial <= highest_counted + 1

    Incident {
      title: saved.title,
      created: saved.created,
      logs: mending.with_own_names(saved.logs),
      marks: saved.marks,
      links: saved.links,
      assumptions: saved.assumptions,
      arrangements: arrangements.among(saved.arrangements, saved.marks.keys()),
      reference: saved.reference,
      next_log: mending.with_room(saved.next_log, saved.logs.keys() + [saved.reference]),
      next_mark: mending.with_room(saved.next_mark, saved.marks.keys() + saved.mentioned("E")),
      next_assumption: mending.with_room(
        saved.next_assumption,
        saved.assumptions.keys() + saved.mentioned("A"),
      ),
      next_serial: mending.with_room(
        saved.next_serial,
        saved.assumptions.map((_, it) => it.serial),
      ),
    }
  }
}

pub fn Incident.new(created: Moment) -> Incident { Incident { created } }

// For Undo and Redo. All that was entered is as it was in that version, but no log's id and no
// assumption's serial is freed.
pub fn Incident.return_to(edit self, version: Incident) {
  claim identical(self, Incident { ..version, next_log: @next_log, next_serial: @next_serial })
  claim @next_log >= old @next_log and @next_serial >= old @next_serial

  self = Incident {
    ..version,
    next_log: max(@next_log, version.next_log),
    next_serial: max(@next_serial, version.next_serial),
  }
}

pub fn Incident.heading(self) -> Text {
  if @title.is_blank() { "Untitled incident" } else { @title.trim() }
}

// The heading as the start of a file's name, as in "checkout-down".
pub fn Incident.file_stem(self) -> Text {
  var spaced = ""
  for c in unicode.lower(@heading()).chars {
    spaced.push_char(if unicode.is_word_char(c) { c } else { ' ' })
  }

  if spaced.is_blank() { "incident" } else { spaced.words().list().join("-") }
}

// Only an id that was put in a file by hand can be in the way.
fn first_free<T>(taken: Map<Id, T>, from: Id) -> Id {
  var id = from
  while taken.has(id) { id += 1 }
  id
}

pub fn Incident.add_log(edit self, name: Str, take lines: List<Text>) -> ignorable Id {
  require not has_name(@logs, name)
  claim old @next_log <= result < @next_log and not (old @logs).has(result)
  claim @logs.get(result) is some(log) and log.name == name and log.lines[..] == old lines
  claim every other: Id {
    other == result or @logs.get(other) == (old @logs).get(other)
  }

  claim identical(self, Incident { ..old self, logs: @logs, next_log: @next_log })

  id = first_free(@logs, @next_log)
  @next_log = id + 1
  @logs[id] = MachineLog { name, lines: Frozen.of(lines) }
  id
}

// Lines are only ever added at the end, so that marks stay on theirs.
pub fn Incident.extend_log(edit self, id: Id, name: Str, more: [Text]) {
  require @logs.has(id) and @logs.all((other, log) => other == id or log.name != name)
  claim @logs.get(id) is some(log)
    and log.name == name
    and log.lines[..] == (old @logs)[id].lines[..] + more

  claim every other: Id { other == id or @logs.get(other) == (old @logs).get(other) }
  claim identical(self, Incident { ..old self, logs: @logs })

  @logs[id] = MachineLog { name, lines: Frozen.of(@logs[id].lines.list() + more) }
}

pub fn Incident.remove_log(edit self, id: Id) {
  claim every other: Id {
    @logs.get(other) == if other == id { none } else { (old @logs).get(other) }
  }

  claim every other, mark in old @marks { mark.log == id or @marks.get(other) == mark }
  claim every other, mark in @marks { (old @marks).get(other) == mark }
  claim @links.all == (old @links.all).filter(it => @marks.has(it.cause) and @marks.has(it.effect))
  claim every other: Id {
    @assumptions.get(other) == (old @assumptions).get(other)?.without_log(id)
  }

  claim @arrangements == arrangements.among(old @arrangements, @marks.keys())
  claim identical(self, Incident {
    ..old self,
    logs: @logs,
    marks: @marks,
    links: @links,
    assumptions: @assumptions,
    arrangements: @arrangements,
  })

  var kept = Map<Id, Assumption>()
  for other, assumption in @assumptions {
    invariant every _, it in kept { it.statement.fits(@logs) and not it.statement.names(id) }

    if assumption.without_log(id) is some(left) { kept[other] = left }
  }

  @assumptions = kept
  @logs.retain((other, _) => other != id)
  @marks.retain((_, mark) => mark.log != id)
  @links.all = @links.all.filter(link => @marks.has(link.cause) and @marks.has(link.effect))
  @arrangements = arrangements.among(@arrangements, @marks.keys())
}

fn Incident.mark_at(self, log: Id, line: Int) -> Id? {
  for id, mark in @marks {
    if mark.log == log and mark.line == line { return id }
  }

  none
}

// Returns the line's mark, which is new unless it had one. It's none if there's no such line.
pub fn Incident.highlight(edit self, log: Id, line: Size) -> Id? {
  claim (result is not none) == (@logs.get(log) is some(found) and line < found.lines.size)
  claim if result is some(id) {
    @marks.get(id) is some(mark) and mark.log == log and mark.line == line
  }

  claim every other, mark in old @marks { @marks.get(other) == mark }
  claim every id, _ in @marks {
    (old @marks).has(id) or (id == result and id >= old @next_mark)
  }

  claim if (old @marks).any((_, it) => it.log == log and it.line == line) {
    identical(self, old self)
  }

  claim @next_mark >= old @next_mark
  claim identical(self, Incident { ..old self, marks: @marks, next_mark: @next_mark })

  if @mark_at(log, line) is some(existing) { return existing }
  if line >= (try @logs.get(log)).lines.size { return none }
  id = first_free(@marks, @next_mark)
  @next_mark = id + 1
  @marks[id] = Mark { log, line }
  id
}

pub fn Incident.set_note(edit self, id: Id, note: Str) {
  claim every other: Id {
    @marks.get(other)
      == (old @marks).get(other).map(it => if other == id { Mark { ..it, note } } else { it })
  }

  claim identical(self, Incident { ..old self, marks: @marks })

  if edit @marks.get(id) is some(mark) { mark.note = note }
}

pub fn Incident.remove_mark(edit self, id: Id) {
  claim every link in old @links.all {
    link.cause == id or link.effect == id or @links.all.has(link)
  }

  claim every link in @links.all { (old @links.all).has(link) }
  claim every other: Id {
    @marks.get(other) == if other == id { none } else { (old @marks).get(other) }
  }

  claim @arrangements == arrangements.among(old @arrangements, @marks.keys())
  claim identical(self, Incident {
    ..old self,
    marks: @marks,
    links: @links,
    arrangements: @arrangements,
  })

  @links.all.retain(link => link.cause != id and link.effect != id)
  @marks.retain((other, _) => other != id)
  @arrangements = arrangements.among(@arrangements, @marks.keys())
}

fn MarkLink.joins(self, cause: Id, effect: Id) -> Bool { @cause == cause and @effect == effect }

fn MarkLinks.find(self, cause: Id, effect: Id) -> Size? {
  @all.find_where(link => link.joins(cause, effect))
}

// All but one link, in their order.
spec fn MarkLinks.besides(self, cause: Id, effect: Id) -> [MarkLink] {
  @all.filter(it => it.cause != cause or it.effect != effect)
}

// Making a link again only restores it. A link that contradicts others is accepted, since it may be
// one of those that's wrong.
pub fn Incident.link(edit self, cause: Id, effect: Id) {
  claim @links.all.has(MarkLink { cause, effect })
    == (cause != effect and @marks.has(cause) and @marks.has(effect))
  claim @links.besides(cause, effect) == (old @links).besides(cause, effect)
  claim identical(self, Incident { ..old self, links: @links })

  if cause == effect or not @marks.has(cause) or not @marks.has(effect) { return }
  match @links.find(cause, effect) {
    some(at) => @links.all[at].is_withdrawn = false
    none => @links.all.push(MarkLink { cause, effect })
  }
}

pub fn Incident.withdraw(edit self, cause: Id, effect: Id) {
  claim not @links.all.has(MarkLink { cause, effect })
  claim @links.all.has(MarkLink { cause, effect, is_withdrawn: true })
    == (old @links.all).any(it => it.cause == cause and it.effect == effect)
  claim @links.besides(cause, effect) == (old @links).besides(cause, effect)
  claim identical(self, Incident { ..old self, links: @links })

  at = @links.find(cause, effect) else return
  @links.all[at].is_withdrawn = true
}

pub fn Incident.unlink(edit self, cause: Id, effect: Id) {
  claim @links.all == (old @links).besides(cause, effect)
  claim identical(self, Incident { ..old self, links: @links })

  @links.all.retain(link => not link.joins(cause, effect))
}

// An assumption that contradicts others is accepted, as a link is.
pub fn Incident.assume(edit self, statement: Statement, reason: Str) -> ignorable Id {
  require statement.fits(@logs)
  claim old @next_assumption <= result < @next_assumption and not (old @assumptions).has(result)
  claim @assumptions.get(result) == Assumption { statement, reason, serial: old @next_serial }
  claim @next_serial > old @next_serial
  claim @keeps_others(old self, result)

  id = first_free(@assumptions, @next_assumption)
  @next_assumption = id + 1
  @assumptions[id] = Assumption { statement, reason, serial: @next_serial }
  @next_serial += 1
  id
}

// One that's withdrawn stays so.
pub fn Incident.restate(edit self, id: Id, statement: Statement, reason: Str) {
  require statement.fits(@logs)
  claim @assumptions.get(id)
    == (old @assumptions).get(id).map(it => Assumption { ..it, statement, reason })
  claim @keeps_others(old self, id)

  if edit @assumptions.get(id) is some(it) { it = Assumption { ..it, statement, reason } }
}

pub fn Incident.set_withdrawn(edit self, id: Id, is_withdrawn: Bool) {
  claim @assumptions.get(id)
    == (old @assumptions).get(id).map(it => Assumption { ..it, is_withdrawn })
  claim @keeps_others(old self, id)

  if edit @assumptions.get(id) is some(it) { it.is_withdrawn = is_withdrawn }
}

pub fn Incident.remove_assumption(edit self, id: Id) {
  claim not @assumptions.has(id) and @keeps_others(old self, id)

  @assumptions.retain((other, _) => other != id)
}

// `step` has all the events of one step, in the order that's wanted.
pub fn Incident.arrange(edit self, step: [Id]) {
  require step.all(id => @marks.has(id))
  claim @arrangements.first() is some(newest) and newest[..] == step
  claim identical(self, Incident { ..old self, arrangements: @arrangements })

  @arrangements = arrangements.adding(@arrangements, step)
}

pub fn Incident.reset_order(edit self, step: [Id]) {
  claim every it in @arrangements { not arrangements.bears_on(it, step) }
  claim identical(self, Incident { ..old self, arrangements: @arrangements })

  @arrangements = arrangements.resetting(@arrangements, step)
}

// Nothing has changed but one assumption, and no label or serial has been freed.
spec fn Incident.keeps_others(self, before: Incident, id: Id) -> Bool {
  identical(self, Incident {
    ..before,
    assumptions: @assumptions,
    next_assumption: @next_assumption,
    next_serial: @next_serial,
  })
    and @next_assumption >= before.next_assumption
    and @next_serial >= before.next_serial
    and every other: Id {
      other == id or @assumptions.get(other) == before.assumptions.get(other)
    }
}
