// What a person knows about the clocks, though the logs don't show it.
import ./incident { Id, MachineLog }
import ./rules/range { Range, millisecond }
import ./wording

// A million hours. That's enough for a clock that went back to 1970, and far from overflowing.
pub const longest_ms = 1_000_000 * 3_600_000

pub type Milliseconds = Int where -longest_ms <= it <= longest_ms

// The clocks of these logs were all within so much of one another.
pub data Closeness { logs: List<Id>, within_ms: Milliseconds } where within_ms >= 0

// The clock of `log` was ahead of that of `other` by an amount in this range. Negative is behind.
pub data Measurement { log: Id, other: Id, least_ms: Milliseconds, most_ms: Milliseconds }
  where least_ms <= most_ms

// `in_order` says that each highlighted line of a log came strictly before those below it.
pub type Statement = close(Closeness) | ahead(Measurement) | in_order(Id)

// One that's withdrawn stays on record, and that's all.
pub data Assumption {
  statement: Statement,
  reason: Text = "",
  is_withdrawn: Bool = false,
  // This tells apart the assumptions that have had the same label. See handles.stet.
  serial: Id = 1,
}

pub fn label(id: Int) -> Text { "A{id}" }

pub fn Statement.names(self, log: Id) -> Bool {
  match self {
    :close(it) => it.logs.has(log)
    :ahead(it) => log == it.log or log == it.other
    :in_order(own) => log == own
  }
}

// Whether it has two different logs, where two are needed.
pub fn Statement.says_something(self) -> Bool {
  match self {
    :close(it) => it.logs.any(log => it.logs.any(other => other != log))
    :ahead(it) => it.log != it.other
    :in_order(_) => true
  }
}

// Whether it says something, and only of logs that are there.
pub fn Statement.fits(self, logs: Map<Id, MachineLog>) -> Bool {
  @says_something() and match self {
    :close(it) => it.logs.all(log => logs.has(log))
    :ahead(it) => logs.has(it.log) and logs.has(it.other)
    :in_order(log) => logs.has(log)
  }
}

// What's left of it once a log has gone, which is none if that says nothing.
pub fn Assumption.without_log(self, gone: Id) -> Assumption? {
  claim if not @statement.names(gone) and @statement.says_something() { result == self }
  claim if result is some(left) {
    left == Assumption { ..self, statement: left.statement }
      and left.statement.says_something()
      and every log: Id {
        left.statement.names(log) == (log != gone and @statement.names(log))
      }
  }

  claim if @statement is not :close(_) and @statement.names(gone) { result is none }

  // Close clocks stay as close, for as long as two of them are left.
  claim if @statement is :close(was) {
    if was.logs.any(a => was.logs.any(b => a != b and a != gone and b != gone)) {
      result?.statement is some(:close(now)) and now.within_ms == was.within_ms
    }
  }

  statement: Statement = match @statement {
    :close(it) => :close(Closeness { ..it, logs: it.logs.filter(log => log != gone) })
    else => copy @statement
  }

  if statement.names(gone) or not statement.says_something() { return none }
  Assumption { ..self, statement }
}

// A sentence, with the names that the logs have now.
pub fn Statement.in_words(self, logs: Map<Id, MachineLog>) -> Text {
  require @fits(logs)

  named = wording.series(logs.keys().filter(id => @names(id)).map(id => logs[id].name))
  match self {
    :close(Closeness { within_ms: 0, .. }) | :ahead(Measurement { least_ms: 0, most_ms: 0, .. }) =>
      "The logs of {named} had the same clock."
    :close(it) => "The clocks of {named} were within {wording.length(it.within_ms * millisecond)} of one another."
    :ahead(it) => {
      offset =
        wording.offset(Range { low: it.least_ms * millisecond, high: it.most_ms * millisecond })
      "Compared with the clock of {logs[it.other].name}, that of {logs[it.log].name} was {offset}."
    }
    :in_order(_) => "In the log of {named}, each highlighted line came before those below it."
  }
}
