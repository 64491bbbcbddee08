// What's typed into the form for an assumption, and what that states.
import ./assumptions { Closeness, Measurement, Milliseconds, Statement }
import ./incident { Id, MachineLog }
import ./lengths

pub table Kind | title: Str {
  close        | "Close clocks"
  ahead        | "A measured offset"
  in_order     | "Lines in order"
}

// It has the fields of every kind, so that trying another kind loses nothing.
pub data Form {
  kind: Kind = :close,
  logs: List<Id> = [],
  within: Text = "",
  log: Id,
  other: Id,
  least: Text = "",
  most: Text = "",
}

pub data Refused { reason: Text }

// The form, filled in with a statement.
pub fn Form.showing(self, statement: Statement) -> Form {
  match statement {
    :close(it) => Form { ..self, kind: :close, logs: it.logs, within: lengths.write(it.within_ms) }
    :ahead(it) => Form {
      ..self,
      kind: :ahead,
      log: it.log,
      other: it.other,
      least: lengths.write(it.least_ms),
      most: lengths.write(it.most_ms),
    }
    :in_order(log) => Form { ..self, kind: :in_order, log }
  }
}

pub fn Form.read(self, logs: Map<Id, MachineLog>) -> Statement {
  claim if succeeds { result.fits(logs) }

  statement: Statement = match @kind {
    :close => :close(@closeness(logs))
    :ahead => :ahead(@measurement())
    :in_order => :in_order(@log)
  }

  if not statement.says_something() {
    fail Refused { reason: "Choose at least two different logs." }
  }

  if not statement.fits(logs) {
    fail Refused { reason: "That log has been removed. Choose another." }
  }

  statement
}

// Another tab may have removed a log since it was chosen, and then the form no longer shows it.
fn Form.closeness(self, logs: Map<Id, MachineLog>) -> Closeness {
  within_ms = length_in("Within", @within)
  if within_ms < 0 { fail Refused { reason: "“Within” can't be negative." } }
  Closeness { logs: logs.keys().filter(id => @logs.has(id)), within_ms }
}

fn Form.measurement(self) -> Measurement {
  (least_ms, most_ms) = (length_in("From", @least), length_in("To", @most))
  if least_ms > most_ms {
    fail Refused { reason: "The range is reversed. “From” can't be further ahead than “To”." }
  }

  Measurement { log: @log, other: @other, least_ms, most_ms }
}

fn length_in(field: Str, typed: Str) -> Milliseconds {
  lengths.read(typed) catch problem {
    fail Refused { reason: "The length in “{field}” {problem.advice}" }
  }
}
