// Turns files that are given together into a log each, so that they don't share a clock.
import unicode
import ./incident { Id, MachineLog }
import ./logs/lines
import ./logs/pastes
import ./machines

pub const no_stamps = "No timestamps were found. At least one line needs a time such as 02:14:07."

// `text` is none if the file couldn't be read.
pub data LogFile { name: Text, text: Text? }

// For each file that can't be added, its name and why.
pub data Refused { reasons: List<Text> }

pub fn LogFile.machine_name(self) -> Str { @name.strip_suffix(".log") else @name }

// The new logs for these files. If one can't be added, there are none.
pub fn as_logs(files: [LogFile], existing: Map<Id, MachineLog>) -> List<MachineLog> {
  claim if succeeds {
    result.size == files.size and every i, log in result {
      files[i].text is some(text) and log.lines[..] == pastes.split(text)
    }
  }

  var logs = List<MachineLog>(), reasons = List<Text>()
  for file in files {
    text = file.text else {
      reasons.push("{file.name}: It couldn't be read.")
      continue
    }

    log = MachineLog {
      name: unicode.trim(file.machine_name()),
      lines: Frozen.of(pastes.split(text)),
    }

    match problem(log, existing, logs) {
      some(reason) => reasons.push("{file.name}: {reason}")
      none => logs.push(log)
    }
  }

  if not reasons.is_empty() { fail Refused { reasons } }
  logs
}

fn problem(log: MachineLog, existing: Map<Id, MachineLog>, earlier: [MachineLog]) -> Text? {
  if machines.name_problem(existing, log.name, none) is some(reason) { return reason }
  if earlier.any(it => it.name == log.name) { return "Another file has the name {log.name} too." }
  if lines.has_stamp(log.lines) { none } else { no_stamps }
}

// A page test can't make a file that's unreadable.
test "a file that can't be read keeps the others out" {
  files = [LogFile { name: "web.log", text: "10:00:00 a" }, LogFile { name: "db.log", text: none }]
  expect as_logs(files, Map()) fails Refused { reasons: ["db.log: It couldn't be read."] }
}
