// An incident's machines, each with its log read.
import ./incident { Id, MachineLog }
import ./logs/lines { ScannedLog, TimedLog }
import ./logs/years
import ./rules/range { millisecond }

// `clock` is its position among the machines, which is how the rules know it.
pub data Machine { key id: Id, clock: Size, name: Text, log: Frozen<TimedLog> }

pub fn read_all(logs: Map<Id, MachineLog>, today: Moment) -> List<Machine> {
  // Each log has a machine and a clock of its own, and is timed by its own lines.
  claim result.size == logs.size and every clock, machine in result {
    MapEntry { key: id, value: log } = logs.entry_list()[clock]
    machine.id == id
      and machine.clock == clock
      and machine.name == log.name
      and machine.log.lines.map(it => it.text) == log.lines[..]
      and machine.log
        == Frozen.of(lines.scan(log.lines).read_times(starting_times(scan_all(logs), today)[clock]))
  }

  scanned = scan_all(logs)
  near = starting_times(scanned, today)

  var found = List<Machine>()
  for id, log in logs {
    timed = Frozen.of(scanned[found.size].read_times(near[found.size]))
    found.push(Machine { id, clock: found.size, name: log.name, log: timed })
  }

  found
}

fn scan_all(logs: Map<Id, MachineLog>) -> List<ScannedLog> {
  logs.map((_, log) => lines.scan(log.lines))
}

// A log that leaves out its year or its date borrows another log's first, or else today's. Beside a
// log that writes its years last, one with no years goes by all of their dates instead.
fn starting_times(logs: [ScannedLog], today: Moment) -> List<Int> {
  now = today.ms() * millisecond
  usual = logs.filter_map(log => log.first_dated()).first() else now
  if not logs.any(log => log.lenders().any(it => it.has_year_last)) { return logs.map(_ => usual) }
  years.first_times(logs, now).map(start => start else usual)
}

// The machine that was chosen as the reference, or else the first.
pub fn reference(all: [Machine], chosen: Id) -> Machine? {
  all.first_where(it => it.id == chosen) else all.first()
}

// Says why a log can't have this name, if it can't. `own` is the log's id, unless it's new.
pub fn name_problem(logs: Map<Id, MachineLog>, name: Str, own: Id?) -> Text? {
  if name.is_blank() { return "Give the machine a name." }
  if logs.any((id, log) => id != own and log.name == name) {
    return "There's already a machine called {name}. To add lines to its log, edit that."
  }

  none
}
