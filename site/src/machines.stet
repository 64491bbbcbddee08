// An incident's machines, each with its log read.
import ./incident { Id, MachineLog }
import ./logs/lines { ScannedLog, TimedLog }
import ./logs/years

// `clock` is its position among the machines, which is how the rules know it.
pub data Machine { key id: Id, clock: Size, name: Text, log: Frozen<TimedLog> }

pub fn read_all(logs: Map<Id, MachineLog>, begun: Moment) -> List<Machine> {
  // Each log has a machine and a clock of its own. It's timed by its own stamps, from a starting
  // time that all the logs have a say in, since it may leave out its year or its date.
  spec starts = years.starting_times(scan_all(logs), begun)
  claim result.size == logs.size and every clock, machine in result {
    MapEntry { key: id, value: log } = logs.entry_list()[clock]
    machine.id == id
      and machine.clock == clock
      and machine.name == log.name
      and machine.log.lines.map(it => it.text) == log.lines[..]
      and machine.log == Frozen.of(lines.scan(log.lines).read_times(starts[clock]))
  }

  scanned = scan_all(logs)
  near = years.starting_times(scanned, begun)

  var found = List<Machine>()
  for id, log in logs {
    timed = Frozen.of(scanned[found.size].read_times(near[found.size]))
    found.push(Machine { id, clock: found.size, name: log.name, log: timed })
  }

  found
}

fn scan_all(logs: Map<Id, MachineLog>) -> List<ScannedLog> {
  logs.map((_, log) => lines.scan(log.lines))
}

// The machine that was chosen as the reference, or else the first.
pub fn reference(all: [Machine], chosen: Id) -> Machine? {
  all.first_where(it => it.id == chosen) else all.first()
}

// Says why a log can't have this name, if it can't. `own` is the log's id, unless it's new.
pub fn name_problem(logs: Map<Id, MachineLog>, name: Str, own: Id?) -> Text? {
  if name.is_blank() { return "Give the machine a name." }
  if logs.any((id, log) => id != own and log.name == name) {
    return "There's already a machine called {name}. To add lines to its log, edit that."
  }

  none
}
