// Puts right what a person can get wrong when they edit a saved incident by hand.
import ./incident { Id, MachineLog }

// The first log with a name keeps it, and each later one gets the first ending that's free.
pub fn with_own_names(logs: Map<Id, MachineLog>) -> Map<Id, MachineLog> {
  claim incident.have_own_names(result)
  claim every id: Id { result.get(id)?.lines == logs.get(id)?.lines }

  var named = Map<Id, MachineLog>()
  for id, log in logs {
    var name = copy log.name, number = 1
    while incident.has_name(named, name) or (number > 1 and incident.has_name(logs, name)) {
      number += 1
      name = "{log.name} ({number})"
    }

    named[id] = MachineLog { ..log, name }
  }

  named
}
