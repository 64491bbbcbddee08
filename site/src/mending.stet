// Puts right what a person can get wrong when they edit a saved incident by hand.
import unicode
import ./incident { Id, MachineLog, highest_counted }

// The first log with a name keeps it, and each later one gets the first ending that's free.
pub fn with_own_names(logs: Map<Id, MachineLog>) -> Map<Id, MachineLog> {
  claim incident.have_own_names(result)
  claim every id: Id { result.get(id)?.lines == logs.get(id)?.lines }

  var named = Map<Id, MachineLog>()
  for id, log in logs {
    var name = copy log.name, number = 1
    while incident.has_name(named, name) or (number > 1 and incident.has_name(logs, name)) {
      number += 1
      name = "{log.name} ({number})"
    }

    named[id] = MachineLog { ..log, name }
  }

  named
}

// A counter that's too high to have been counted goes back to just past the ids that were.
pub fn with_room(counter: Id, used: [Id]) -> Id {
  claim result <= highest_counted + 1
  claim if counter <= highest_counted {
    result == counter
  } else {
    every id in used { id < result or id > highest_counted }
  }

  if counter <= highest_counted { return counter }
  (used.filter(id => id <= highest_counted).max() else 0) + 1
}

// The ids in a text such as "see E3", where the letter is "E".
pub fn ids_in(text: Str, letter: Str) -> List<Id> {
  words = unicode.split_where(text, c => not unicode.is_word_char(c))
  words.filter_map(word => Id.of(try word.strip_prefix(letter)?.to_int()))
}
