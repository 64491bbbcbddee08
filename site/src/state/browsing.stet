// Which lines of the logs are on show.
import ../incident { Id }
import ../logs/filtering
import ../machines { Machine }
import ./store

pub var filter = ""
pub var folded = Set<Id>()

task reset_for_another_incident {
  restart on store.open_key

  @filter = ""
  @folded = Set()
}

pub fn set_filter(filter: Str) { @filter = filter }

pub fn toggle_fold(log: Id) {
  if @folded.has(log) { @folded.swap_remove(log) } else { @folded.add(log) }
}

pub fn scroll_to(log: Id, line: Size) { Window.reveal_row("log-{log}", "{line}") }

// Scrolls to a line, even if it's folded or filtered away.
pub fn uncover(machine: Machine, line: Size) {
  @folded.swap_remove(machine.id)
  if not filtering.matching(machine.log, @filter).has(line) { @filter = "" }
  scroll_to(machine.id, line)
}
