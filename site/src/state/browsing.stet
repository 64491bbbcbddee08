// Which lines of the logs are on show.
import ../exhibits { Exhibit }
import ../incident { Id }
import ./findings
import ./store

pub var filter = ""
pub var folded = Set<Id>()

task reset_for_another_incident {
  restart on store.open_key

  @filter = ""
  @folded = Set()
}

pub fn set_filter(filter: Str) { @filter = filter }

pub fn toggle_fold(log: Id) {
  if @folded.has(log) { @folded.swap_remove(log) } else { @folded.add(log) }
}

pub fn scroll_to(exhibit: Exhibit) { Window.reveal_row("log-{exhibit.log}", "{exhibit.line}") }

// Scrolls to a line, even if it's folded or filtered away.
pub fn uncover(exhibit: Exhibit) {
  @folded.swap_remove(exhibit.log)
  log = findings.all_machines[exhibit.clock].log
  if not log.matching(@filter).has(exhibit.line) { @filter = "" }
  scroll_to(exhibit)
}
