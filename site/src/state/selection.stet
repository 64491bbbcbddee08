// The evidence that the person is working on.
import ../exhibits { Exhibit }
import ../incident { Id }
import ./findings
import ./store

var chosen: Id? = none

// It's none once the mark has gone, however that happened.
pub live selected: Exhibit? = findings.evidence.first_where(it => it.id == @chosen)

task clear_for_another_incident {
  restart on store.open_key

  clear()
}

pub fn clear() { @chosen = none }

pub fn pick(id: Id) { @chosen = id }

pub fn pick_line(log: Id, line: Size) {
  store.change(it => { _ = it.highlight(log, line) })
  @chosen = store.current.mark_at(log, line)
}
