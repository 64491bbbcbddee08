// The evidence that the person is working on, and the link that they're in the middle of making.
import ../exhibits { Exhibit }
import ../incident { Id, Incident }
import ./browsing
import ./findings
import ./store

pub type LinkEnd = cause | effect

var chosen: Id? = none
var asked_for: LinkEnd? = none

// It's none once the mark has gone, however that happened.
pub live selected: Exhibit? = findings.evidence.first_where(it => it.id == @chosen)

// The end of a link that the next pick gives. The selected evidence is the other end.
pub live sought: LinkEnd? = if @selected is none { none } else { @asked_for }

task clear_for_another_incident {
  restart on store.open_key

  clear()
}

pub fn clear() { select(none) }

fn select(id: Id?) {
  @chosen = id
  @asked_for = none
}

pub fn seek(end: LinkEnd?) { @asked_for = end }

// Highlights a line and selects it. If a link is being made, that line completes it.
pub fn pick_line(log: Id, line: Size) {
  (from, end) = (@selected?.id, @sought)
  if from is not none and store.current.mark_at(log, line) == from { return }

  store.change(it => {
    picked = it.highlight(log, line) else return
    match (from, end) {
      (some(effect), some(:cause)) => it.link(picked, effect)
      (some(cause), some(:effect)) => it.link(cause, picked)
      else => {}
    }
  })

  select(store.current.mark_at(log, line))
}

// Picks evidence from outside the logs, and scrolls its log to it.
pub fn pick(exhibit: Exhibit) {
  pick_line(exhibit.log, exhibit.line)
  browsing.uncover(exhibit)
}
