// The evidence that the person is working on, and the link that they're in the middle of making.
import ../exhibits { Exhibit }
import ../handles { Handle }
import ../incident { Id, Incident }
import ./browsing
import ./findings
import ./store

pub type LinkEnd = cause | effect

var chosen: Handle? = none
var asked_for: LinkEnd? = none

live chosen_id = store.id_of(@chosen)
pub live selected: Exhibit? = findings.evidence.first_where(it => it.id == @chosen_id)

// The end of a link that the next pick gives. The selected evidence is the other end.
pub live sought: LinkEnd? = if @selected is none { none } else { @asked_for }

task clear_for_another_incident {
  restart on store.open_key

  clear()
}

pub fn clear() { select(none) }

fn select(id: Id?) {
  @chosen = store.handle_to(:mark, id)
  @asked_for = none
}

pub fn seek(end: LinkEnd?) { @asked_for = end }

// Highlights a line and selects it.
pub fn pick_line(log: Id, line: Size) { pick_mark(it => it.highlight(log, line)) }

// Picks evidence from outside the logs, and scrolls its log to it. This goes by its id, since a
// file may have put another highlight on its line.
pub fn pick(exhibit: Exhibit) {
  pick_mark(_ => exhibit.id)
  browsing.uncover(findings.all_machines[exhibit.clock], exhibit.line)
}

// If a link is being made, the mark completes it, in the same step to undo.
fn pick_mark(find: fn(edit Incident) -> Id?) {
  (from, end) = (@selected?.id, @sought)
  var found: Id? = none
  store.change(it => {
    found = find(edit it)
    match (found, from, end) {
      (some(cause), some(effect), some(:cause)) => it.link(cause, effect)
      (some(effect), some(cause), some(:effect)) => it.link(cause, effect)
      else => {}
    }
  })

  if found != from { select(found) }
}
