// Tells whether a thing is still the one that was picked.
//
// A form or a half-made link stays open while another tab changes the incident, and by then its id
// may belong to something else. Every incident counts its ids from 1, and Undo sets two of its four
// counters back, so that the labels that people see have no gaps:
//
//   counter           gives                    Undo sets it back
//   next_log          a log's id               no
//   next_mark         a mark's label, E1       yes
//   next_assumption   an assumption's, A1      yes
//   next_serial       an assumption's serial   no
//
// So a handle has the incident's key, the id, and whatever tells the thing from a later one with
// that id. It's compared with the incident as it is now. That way it doesn't matter which changes a
// tab slept through, and a thing that Undo or Redo brings back is found again.
import ./incident { Id, Incident }

pub type Kind = log | mark | assumption

// What no edit changes. A log's id is enough, and a mark that's on the same line is as good as the
// same mark. All that an assumption says can be edited, so it has a serial.
type Identity = log | mark(log: Id, line: Size) | assumption(serial: Id)

pub type Handle { incident_key: Text, kind: Kind, id: Id, identity: Identity }

// `key` is the one that the incident is stored under. It's none if there's no such thing.
pub fn Handle.to(kind: Kind, id: Id, key: Str, outage: Incident) -> Handle? {
  Handle { incident_key: key, kind, id, identity: try identity_of(kind, id, outage) }
}

// Its id, so long as that very thing is in this incident.
pub fn Handle.id_in(self, key: Str, outage: Incident) -> Id? {
  if key == @incident_key and identity_of(@kind, @id, outage) == @identity { @id } else { none }
}

fn identity_of(kind: Kind, id: Id, outage: Incident) -> Identity? {
  match kind {
    :log => if outage.logs.has(id) { Identity.log } else { none }
    :mark => outage.marks.get(id).map(it => Identity.mark(it.log, it.line))
    :assumption => Identity.assumption(try outage.assumptions.get(id)?.serial)
  }
}
