// How far each machine's clock was from the reference.
import ../incident { Id }
import ../report { Offset }
import ../state/findings
import ../state/store
import ../wording

pub view ReferencePicker() {
  current: Id = findings.reference?.id else return

  <label class="picker">
    "Compared with"
    <select value={current} on.change={store.change(it => it.reference = value)}>
      for machine in findings.all_machines { <option value={machine.id}>{machine.name}</option> }
    </select>
  </label>
}

pub view OffsetCard(offset: Offset, reference: Str) {
  <li class="offset clock-{offset.clock % 6}">
    <span class="machine">{offset.machine}</span>
    <strong>{wording.offset(offset.range)}</strong>
    if advice(offset, reference) is some(text) { <small class="muted advice">{text}</small> }
  </li>
}

// A link in each direction limits one end of the range.
fn advice(offset: Offset, reference: Str) -> Text? {
  if offset.range.high is none {
    return "To narrow this, link a cause on {reference} to an effect on {offset.machine}."
  }

  if offset.range.low is none {
    return "To narrow this, link a cause on {offset.machine} to an effect on {reference}."
  }

  none
}
