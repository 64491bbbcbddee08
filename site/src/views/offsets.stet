// How far each machine's clock was from the reference.
import ../incident { Id }
import ../report { Offset }
import ../rules/range { minute }
import ../state/findings
import ../state/store
import ../wording

const notches = 100

pub view ReferencePicker() {
  current: Id = findings.reference?.id else return

  <label class="picker">
    "Compared with"
    <select value={current} on.change={store.change(it => it.reference = value)}>
      for machine in findings.all_machines { <option value={machine.id}>{machine.name}</option> }
    </select>
  </label>
}

pub view OffsetCard(offset: Offset, reference: Str, children: view()) {
  <li class="offset clock-{offset.clock % 6}">
    <span class="machine">{offset.machine}</span>
    <strong>{wording.offset(offset.range)}</strong>
    if advice(offset, reference) is some(text) { <small class="muted advice">{text}</small> }
    children()
  </li>
}

// A link in each direction limits one end of the range.
fn advice(offset: Offset, reference: Str) -> Text? {
  if offset.range.high is none {
    return "To narrow this, link a cause on {reference} to an effect on {offset.machine}."
  }

  if offset.range.low is none {
    return "To narrow this, link a cause on {offset.machine} to an effect on {reference}."
  }

  none
}

// Tries the offsets that the links and the assumptions allow. Where they set no limit, it reaches a
// minute past `likely`.
pub view OffsetSlider(offset: Offset, reference: Str, likely: Int, tried: Int, on.guess: Int) {
  // It runs from high to low, so that the machine's events move the way that it's dragged.
  live high = offset.range.high else (likely + minute)

  // A stamp can be thousands of years off, and that many microseconds times `notches` is no Int.
  live width = i128(@high - (offset.range.low else (likely - minute)))

  notch = Int((i128(@high - tried) * notches + @width / 2) / max(@width, 1))
  text = wording.supposing(offset.machine, tried, reference)

  <div class="slider">
    <input
      type="range"
      min="0"
      max={notches}
      aria-label="Try an offset for {offset.machine}"
      aria-valuetext={text}
      disabled={@width == 0}
      value={notch}
      on.input={on.guess(@high - Int(@width * value / notches))}
    />
    <small class="muted tried">"The dots are drawn {text}."</small>
  </div>
}
