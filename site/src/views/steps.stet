// The timeline, as a list of steps.
import icons { Icon }
import ../report { Entry, Report, labels }
import ../rules/clocks { Clocks }
import ../state/selection
import ../wording { Dial }
import ./evidence { Quote, Tag }

pub view Steps(shown: Report, believed: Clocks) {
  <ol class="steps">
    for i, step in shown.steps() key i {
      <li class="step" class.uncertain={step.size > 1}>
        <span class="count" aria-hidden="true">"{i + 1}"</span>
        <div class="entries">
          if step.size > 1 {
            <p class="doubt">
              <Icon name={icons.shuffle}/>"These {step.size} events can't all be put in order"
            </p>
          }
          for entry in step key entry.exhibit.id {
            <EntryRow entry={entry} dial={shown.dial} believed={believed}/>
          }
        </div>
      </li>
    }
  </ol>
}

view EntryRow(entry: Entry, dial: Dial, believed: Clocks) {
  <div class="entry">
    <p class="facts">
      <span class="when">{dial.span(entry.time)}</span>
      if not entry.causes.is_empty() {
        <span class="causes">"caused by {labels(entry.causes)}"</span>
      }
      if selection.selected is some(other) and other.id != entry.exhibit.id {
        <span class="relative">
          "{wording.delay(believed.delay(other.position, entry.exhibit.position))} "
          <Tag exhibit={other}/>
          if entry.assumed.has(other.id) { " only by assumption" }
        </span>
      }
    </p>
    <Quote exhibit={entry.exhibit}/>
    if not entry.unordered.is_empty() {
      <p class="unordered">"Can't be put in order with {labels(entry.unordered)}"</p>
    }
    if not entry.assumed.is_empty() {
      <p class="assumed">"Ordered only by assumption with {labels(entry.assumed)}"</p>
    }
  </div>
}
