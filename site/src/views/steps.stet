// The timeline, as a list of steps.
import icons { Icon }
import ../exhibits { label }
import ../listing { Direction }
import ../report { Entry, Report, labels }
import ../rules/clocks { Clocks }
import ../state/selection
import ../state/store
import ../wording { Dial }
import ./evidence { Quote, Tag }

pub view Steps(shown: Report, believed: Clocks) {
  <ol class="steps">
    for i, step in shown.steps() key i {
      <li class="step" class.uncertain={step.size > 1}>
        <span class="count" aria-hidden="true">"{i + 1}"</span>
        // This gets the focus when Reset order goes.
        <div class="entries" tabindex="-1">
          if step.size > 1 {
            <p class="doubt">
              <Icon name={icons.shuffle}/>"These {step.size} events can't all be put in order"
            </p>
          }
          if shown.by_hand.has(i + 1) {
            <p class="arranged">
              <span class="by-hand"><Icon name={icons.hand}/>"Arranged by hand"</span>
              <button
                class="small"
                aria-label="Reset order of step {i + 1}"
                on.click={store.change(it => it.reset_order(listing.ids_of(step)))}
              >
                "Reset order"
              </button>
            </p>
          }
          for at, entry in step key entry.exhibit.id {
            <EntryRow entry={entry} dial={shown.dial} believed={believed}>
              if step.size > 1 { <Moves step={step} at={at} believed={believed}/> }
            </EntryRow>
          }
        </div>
      </li>
    }
  </ol>
}

view EntryRow(entry: Entry, dial: Dial, believed: Clocks, children: view()) {
  <div class="entry">
    <p class="facts">
      <span class="when">{dial.span(entry.time)}</span>
      if not entry.causes.is_empty() {
        <span class="causes">"caused by {labels(entry.causes)}"</span>
      }
      if selection.selected is some(other) and other.id != entry.exhibit.id {
        <span class="relative">
          "{wording.delay(believed.delay(other.position, entry.exhibit.position))} "
          <Tag exhibit={other}/>
          if entry.assumed.has(other.id) { " only by assumption" }
        </span>
      }
    </p>
    <Quote exhibit={entry.exhibit}/>
    if not entry.unordered.is_empty() {
      <p class="unordered">"Can't be put in order with {labels(entry.unordered)}"</p>
    }
    if not entry.assumed.is_empty() {
      <p class="assumed">"Ordered only by assumption with {labels(entry.assumed)}"</p>
    }
    children()
  </div>
}

view Moves(step: [Entry], at: Size, believed: Clocks) {
  // A disabled button can't keep the focus. The other would undo the move if Enter were pressed
  // once too often, so the group takes it.
  fn move(direction: Direction) {
    group = "move-{step[at].exhibit.id}"
    order = listing.moved(step, believed, at, direction)
    can_go_on = listing.can_move(order, believed, Size(at + direction.offset), direction)
    store.change(it => it.arrange(listing.ids_of(order)))
    Window.focus(if can_go_on { "{group}-{direction.name}" } else { group })
  }

  id = step[at].exhibit.id

  <div id="move-{id}" class="moves" role="group" aria-label="Move {label(id)}" tabindex="-1">
    if at > 0 and not listing.can_move(step, believed, at, :up) {
      <span class="held">"Must stay below {label(step[at - 1].exhibit.id)}"</span>
    }
    for direction in Direction.all key direction {
      <button
        id="move-{id}-{direction.name}"
        class="ghost small"
        aria-label="Move {direction.name} {label(id)}"
        disabled={not listing.can_move(step, believed, at, direction)}
        on.click={move(direction)}
      >
        <Icon name={if direction is :up { icons.arrow_up } else { icons.arrow_down }}/>
        "Move {direction.name}"
      </button>
    }
  </div>
}
