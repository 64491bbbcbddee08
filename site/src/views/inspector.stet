// The panel under the logs, for working on the selected line.
import icons { Icon }
import ../exhibits { Exhibit, label }
import ../state/findings
import ../state/selection
import ../state/store
import ../wording { Dial }
import ./evidence { Tag }

pub view Inspector() {
  <aside
    class="inspector"
    class.idle={selection.selected is none}
    aria-label="Selected line"
    tabindex="-1"
  >
    if selection.selected is some(exhibit) and selection.sought is some(end) {
      <LinkPrompt exhibit={exhibit} sought={end}/>
    } else if selection.selected is some(exhibit) {
      <Editor key={exhibit.id} exhibit={exhibit}/>
    } else {
      <p class="muted hint">
        <Icon name={icons.highlighter}/>"Click a telling line to highlight it."
      </p>
    }
  </aside>
}

view LinkPrompt(exhibit: Exhibit, sought: selection.LinkEnd) {
  <div class="prompt">
    <p role="status">
      "Click a line that must have come "
      <strong>
        if sought is :cause { "before " } else { "after " }
      </strong>
      <Tag exhibit={exhibit}/>
    </p>
    <button class="small" autofocus on.click={selection.seek(none)}>"Cancel link"</button>
  </div>
}

view Editor(exhibit: Exhibit) {
  zone = findings.all_machines.get(exhibit.clock)?.log.zone else 0
  dial = Dial.around(exhibit.reading.low else exhibit.reading.high else 0, zone)

  <div class="heading">
    <Tag exhibit={exhibit}/>
    <strong>{exhibit.source()}</strong>
    <small class="muted reading">
      "{dial.span(exhibit.reading)} by its own clock"
      if exhibit.stamp is none { ", going by the lines around it" }
    </small>
    <button class="ghost icon small" aria-label="Deselect" on.click={selection.clear()}>
      <Icon name={icons.x}/>
    </button>
  </div>
  <textarea
    id="note"
    rows="1"
    aria-label="Note on {label(exhibit.id)}"
    placeholder="What does this line tell you?"
    value={exhibit.note}
    on.focus={store.enter_field()}
    on.input={store.change(it => it.set_note(exhibit.id, value), typed_in: :note(exhibit.id))}
  ></textarea>
  <div class="actions">
    <button class="small" on.click={selection.seek(:cause)}>
      <Icon name={icons.arrow_left}/>"Caused by…"
    </button>
    <button class="small" on.click={selection.seek(:effect)}>
      "Led to…"<Icon name={icons.arrow_right}/>
    </button>
    <button class="ghost small remove" on.click={store.change(it => it.remove_mark(exhibit.id))}>
      <Icon name={icons.eraser}/>"Remove highlight"
    </button>
  </div>
}
