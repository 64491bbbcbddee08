// One machine's log.
import icons { Icon }
import widgets/list_keys
import widgets/menus
import ../logs/filtering
import ../logs/lines { Line }
import ../machines { Machine }
import ../state/findings
import ../state/selection
import ../state/store
import ../wording
import ./evidence { Tag }
import ../state/commands
import ../state/browsing

pub view LogPane(machine: Machine, filter: Str) {
  var cursor: Size? = none
  live is_folded = browsing.folded.has(machine.id)
  live shown = filtering.matching(machine.log, filter)
  live backward = machine.log.backward_lines()

  // This doesn't highlight the line, since it's seldom evidence.
  fn go_to(index: Size) {
    browsing.uncover(machine, index)
    @cursor = index
    Window.focus("log-{machine.id}")
  }

  <section
    class="log clock-{machine.clock % 6}"
    class.folded={@is_folded}
    aria-label={machine.name}
  >
    <header>
      <button
        class="plain name"
        aria-expanded={not @is_folded}
        on.click={browsing.toggle_fold(machine.id)}
      >
        <Icon name={if @is_folded { icons.chevron_right } else { icons.chevron_down }}/>
        {machine.name}
      </button>
      <small class="muted">
        if not filter.is_blank() { "{@shown.size.with_commas()} of " }
        {machine.log.lines.size.with_noun("line", "lines")}
      </small>
      if not machine.log.has_dates {
        <span
          class="badge warning"
          tabindex="0"
          data-tip="Each stamp is taken to be within 12 hours of the one above it."
        >
          "No dates"
        </span>
      }
      <menus.Menu class="ghost icon small end" aria-label="Options for {machine.name}">
        view label() { <Icon name={icons.ellipsis}/> }
        <menus.MenuItem on.click={commands.open_overlay(:editing_log(machine.id))}>
          "Rename or add lines"
        </menus.MenuItem>
        <menus.MenuItem on.click={store.change(it => it.remove_log(machine.id))}>
          "Remove this log"
        </menus.MenuItem>
      </menus.Menu>
    </header>
    if @backward.first() is some(first) {
      <p class="alert warning">
        <span>"This log {wording.backward(@backward)}."</span>
        <button
          class="link"
          aria-label="Go to line {first + 1} of {machine.name}"
          on.click={go_to(first)}
        >
          "Go to line {first + 1}"
        </button>
      </p>
    }
    if not @is_folded {
      <Lines machine={machine} shown={@shown} backward={@backward} cursor={edit @cursor}/>
    }
  </section>
}

// The whole list is one stop for the Tab key, and the arrows move a cursor through it.
view Lines(machine: Machine, shown: [Size], backward: [Size], edit cursor: Size?) {
  live marked = findings.evidence.filter(it => it.log == machine.id)

  fn pick(index: Size) {
    @cursor = index
    selection.pick_line(machine.id, index)
  }

  fn press(key: KeyEvent) {
    at: Size? = shown.find_where(it => it == @cursor)
    if list_keys.move_for(key.key, :column) is some(move) {
      index = shown[list_keys.item_after(move, at, shown.size, :stop, _ => true) else return]
      @cursor = index
      Window.reveal_row("log-{machine.id}", "{index}")
    } else if key.key is "Enter" | " " and at is some(position) {
      pick(shown[position])
    } else {
      return
    }

    key.prevent_default()
  }

  if shown.is_empty() {
    <p class="muted nothing">"No lines match."</p>
    return
  }

  <div
    class="lines"
    id="log-{machine.id}"
    role="listbox"
    tabindex="0"
    aria-label="Lines of {machine.name}"
    aria-activedescendant={@cursor.map(index => line_id(machine, index))}
    on.keydown={press(event)}
  >
    for index in shown key index row_height 22 {
      marks = @marked.filter(it => it.line == index)
      <div
        class="line"
        class.marked={not marks.is_empty()}
        class.backward={backward.has(index)}
        class.cursor={index == @cursor}
        id={line_id(machine, index)}
        role="option"
        aria-selected={marks.any(it => it.id == selection.selected?.id)}
        on.click={pick(index)}
      >
        <span class="gutter">"{index + 1}"</span>
        <div class="body">
          <LineText line={machine.log.lines[index]}/>
          for mark in marks {
            if not mark.note.is_blank() { <div class="note">{mark.note}</div> }
          }
        </div>
        <div class="tags">
          for mark in marks { <Tag exhibit={mark}/> }
        </div>
      </div>
    }
  </div>
}

fn line_id(machine: Machine, index: Size) -> HtmlName { "line-{machine.id}-{index + 1}" }

// The stamp is picked out, so that a person can see which part of the line was taken for its time.
view LineText(line: Line) {
  <span class="text">
    if line.stamp is some((start, end)) {
      {line.text[..start]} <span class="stamp">{line.text[start..end]}</span> {line.text[end..]}
    } else {
      {line.text}
    }
  </span>
}
