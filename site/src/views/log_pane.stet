// One machine's log.
import icons { Icon }
import widgets/menus
import ../logs/lines { Line }
import ../machines { Machine }
import ../state/store
import ./log_dialog { LogDialog }

pub view LogPane(machine: Machine, filter: Str) {
  var is_folded = false
  var is_editing = false
  live shown = machine.log.matching(filter)

  <section
    class="log clock-{machine.clock % 6}"
    class.folded={@is_folded}
    aria-label={machine.name}
  >
    <header>
      <button
        class="plain name"
        aria-expanded={not @is_folded}
        on.click={@is_folded = not @is_folded}
      >
        <Icon name={if @is_folded { icons.chevron_right } else { icons.chevron_down }}/>
        {machine.name}
      </button>
      <small class="muted">
        if not filter.is_blank() { "{@shown.size.with_commas()} of " }
        {machine.log.lines.size.with_noun("line", "lines")}
      </small>
      if not machine.log.has_dates {
        <span
          class="badge warning"
          tabindex="0"
          data-tip="Each stamp is taken to be within 12 hours of the one above it."
        >
          "No dates"
        </span>
      }
      <menus.Menu class="ghost icon small end" aria-label="Options for {machine.name}">
        view label() { <Icon name={icons.ellipsis}/> }
        <menus.MenuItem on.click={@is_editing = true}>"Rename or add lines"</menus.MenuItem>
        <menus.MenuItem on.click={store.change(it => it.remove_log(machine.id))}>
          "Remove this log"
        </menus.MenuItem>
      </menus.Menu>
    </header>
    if not @is_folded { <Lines machine={machine} shown={@shown}/> }
  </section>
  if @is_editing {
    <LogDialog editing={machine.id} on.close={@is_editing = false}/>
  }
}

view Lines(machine: Machine, shown: [Size]) {
  if shown.is_empty() {
    <p class="muted nothing">"No lines match."</p>
    return
  }

  <div class="lines" id="log-{machine.id}">
    for index in shown key index row_height 22 {
      <div class="line" id="line-{machine.id}-{index + 1}">
        <span class="gutter">"{index + 1}"</span>
        <LineText line={machine.log.lines[index]}/>
      </div>
    }
  </div>
}

// The stamp is picked out, so that a person can see which part of the line was taken for its time.
view LineText(line: Line) {
  <span class="text">
    if line.stamp is some((start, end)) {
      {line.text[..start]} <span class="stamp">{line.text[start..end]}</span> {line.text[end..]}
    } else {
      {line.text}
    }
  </span>
}
