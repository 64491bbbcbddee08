// The small pieces that show evidence, wherever it's mentioned.
import ../exhibits { Exhibit, label }
import ../state/selection

pub view Tag(exhibit: Exhibit) {
  <span class="tag clock-{exhibit.clock % 6}">{label(exhibit.id)}</span>
}

// Picking it is the same as picking its line in the log.
pub view Quote(exhibit: Exhibit) {
  <button
    class="plain quote clock-{exhibit.clock % 6}"
    aria-pressed={exhibit.id == selection.selected?.id}
    on.click={selection.pick(exhibit)}
  >
    <span class="title">
      <Tag exhibit={exhibit}/>
      if not exhibit.note.is_blank() { <strong>{exhibit.note}</strong> }
      <small class="source">{exhibit.source()}</small>
    </span>
    <code>{exhibit.quote}</code>
  </button>
}
