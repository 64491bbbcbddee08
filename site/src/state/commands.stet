// What the toolbar and the keyboard can do, and the dialogs that they open.
import widgets/shortcuts { Command, Keys }
import ../incident { Id }
import ./selection
import ./store

pub table Action | label: Str                          | keys: Keys {
  write_note     | "Write a note on the selected line" | "n"
  link_cause     | "Link it to its cause"              | "c"
  link_effect    | "Link it to what it led to"         | "l"
  cancel         | "Cancel a link, or deselect"        | "escape"
  filter         | "Filter the logs"                   | "/"
  undo           | "Undo"                              | "mod+z"
  redo           | "Redo"                              | "mod+shift+z"
  show_export    | "Export"                            | "e"
  show_keys      | "Keyboard shortcuts"                | "?"
}

pub type Overlay =
  | adding_log
  | editing_log(Id)
  | assuming
  | editing_assumption(Id)
  | exporting
  | keys

pub var overlay: Overlay? = none

pub fn open_overlay(overlay: Overlay) { @overlay = overlay }
pub fn close_overlay() { @overlay = none }

pub fn all() -> List<Command<Action>> {
  Action.all.map(it => Command { id: it, label: it.label, keys: it.keys })
}

pub live available = all().filter(it => can_run(it.id))

pub fn can_run(action: Action) -> Bool {
  match action {
    :write_note | :link_cause | :link_effect | :cancel => selection.selected is not none
    :filter | :show_keys => store.is_open
    :undo => store.can_undo
    :redo => store.can_redo
    :show_export => not store.current.marks.is_empty() or not store.current.assumptions.is_empty()
  }
}

pub fn run(action: Action) {
  match action {
    :write_note => {
      selection.seek(none)
      Window.focus("note")
    }
    :link_cause => selection.seek(:cause)
    :link_effect => selection.seek(:effect)
    :cancel => if selection.sought is none { selection.clear() } else { selection.seek(none) }
    :filter => Window.focus("filter")
    :undo | :redo => {
      selection.seek(none)
      if action is :undo { store.step_back() } else { store.step_forward() }
    }
    :show_export => @overlay = :exporting
    :show_keys => @overlay = :keys
  }
}
