// Moves a whole incident in and out of the browser, as a backup or for a colleague.
import browser
import json
import widgets/toasts
import ../incident { Incident }
import ./store

pub fn download() {
  Files.download(File([json.encode(store.current)], "{store.current.file_stem()}.incident.json"))
}

// The file becomes a new incident, so it never replaces one that's here.
pub action open(file: File) {
  queue if running

  if await Files.read_text(file) is some(text) and json.try_decode<Incident>(text) is some(found) {
    store.create(found)
  } else {
    toasts.show("{Files.name(file)} isn't an incident that this page saved.", kind: :error)
  }
}
