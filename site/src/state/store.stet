// The incidents that this browser keeps, and the one that this tab has open.
import page
import storage
import ../incident { Incident }

live saved = storage.records<Incident>("incidents")
live chosen = storage.slot("open-incident", "", area: :session)

pub live is_loading = @saved.is_loading
pub live open_key = @chosen.value
pub live is_open = @saved.all.has(@open_key)
pub live current: Incident = @saved.all.get(@open_key) else Incident(Moment.epoch())

pub live newest_first: List<(Text, Incident)> =
  @saved.all.map((key, it) => (Text(key), it)).sorted_by(((_, it)) => -it.created.ms())

pub fn open(key: Str) { @chosen.set(key) }
pub fn close() { @chosen.set("") }
pub fn delete(key: Str) { @saved.remove(key) }

pub fn create(take first: Incident) {
  key = page.uuid()
  @saved.set(key, first)
  open(key)
}

pub fn change(make_change: fn(edit Incident)) {
  var next = copy @current
  make_change(edit next)
  if not @is_open or next == @current { return }
  @saved.set(@open_key, next)
}
