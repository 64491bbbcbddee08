// The incidents that this browser keeps, the one that this tab has open, and its history.
import page
import storage
import extra/undo { History }
import ../handles { Handle, Kind }
import ../incident { Id, Incident }

pub type Field = title | note(Id)

var history = History<Incident>.new()
var typing_in: Field? = none

// What this tab last saved, which is where its history leads.
var own_version: Incident? = none

live saved = storage.records<Incident>("incidents", on.outside_change: check_history())
live chosen = storage.slot("open-incident", "", area: :session)

pub live is_loading = @saved.is_loading
pub live is_unavailable = @saved.is_unavailable
pub live unreadable_count = @saved.unreadable.size
pub live open_key = @chosen.value
pub live is_open = @saved.all.has(@open_key)
pub live current: Incident = @saved.all.get(@open_key) else Incident(Moment.epoch())
pub live can_undo = @history.can_undo()
pub live can_redo = @history.can_redo()

live listed = @saved.all.map((key, it) => (Text(key), copy it))
pub live newest_first = @listed.sorted_by(((_, it)) => -it.created.ms())

pub fn open(key: Str) {
  @chosen.set(key)
  forget_history()
}

pub fn close() { open("") }
pub fn delete(key: Str) { @saved.remove(key) }

pub fn create(take first: Incident) {
  key = page.uuid()
  @saved.set(key, first)
  open(key)
}

// A handle to something in the open incident, to keep while another tab may change that.
pub fn handle_to(kind: Kind, id: Id?) -> Handle? { Handle.to(kind, try id, @open_key, @current) }

// It's none once that very thing has gone, however that happened.
pub fn id_of(handle: Handle?) -> Id? { handle?.id_in(@open_key, @current) }

// Each change is a step to undo, except that a run of typing in one field is a single step.
pub fn change(make_change: fn(edit Incident), typed_in: Field? = none) {
  var next = copy @current
  make_change(edit next)
  if not @is_open or next == @current { return }
  if typed_in is none or typed_in != @typing_in { @history.record(@current) }
  @typing_in = typed_in
  save(next)
}

// Each visit to a field is a run of its own, so that Undo can bring back what the last one left.
pub fn enter_field() { @typing_in = none }

pub fn step_back() {
  var version = copy @current
  if @history.undo(edit version) { return_to(version) }
}

pub fn step_forward() {
  var version = copy @current
  if @history.redo(edit version) { return_to(version) }
}

fn return_to(version: Incident) {
  var next = copy @current
  next.return_to(version)
  @typing_in = none
  save(next)
}

fn save(take version: Incident) {
  @own_version = copy version
  @saved.set(@open_key, version)
}

// Undoing past another tab's change to the open incident would erase that tab's work.
fn check_history() {
  if @own_version != @current { forget_history() }
}

fn forget_history() {
  @history.clear()
  @typing_in = none
}
