// The form for adding a machine's log, or for changing one.
import icons { Icon }
import unicode
import uploads
import widgets/dialog
import ../incident { Id, Incident }
import ../logs/lines
import ../machines
import ../state/store

// `editing` is none for a new log.
pub view LogDialog(editing: Id? = none, on.close) {
  var name = if editing is some(id) { store.current.logs.get(id)?.name else "" } else { "" }
  var pasted = ""
  var problem: Text? = none

  // If another tab removes the log, what's been pasted becomes a new one.
  live target: Id? = if editing is some(id) and store.current.logs.has(id) { id } else { none }

  fn save() {
    (trimmed, texts) = (Text(unicode.trim(@name)), lines.split(@pasted))
    @problem = machines.name_problem(store.current.logs, trimmed, @target)
    if @problem is none and @target is none and not lines.has_stamp(texts) {
      @problem = "No timestamps were found. At least one line needs a time such as 02:14:07."
    }

    if @problem is not none { return }

    if not store.is_open { store.create(Incident(Clock.now())) }
    match @target {
      some(id) => store.change(it => it.extend_log(id, trimmed, texts))
      none => store.change(it => { it.add_log(trimmed, texts) })
    }

    on.close()
  }

  action read_files(files: List<File>) {
    queue if running

    for file in files {
      bytes = await Files.read_bytes(file) else {
        @problem = "{Files.name(file)} couldn't be read."
        continue
      }

      if not @pasted.is_empty() and not @pasted.ends_with("\n") { @pasted += "\n" }
      @pasted += bytes.utf8_lossy()
      file_name = Files.name(file)
      if @name.is_blank() { @name = file_name.strip_suffix(".log") else file_name }
    }
  }

  heading = if @target is none { "Add a machine's log" } else { "Edit this log" }

  // A stray click outside an AlertDialog doesn't close it, and so can't lose what was pasted.
  <dialog.AlertDialog class="log-dialog" aria-label={heading} on.close={on.close()}>
    <form on.submit={save()} on.input={@problem = none}>
      <h2>{heading}</h2>
      if @target != editing {
        <p class="alert" role="status">
          "Another tab removed this log, so this will be a new one."
        </p>
      }
      <label>
        "Machine" <input autofocus autocomplete="off" placeholder="web-1" value={edit @name}/>
      </label>
      <uploads.DropZone on.files={read_files(value)}>
        <label>
          if @target is none { "Log lines" } else { "Lines to add at the end" }
          <textarea
            wrap="off"
            spellcheck="false"
            placeholder="Paste here, or drop a file"
            value={edit @pasted}
          ></textarea>
        </label>
      </uploads.DropZone>
      <small class="muted">
        "Use one log for each clock. ISO 8601, nginx, Apache, syslog, Postgres, Redis, Kubernetes "
        "and Unix timestamps are all understood."
      </small>
      if @problem is some(problem) { <p class="alert danger" role="alert">{problem}</p> }
      <footer>
        <uploads.FileButton class="ghost choose" on.files={read_files(value)}>
          <Icon name={icons.file_up}/>"Choose a file"
        </uploads.FileButton>
        <button type="button" on.click={on.close()}>"Cancel"</button>
        <button class="primary" disabled={read_files.running}>
          if @target is none { "Add log" } else { "Save" }
        </button>
      </footer>
    </form>
  </dialog.AlertDialog>
}
