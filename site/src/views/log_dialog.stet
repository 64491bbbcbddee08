// The form for adding a machine's log, or for changing one.
import icons { Icon }
import unicode
import uploads
import widgets/dialog
import ../incident { Id, Incident }
import ../log_files { LogFile }
import ../logs/lines
import ../logs/pastes
import ../machines
import ../state/store

// `editing` is none for a new log.
pub view LogDialog(editing: Id? = none, on.close) {
  var name = if editing is some(id) { store.current.logs.get(id)?.name else "" } else { "" }
  var pasted = ""
  var problem: Text? = none
  var added = List<Text>()

  // If another tab removes the log or deletes its incident, what's been pasted becomes a new log.
  var handle = store.handle_to(:log, editing)
  live target = store.id_of(@handle)

  fn save() {
    (trimmed, texts) = (Text(unicode.trim(@name)), pastes.split(@pasted))
    @problem = machines.name_problem(store.current.logs, trimmed, @target)
    if @problem is none and @target is none and not lines.has_stamp(texts) {
      @problem = log_files.no_stamps
    }

    if @problem is not none { return }

    begin_incident()
    match @target {
      some(id) => store.change(it => it.extend_log(id, trimmed, texts))
      none => store.change(it => { it.add_log(trimmed, texts) })
    }

    on.close()
  }

  action read_files(files: List<File>) {
    queue if running

    var given = List<LogFile>()
    for file in files {
      bytes = await Files.read_bytes(file)
      given.push(LogFile { name: Files.name(file), text: bytes.map(it => it.utf8_lossy()) })
    }

    if @target is not none or given.size < 2 {
      for file in given { paste_file(file) }
    } else if add_logs(given) and @pasted.is_blank() {
      await on.close()
    }
  }

  fn paste_file(file: LogFile) {
    text = file.text else {
      @problem = "{file.name} couldn't be read."
      return
    }

    if not @pasted.is_empty() and not @pasted.ends_with("\n") { @pasted += "\n" }
    @pasted += text
    if @name.is_blank() { @name = file.machine_name() }
  }

  // Returns false if they're refused.
  fn add_logs(files: [LogFile]) -> Bool {
    logs = log_files.as_logs(files, store.current.logs) catch refused {
      @problem = "Nothing was added. {refused.reasons.join(" ")}"
      @added = []
      return false
    }

    begin_incident()
    store.change(it => for log in logs { it.add_log(log.name, log.lines.list()) })
    @problem = none
    @added = logs.map(it => it.name)
    true
  }

  heading = if @target is none { "Add a machine's log" } else { "Edit this log" }

  // A stray click outside an AlertDialog doesn't close it, and so can't lose what was pasted.
  <dialog.AlertDialog class="log-dialog" aria-label={heading} on.close={on.close()}>
    <form on.submit={save()} on.input={@problem = none}>
      <h2>{heading}</h2>
      if @target != editing {
        <p class="alert" role="status">
          "Another tab removed this log, so this will be a new one."
        </p>
      }
      <label>
        "Machine" <input autofocus autocomplete="off" placeholder="web-1" value={edit @name}/>
      </label>
      <uploads.DropZone on.files={read_files(value)}>
        <label>
          if @target is none { "Log lines" } else { "Lines to add at the end" }
          <textarea
            wrap="off"
            spellcheck="false"
            placeholder="Paste here, or drop a file"
            value={edit @pasted}
          ></textarea>
        </label>
      </uploads.DropZone>
      <small class="muted">
        "Use one log for each clock. ISO 8601, nginx, Apache, syslog, Postgres, Redis, Kubernetes "
        "and Unix timestamps are all understood."
        if @target is none { " Files that are given together become a log each." }
      </small>
      if not @added.is_empty() {
        <p class="alert success" role="status">"These logs were added: {@added.join(", ")}."</p>
      }
      if @problem is some(problem) { <p class="alert danger" role="alert">{problem}</p> }
      <footer>
        <uploads.FileButton class="ghost choose" on.files={read_files(value)}>
          <Icon name={icons.file_up}/>"Choose a file"
        </uploads.FileButton>
        <button type="button" on.click={on.close()}>"Cancel"</button>
        <button class="primary" disabled={read_files.running}>
          if @target is none { "Add log" } else { "Save" }
        </button>
      </footer>
    </form>
  </dialog.AlertDialog>
}

fn begin_incident() {
  if not store.is_open { store.create(Incident(Clock.now())) }
}
