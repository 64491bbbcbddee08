// The first screen, which explains the page and lists earlier incidents.
import icons { Icon }
import uploads
import widgets/dialog
import widgets/relative_time { RelativeTime }
import ../example/example
import ../incident { Incident }
import ../state/incident_files
import ../state/store
import ../state/commands

pub view Welcome() {
  <main class="welcome">
    <p class="name"><Icon name={icons.highlighter}/>"Outage Evidence Marker"</p>
    <div class="hero">
      <div>
        <h1>"Your servers disagree about " <mark>"what happened first."</mark></h1>
        <p class="lead">
          "Highlight the telling lines in each machine's log, and link causes to effects. You get an "
          "incident timeline that allows for the clocks, and admits what can't be put in order."
        </p>
        <div class="row">
          <button class="primary" on.click={commands.open_overlay(:adding_log)}>
            <Icon name={icons.clipboard_paste}/>"Paste your first log"
          </button>
          <button on.click={store.create(example.build(Clock.now()))}>"Explore an example"</button>
          <uploads.FileButton
            class="ghost"
            accept=".json"
            multiple={false}
            on.files={for file in value { incident_files.open(file) }}
          >
            "Open a saved file"
          </uploads.FileButton>
        </div>
        <p class="muted private"><Icon name={icons.lock}/>"Your logs never leave this browser."</p>
      </div>
      <Illustration/>
    </div>
    <StorageProblem/>
    if not store.newest_first.is_empty() {
      <section>
        <h2>"Your incidents"</h2>
        <ul class="list" tabindex="-1">
          for (key, saved) in store.newest_first key key { <SavedRow name={key} saved={saved}/> }
        </ul>
      </section>
    }
  </main>
}

// Without this, an incident that can't be read would seem never to have been saved.
view StorageProblem() {
  if not store.is_unavailable and store.unreadable_count == 0 { return }

  what = if store.is_unavailable {
    "This browser's storage"
  } else {
    store.unreadable_count.with_noun("saved incident", "saved incidents")
  }

  <p class="alert warning" role="status">"{what} couldn't be read. Nothing has been erased."</p>
}

view Illustration() {
  <figure aria-label="How two links narrow down a clock">
    <p class="sample clock-0"><span class="tag">"web"</span><b>"02:14:02.1"</b>"sent query 88"</p>
    <p class="led"><Icon name={icons.arrow_down}/>"must have come before"</p>
    <p class="sample clock-2">
      <span class="tag">"db"</span><b>"02:13:39.5"</b>"query 88 deadlocked"
    </p>
    <p class="led"><Icon name={icons.arrow_down}/>"must have come before"</p>
    <p class="sample clock-0"><span class="tag">"web"</span><b>"02:14:03.4"</b>"query 88 failed"</p>
    <figcaption>
      "So the database's clock was " <strong>"22.5 s to 24 s behind."</strong>
    </figcaption>
  </figure>
}

view SavedRow(name: Str, saved: Incident) {
  action delete() {
    skip if running

    detail = "Its logs, notes and links will be erased from this browser."
    if await dialog.confirm(
      "Delete “{saved.heading()}”?",
      detail: detail,
      accept: "Delete",
      is_destructive: true,
    ) {
      store.delete(name)
    }
  }

  <li>
    <div>
      <button class="link" on.click={store.open(name)}>{saved.heading()}</button>
      <small>
        "{saved.logs.size.with_noun("log", "logs")}, "
        "{saved.marks.size.with_noun("highlight", "highlights")}, begun "
        <RelativeTime at={saved.created} is_past={true}/>
      </small>
    </div>
    <button class="ghost icon" aria-label="Delete {saved.heading()}" on.click={delete()}>
      <Icon name={icons.trash_2}/>
    </button>
  </li>
}
