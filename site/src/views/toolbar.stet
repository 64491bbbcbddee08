// The bar along the top of an open incident.
import icons { Icon }
import widgets/menus
import ../state/commands { Action }
import ../state/incident_files
import ../state/store

pub view Toolbar() {
  <header>
    <button
      class="ghost icon"
      aria-label="All incidents"
      data-tip="All incidents"
      on.click={store.close()}
    >
      <Icon name={icons.house}/>
    </button>
    <input
      class="title"
      aria-label="Incident title"
      placeholder="Untitled incident"
      value={store.current.title}
      on.focus={store.enter_field()}
      on.input={store.change(it => it.title = copy value, typed_in: :title)}
    />
    <IconButton action={:undo}><Icon name={icons.undo_2}/></IconButton>
    <IconButton action={:redo}><Icon name={icons.redo_2}/></IconButton>
    <menus.Menu class="ghost icon" aria-label="More">
      view label() { <Icon name={icons.ellipsis}/> }
      <menus.MenuItem on.click={incident_files.download()}>
        "Save the incident as a file"
      </menus.MenuItem>
      <menus.MenuItem on.click={commands.run(:show_keys)}>"Keyboard shortcuts"</menus.MenuItem>
    </menus.Menu>
    <button
      class="primary"
      aria-label="Export"
      disabled={not commands.can_run(:show_export)}
      on.click={commands.run(:show_export)}
    >
      <Icon name={icons.file_output}/><span class="wide-only">"Export"</span>
    </button>
  </header>
}

view IconButton(action: Action, children: view()) {
  <button
    class="ghost icon"
    aria-label={action.label}
    data-tip={action.label}
    disabled={not commands.can_run(action)}
    on.click={commands.run(action)}
  >
    children()
  </button>
}
