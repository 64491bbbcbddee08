// The screen for an open incident.
import icons { Icon }
import extra/panes { Pane, Panes }
import ../state/store
import ./export_dialog { ExportDialog }
import ./logs { Logs }
import ./results { Results }

const narrow_screen = "(width < 60rem)"
const sides = [Pane { label: "Logs", least: 380 }, Pane { label: "Findings", least: 420 }]

pub view Workspace() {
  var is_exporting = false
  var is_narrow = Window.matches_media(narrow_screen)

  task follow_width {
    loop {
      await Window.wait_for(["resize"])
      @is_narrow = Window.matches_media(narrow_screen)
    }
  }

  <div class="workspace">
    <header>
      <button
        class="ghost icon"
        aria-label="All incidents"
        data-tip="All incidents"
        on.click={store.close()}
      >
        <Icon name={icons.house}/>
      </button>
      <input
        class="title"
        aria-label="Incident title"
        placeholder="Untitled incident"
        value={store.current.title}
        on.input={store.change(it => it.title = copy value)}
      />
      <button
        class="primary"
        disabled={store.current.marks.is_empty()}
        on.click={@is_exporting = true}
      >
        <Icon name={icons.file_output}/>"Export"
      </button>
    </header>
    <main>
      if @is_narrow {
        <Logs/>
        <Results/>
      } else {
        <Panes panes={sides}>
          view pane(index) {
            if index == 0 { <Logs/> } else { <Results/> }
          }
        </Panes>
      }
    </main>
    if @is_exporting { <ExportDialog on.close={@is_exporting = false}/> }
  </div>
}
