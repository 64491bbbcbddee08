// The screen for an open incident.
import extra/panes { Pane, Panes }
import ./logs { Logs }
import ./results { Results }
import ./toolbar { Toolbar }

const narrow_screen = "(width < 60rem)"
const sides = [Pane { label: "Logs", least: 380 }, Pane { label: "Findings", least: 420 }]

pub view Workspace() {
  var is_narrow = Window.matches_media(narrow_screen)

  task follow_width {
    loop {
      await Window.wait_for(["resize"])
      @is_narrow = Window.matches_media(narrow_screen)
    }
  }

  <div class="workspace">
    <Toolbar/>
    <main>
      if @is_narrow {
        <Logs/>
        <Results/>
      } else {
        <Panes panes={sides}>
          view pane(index) {
            if index == 0 { <Logs/> } else { <Results/> }
          }
        </Panes>
      }
    </main>
  </div>
}
