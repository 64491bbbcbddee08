// The screen for an open incident.
import icons { Icon }
import extra/panes { Pane, Panes }
import ./logs { Logs }
import ./results { Results }
import ./toolbar { Toolbar }

const narrow_screen = "(width < 60rem)"
const sides = [Pane { label: "Logs", least: 380 }, Pane { label: "Findings", least: 420 }]

pub view Workspace() {
  var is_narrow = Window.matches_media(narrow_screen)

  task follow_width {
    loop {
      await Window.wait_for(["resize"])
      @is_narrow = Window.matches_media(narrow_screen)
    }
  }

  <div class="workspace">
    <Toolbar/>
    <main>
      if @is_narrow {
        <Signposts/>
        <div id="logs-part"><Logs/></div>
        <div id="findings-part"><Results/></div>
      } else {
        <Panes panes={sides}>
          view pane(index) {
            if index == 0 { <Logs/> } else { <Results/> }
          }
        </Panes>
      }
    </main>
  </div>
}

// These stay in view on a phone, where long logs push the timeline off the screen.
view Signposts() {
  <nav aria-label="Parts of the page">
    <button
      class="ghost small"
      aria-label="Go to the logs"
      on.click={Window.scroll_to("logs-part")}
    >
      <Icon name={icons.arrow_up}/>"Logs"
    </button>
    <button
      class="ghost small"
      aria-label="Go to the timeline"
      on.click={Window.scroll_to("findings-part")}
    >
      <Icon name={icons.arrow_down}/>"Timeline"
    </button>
  </nav>
}
