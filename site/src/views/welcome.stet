// The first screen.
import icons { Icon }
import ./log_dialog { LogDialog }

pub view Welcome() {
  var is_adding = false

  <main class="flow">
    <h1>"Outage Evidence Marker"</h1>
    <button class="primary" on.click={@is_adding = true}>
      <Icon name={icons.clipboard_paste}/>"Paste your first log"
    </button>
  </main>
  if @is_adding { <LogDialog on.close={@is_adding = false}/> }
}
