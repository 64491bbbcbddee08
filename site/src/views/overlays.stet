// The dialog that's open. It's drawn outside the panes, so a change of layout can't empty it.
import widgets/dialog
import widgets/shortcuts
import ../state/commands
import ./assumption_dialog { AssumptionDialog }
import ./export_dialog { ExportDialog }
import ./log_dialog { LogDialog }

pub view Overlays() {
  open = commands.overlay else return

  match open {
    :adding_log => <LogDialog on.close={commands.close_overlay()}/>
    :editing_log(id) => <LogDialog editing={id} on.close={commands.close_overlay()}/>
    :assuming => <AssumptionDialog on.close={commands.close_overlay()}/>
    :editing_assumption(id) => <AssumptionDialog editing={id} on.close={commands.close_overlay()}/>
    :exporting => <ExportDialog on.close={commands.close_overlay()}/>
    :keys => <KeysDialog/>
  }
}

view KeysDialog() {
  <dialog.Dialog aria-label="Keyboard shortcuts" on.close={commands.close_overlay()}>
    <h2>"Keyboard shortcuts"</h2>
    <p class="muted">"In a log, the arrows move from line to line, and Enter picks one."</p>
    <shortcuts.Sheet commands={commands.all()}/>
    <footer><button on.click={commands.close_overlay()}>"Close"</button></footer>
  </dialog.Dialog>
}
