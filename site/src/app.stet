import widgets/dialog
import widgets/shortcuts
import widgets/toasts
import widgets/tooltips
import ./state/commands
import ./state/store
import ./views/overlays { Overlays }
import ./views/welcome { Welcome }
import ./views/workspace { Workspace }

view Page() {
  var keys = shortcuts.Listener()

  <div
    on.keydown={if @keys.press(event, commands.available) is some(action) { commands.run(action) }}
  >
    if store.is_open {
      <Workspace key={store.open_key}/>
    } else if not store.is_loading {
      <Welcome/>
    }
    <Overlays/>
    <dialog.ConfirmDialog/>
    <toasts.ToastList/>
    <tooltips.Tooltips/>
  </div>
}
