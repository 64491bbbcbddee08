import widgets/dialog
import widgets/toasts
import widgets/tooltips
import ./state/store
import ./views/welcome { Welcome }
import ./views/workspace { Workspace }

view Page() {
  if store.is_open {
    <Workspace key={store.open_key}/>
  } else if not store.is_loading {
    <Welcome/>
  }
  <dialog.ConfirmDialog/>
  <toasts.ToastList/>
  <tooltips.Tooltips/>
}
