import widgets/tooltips
import ./state/store
import ./views/logs { Logs }
import ./views/welcome { Welcome }

view Page() {
  if store.is_open {
    <Logs key={store.open_key}/>
  } else if not store.is_loading {
    <Welcome/>
  }
  <tooltips.Tooltips/>
}
