// Shows the findings as Markdown, to copy or download.
import browser
import icons { Icon }
import extra/code_view
import widgets/dialog
import widgets/toasts
import ../markdown
import ../state/findings
import ../state/store

live document: Text = markdown.export(
  store.current, findings.all_machines, findings.evidence, findings.outcome, findings.shown,
) else ""

live file_name = "{store.current.file_stem()}.md"

action copy_document() {
  skip if running

  if await Clipboard.write(@document) {
    toasts.show("Copied as Markdown.", kind: :success)
  } else {
    toasts.show("This browser wouldn't copy it. Download it instead.", kind: :error)
  }
}

pub view ExportDialog(on.close) {
  <dialog.Dialog class="export" aria-label="Export the findings" on.close={on.close()}>
    <h2>
      if findings.outcome is :contradictory(_) {
        "Export the contradiction"
      } else {
        "Export the timeline"
      }
    </h2>
    <p class="muted">
      "It's Markdown, and it quotes each line in full. Check it for secrets before you share it."
    </p>
    <code_view.Code text={@document} title={@file_name} line_numbers={false} wrap={true}/>
    <footer class="row">
      <button class="ghost" on.click={on.close()}>"Close"</button>
      <button on.click={Files.download(File([@document], @file_name))}>
        <Icon name={icons.download}/>"Download"
      </button>
      <button class="primary" autofocus on.click={copy_document()}>
        <Icon name={icons.clipboard_copy}/>"Copy Markdown"
      </button>
    </footer>
  </dialog.Dialog>
}
