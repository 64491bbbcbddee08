// All the logs, under one filter, so that a request's id can be followed from machine to machine.
import icons { Icon }
import ../state/browsing
import ../state/findings
import ../state/selection
import ./inspector { Inspector }
import ../state/commands
import ./log_pane { LogPane }

pub view Logs() {
  // The selected line stays in view, so that clearing a filter shows what was logged around it.
  fn filter_by(text: Str) {
    browsing.set_filter(text)
    if selection.selected is some(exhibit) { browsing.scroll_to(exhibit.log, exhibit.line) }
  }

  <section class="logs" aria-label="Logs">
    <div class="tools">
      <input
        id="filter"
        type="search"
        aria-label="Filter the logs"
        placeholder="Filter all logs by a word or a request id"
        value={browsing.filter}
        on.input={filter_by(value)}
      />
      <button on.click={commands.open_overlay(:adding_log)}>
        <Icon name={icons.plus}/>"Add a log"
      </button>
    </div>
    <div class="stacked">
      for machine in findings.all_machines { <LogPane machine={machine} filter={browsing.filter}/> }
      if findings.all_machines.size < 2 {
        <p class="empty">"Add a log from each machine that took part, to compare their clocks."</p>
      }
    </div>
    <Inspector/>
  </section>
}
