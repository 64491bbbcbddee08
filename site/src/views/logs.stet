// All the logs, under one filter, so that a request's id can be followed from machine to machine.
import icons { Icon }
import ../state/findings
import ./inspector { Inspector }
import ./log_dialog { LogDialog }
import ./log_pane { LogPane }

pub view Logs() {
  var filter = ""
  var is_adding = false

  <section class="logs" aria-label="Logs">
    <div class="tools">
      <input
        id="filter"
        type="search"
        aria-label="Filter the logs"
        placeholder="Filter every log, as by a request's id"
        value={edit @filter}
      />
      <button on.click={@is_adding = true}><Icon name={icons.plus}/>"Add a log"</button>
    </div>
    <div class="stacked">
      for machine in findings.all_machines { <LogPane machine={machine} filter={@filter}/> }
      if findings.all_machines.size < 2 {
        <p class="empty">"Add a log from each machine that took part, to compare their clocks."</p>
      }
    </div>
    <Inspector/>
  </section>
  if @is_adding { <LogDialog on.close={@is_adding = false}/> }
}
