// What follows from the open incident. Each stage is a live value of its own, so that typing a note
// neither reads the logs again nor works out the clocks.
import ../exhibits
import ../machines { Machine }
import ../report { Report }
import ../rules/contradictions
import ./store

live logs = store.current.logs
live created = store.current.created
pub live all_machines = machines.read_all(@logs, @created)
pub live evidence = exhibits.gather(@all_machines, store.current.marks)

live events = exhibits.events_of(@evidence)
live links = exhibits.links_of(@evidence, store.current.links.all)
pub live verdict = contradictions.reconcile(@all_machines.size, @events, @links)

pub live reference: Machine? =
  @all_machines.first_where(it => it.id == store.current.reference) else @all_machines.first()

// There's none while links contradict each other, since any timeline would break one of them.
pub live compiled: Report? = if @verdict is :consistent(known) and @reference is some(reference) {
  report.compile(known, @evidence, @all_machines, reference)
} else {
  none
}
