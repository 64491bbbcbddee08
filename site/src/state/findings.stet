// What follows from the open incident. Each stage is a live value of its own, so that typing a note
// neither reads the logs again nor works out the clocks.
import ../conclusions { Conclusions }
import ../exhibits
import ../machines { Machine }
import ../report { Report }
import ../rules/contradictions
import ./store

live logs = store.current.logs
live created = store.current.created
pub live all_machines = machines.read_all(@logs, @created)
pub live evidence = exhibits.gather(@all_machines, store.current.marks)

live events = exhibits.events_of(@evidence)
live links = exhibits.links_of(@evidence, store.current.links.all)
live by_links = contradictions.weigh_links(@all_machines.size, @events, @links)
live assumed = exhibits.beliefs_of(@logs.keys(), @evidence, store.current.assumptions)
pub live outcome = contradictions.weigh_assumptions(@by_links, @assumed)

pub live reference: Machine? = machines.reference(@all_machines, store.current.reference)
live in_own_order: Report? = report.in_own_order(@outcome, @evidence, @all_machines, @reference)
pub live shown: Report? = report.arranged(@in_own_order, @outcome, store.current.arrangements)

// No proof can follow live values. So after each event, tests compare them with the proved ones.
tested claim conclusions.draw(store.current) == Conclusions {
  all_machines: @all_machines,
  evidence: @evidence,
  outcome: @outcome,
  in_own_order: @in_own_order,
  shown: @shown,
}
