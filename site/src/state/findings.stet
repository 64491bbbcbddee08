// What follows from the open incident. Each stage is a live value of its own, so that typing a note
// doesn't read the logs again.
import ../exhibits
import ../machines
import ./store

live logs = store.current.logs
live created = store.current.created

pub live all_machines = machines.read_all(@logs, @created)
pub live evidence = exhibits.gather(@all_machines, store.current.marks)
