// What follows from the open incident. Each stage is a live value of its own, so that typing a note
// doesn't read the logs again.
import ../machines
import ./store

live logs = store.current.logs
live created = store.current.created

pub live all_machines = machines.read_all(@logs, @created)
