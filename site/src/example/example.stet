// A made-up incident to explore. The queue's clock is about 41 seconds fast, and the database's is
// about 24 slow, so by their stamps the database blocks a job that hasn't been queued yet.
import ../incident { Id, Incident }
import ../logs/pastes

const web_log: Str = embed "web.log"
const queue_log: Str = embed "queue.log"
const database_log: Str = embed "database.log"

pub fn build(now: Moment) -> Incident {
  var outage = Incident(now)
  outage.title = "Example: checkout down at 02:14"
  web = outage.add_log("web", pastes.split(web_log))
  queue = outage.add_log("queue", pastes.split(queue_log))
  database = outage.add_log("database", pastes.split(database_log))

  queued = mark(edit outage, web, 1, "The first doomed charge is queued")
  started = mark(edit outage, queue, 1, "A worker picks it up")
  _ = mark(edit outage, database, 1, "The nightly migration locks orders")
  blocked = mark(edit outage, database, 2, "The charge waits behind the lock")
  timed_out = mark(edit outage, database, 3, "Postgres gives up on the charge")
  failed = mark(edit outage, queue, 3, "The job fails")
  _ = mark(edit outage, web, 3, "Health checks start failing")
  refused = mark(edit outage, web, 4, "The customer sees an error")
  _ = mark(edit outage, database, 4, "The migration finishes")
  _ = mark(edit outage, web, 6, "Checkout works again")

  outage.link(queued, started)
  outage.link(started, blocked)
  outage.link(timed_out, failed)
  outage.link(failed, refused)
  outage
}

fn mark(edit outage: Incident, log: Id, line: Size, note: Str) -> Id {
  id = outage.highlight(log, line) else panic("the example has no such line")
  outage.set_note(id, note)
  id
}
