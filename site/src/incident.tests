// Marks 1 and 3 are in the first log, and mark 2 is in the second.
fn linked() -> Incident {
  var incident = Incident(Moment.epoch())
  web = incident.add_log("web", ["a", "b"])
  db = incident.add_log("db", ["c"])
  for (log, line) in [(web, 0), (db, 0), (web, 1)] { _ = incident.highlight(log, line) }
  incident.link(1, 2)
  incident.link(1, 3)
  incident
}

test "doing a thing twice, or to what isn't there, changes nothing" {
  var incident = linked()
  expect incident.highlight(2, 0) == 2
  expect incident.highlight(2, 1) is none
  incident.link(1, 2)
  incident.link(1, 1)
  incident.link(1, 9)
  expect incident == linked()
}

test "a log takes its marks and their links with it, and their ids aren't used again" {
  var incident = linked()
  incident.remove_log(2)
  expect incident.marks.keys() == [1, 3] and incident.links == [MarkLink { cause: 1, effect: 3 }]
  incident.remove_mark(3)
  expect incident.links.is_empty()
  expect incident.highlight(1, 1) == 4
}

test "a withdrawn link is restored by making it again" {
  var incident = linked()
  incident.withdraw(1, 3)
  expect incident.links.map(link => link.is_withdrawn) == [false, true]
  incident.link(1, 3)
  expect incident == linked()
}

test "a file reads back, unless it points at a line or a mark that isn't there" {
  saved = json.encode(linked())
  expect json.try_decode<Incident>(saved) == linked()
  expect json.try_decode<Incident>(saved.replace(`"line":1`, `"line":2`)) is none
  expect json.try_decode<Incident>(saved.replace(`"effect":3`, `"effect":4`)) is none
}
