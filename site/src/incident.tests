// Marks 1 and 3 are in the first log, and mark 2 is in the second.
fn linked() -> Incident {
  var incident = Incident(Moment.epoch())
  web = incident.add_log("web", ["a", "b"])
  db = incident.add_log("db", ["c"])
  for (log, line) in [(web, 0), (db, 0), (web, 1)] { _ = incident.highlight(log, line) }
  incident.link(1, 2)
  incident.link(1, 3)
  incident
}

test "doing a thing twice, or to what isn't there, changes nothing" {
  var incident = linked()
  expect incident.highlight(2, 0) == 2
  expect incident.highlight(2, 1) is none
  incident.link(1, 2)
  incident.link(1, 1)
  incident.link(1, 9)
  expect incident == linked()
}

test "a log takes its marks and their links with it, and their ids aren't used again" {
  var incident = linked()
  incident.remove_log(2)
  expect incident.marks.keys() == [1, 3]
    and incident.links.all == [MarkLink { cause: 1, effect: 3 }]
  incident.remove_mark(3)
  expect incident.links.all.is_empty()
  expect incident.highlight(1, 1) == 4
}

test "a withdrawn link is restored by making it again" {
  var incident = linked()
  incident.withdraw(1, 3)
  expect incident.links.all.map(link => link.is_withdrawn) == [false, true]
  incident.link(1, 3)
  expect incident == linked()
}

test "a file reads back, unless it points at a line or a mark that isn't there" {
  saved = json.encode(linked())
  expect json.try_decode<Incident>(saved) == linked()
  expect json.try_decode<Incident>(saved.replace(`"line":1`, `"line":2`)) is none
  expect json.try_decode<Incident>(saved.replace(`"effect":3`, `"effect":4`)) is none
}

type End = Int where 1 <= it <= 3

// Links as every version of the page has saved them.
fn written(links: [MarkLink]) -> Text {
  each_link = links.map(it => {
    json.fill(`{"cause": ?, "effect": ?, "is_withdrawn": ?}`, it.cause, it.effect, it.is_withdrawn)
  })

  `"links":[` + each_link.join(",") + "]"
}

// The file of `linked()`, with other links in place of its own.
fn file_with(links: [MarkLink]) -> Text {
  saved = json.encode(linked())
  expect saved.contains(written(linked().links.all))
  saved.replace(written(linked().links.all), written(links))
}

test "a link that a file repeats is read once, and stands if any copy does" (
  drawn: List<(End, End, Bool)>,
) {
  listed = drawn
    .filter(((cause, effect, _)) => cause != effect)
    .map(((cause, effect, is_withdrawn)) => MarkLink { cause, effect, is_withdrawn })

  var is_withdrawn = Map<(Id, Id), Bool>()
  for link in listed {
    ends = (link.cause, link.effect)
    is_withdrawn[ends] = link.is_withdrawn and (is_withdrawn.get(ends) else true)
  }

  opened = json.decode<Incident>(file_with(listed))
  expect opened.links.all.map(it => ((it.cause, it.effect), it.is_withdrawn))
    == is_withdrawn.map((ends, it) => (ends, it))
  expect json.try_decode<Incident>(json.encode(opened)) == opened
}

test "a file is written as it always was, and is refused if it would count to an id in use" {
  saved =
    `{"title":"","created":"1970-01-01T00:00:00.000Z","logs":[[1,{"name":"web","lines":["a"]}]],`
      + `"marks":[[1,{"log":1,"line":0,"note":""}]],"links":[],"reference":1,"next_log":4,"next_mark":7}`
  expect json.encode(json.decode<Incident>(saved)) == saved
  expect json.try_decode<Incident>(saved.replace(`"next_log":4`, `"next_log":1`)) is none
  expect json.try_decode<Incident>(saved.replace(`"next_mark":7`, `"next_mark":1`)) is none
}
