import ./assumptions { Closeness, Measurement }

// Marks 1 and 3 are in the first log, and mark 2 is in the second.
fn linked() -> Incident {
  var incident = Incident(Moment.epoch())
  web = incident.add_log("web", ["a", "b"])
  db = incident.add_log("db", ["c"])
  for (log, line) in [(web, 0), (db, 0), (web, 1)] { _ = incident.highlight(log, line) }
  incident.link(1, 2)
  incident.link(1, 3)
  incident
}

test "doing a thing twice, or to what isn't there, changes nothing" {
  var incident = linked()
  expect incident.highlight(2, 0) == 2
  expect incident.highlight(2, 1) is none
  incident.link(1, 2)
  incident.link(1, 1)
  incident.link(1, 9)
  expect incident == linked()
}

test "a log takes its marks and their links with it, and their ids aren't used again" {
  var incident = linked()
  incident.remove_log(2)
  expect incident.marks.keys() == [1, 3]
    and incident.links.all == [MarkLink { cause: 1, effect: 3 }]
  incident.remove_mark(3)
  expect incident.links.all.is_empty()
  expect incident.highlight(1, 1) == 4
}

test "a withdrawn link is restored by making it again" {
  var incident = linked()
  incident.withdraw(1, 3)
  expect incident.links.all.map(link => link.is_withdrawn) == [false, true]
  incident.link(1, 3)
  expect incident == linked()
}

test "a file reads back, unless it points at a line or a mark that isn't there" {
  saved = json.encode(linked())
  expect json.try_decode<Incident>(saved) == linked()
  expect json.try_decode<Incident>(saved.replace(`"line":1`, `"line":2`)) is none
  expect json.try_decode<Incident>(saved.replace(`"effect":3`, `"effect":4`)) is none
}

type End = Int where 1 <= it <= 3

// Links as every version of the page has saved them.
fn written(links: [MarkLink]) -> Text {
  each_link = links.map(it => {
    json.fill(`{"cause": ?, "effect": ?, "is_withdrawn": ?}`, it.cause, it.effect, it.is_withdrawn)
  })

  `"links":[` + each_link.join(",") + "]"
}

// The file of `linked()`, with other links in place of its own.
fn file_with(links: [MarkLink]) -> Text {
  saved = json.encode(linked())
  expect saved.contains(written(linked().links.all))
  saved.replace(written(linked().links.all), written(links))
}

test "a link that a file repeats is read once, and stands if any copy does" (
  drawn: List<(End, End, Bool)>,
) {
  listed = drawn
    .filter(((cause, effect, _)) => cause != effect)
    .map(((cause, effect, is_withdrawn)) => MarkLink { cause, effect, is_withdrawn })

  var is_withdrawn = Map<(Id, Id), Bool>()
  for link in listed {
    ends = (link.cause, link.effect)
    is_withdrawn[ends] = link.is_withdrawn and (is_withdrawn.get(ends) else true)
  }

  opened = json.decode<Incident>(file_with(listed))
  expect opened.links.all.map(it => ((it.cause, it.effect), it.is_withdrawn))
    == is_withdrawn.map((ends, it) => (ends, it))
  expect json.try_decode<Incident>(json.encode(opened)) == opened
}

test "an older file gets defaults for the fields it lacks, and is refused if it would count to an id in use" {
  saved =
    `{"title":"","created":"1970-01-01T00:00:00.000Z","logs":[[1,{"name":"web","lines":["a"]}]],`
      + `"marks":[[1,{"log":1,"line":0,"note":""}]],"links":[],"reference":1,"next_log":4,"next_mark":7}`
  expect json.encode(json.decode<Incident>(saved))
    == saved
      .replace(`"reference"`, `"assumptions":[],"arrangements":[],"reference"`)
      .replace("7}", `7,"next_assumption":1,"next_serial":1}`)
  expect json.try_decode<Incident>(saved.replace(`"next_log":4`, `"next_log":1`)) is none
  expect json.try_decode<Incident>(saved.replace(`"next_mark":7`, `"next_mark":1`)) is none
}

// Three logs, with an assumption of each kind.
fn assuming() -> Incident {
  var incident = linked()
  incident.add_log("queue", ["d"])
  incident.assume(:close(Closeness { logs: [1, 2, 3], within_ms: 1000 }), "NTP")
  incident.assume(:ahead(Measurement { log: 2, other: 1, least_ms: -5, most_ms: 7 }), "")
  incident.assume(:in_order(3), "")
  incident.set_withdrawn(2, true)
  incident
}

test "a log that goes is taken out of each assumption, and labels aren't used again" {
  var incident = assuming()
  incident.remove_log(1)
  expect incident.assumptions.keys() == [1, 3]
  expect incident.assumptions[1]
    == Assumption { statement: :close(Closeness { logs: [2, 3], within_ms: 1000 }), reason: "NTP" }
  incident.remove_log(3)
  expect incident.assumptions.is_empty() and incident.assume(:in_order(2), "") == 4
}

test "assumptions read back from a file, unless the form would have refused one" {
  saved = json.encode(assuming())
  expect json.try_decode<Incident>(saved) == assuming()
  (good, bad) = each(
    ("[1,2,3]", "[1,2,4]"),
    ("[1,2,3]", "[2,2]"),
    (`"within_ms":1000`, `"within_ms":-1`),
    (`"within_ms":1000`, `"within_ms":3600000000001`),
    (`"other":1`, `"other":2`),
    (`"least_ms":-5`, `"least_ms":8`),
    (`"in_order":3`, `"in_order":4`),
    (`"next_assumption":4`, `"next_assumption":3`),
  )
  expect json.try_decode<Incident>(saved.replace(good, bad)) is none
}

test "a file's next label is set back to just past those that it uses or mentions" {
  saved =
    json.encode(assuming()).replace(`"next_assumption":4`, `"next_assumption":9223372036854775807`)
  (reason, next) = each(("NTP", 4), ("as A6 did, unlike E9", 7))
  var incident = json.decode<Incident>(saved.replace("NTP", reason))
  expect incident.assume(:in_order(1), "") == next
}

test "a file's assumptions need no serials, and its next serial may be the largest" {
  var incident = json.decode<Incident>(
    `{"created":"2027-01-08T09:00:00Z","logs":[[1,{"name":"web","lines":["a"]}]],"next_log":2,`
      + `"assumptions":[[1,{"statement":{"in_order":1}}]],"next_assumption":2`
      + each("}", `,"next_serial":9223372036854775807}`)
  )
  opened = copy incident
  undone = copy incident.assumptions[incident.assume(:in_order(1), "")]
  incident.return_to(opened)
  expect incident.assumptions == opened.assumptions and incident.assume(:in_order(1), "") == 2
  expect incident.assumptions[2].serial != undone.serial
}

test "an arrangement replaces those that it covers, and a reset leaves other steps' alone" {
  var incident = linked()
  incident.arrange([2, 1])
  incident.arrange([3, 1, 2])
  incident.arrange([2, 3])
  expect incident.arrangements == [[2, 3], [3, 1, 2]]
  incident.reset_order([1, 2])
  expect incident.arrangements == [[2, 3]]
  incident.reset_order([2, 3])
  expect incident == linked()
}

test "a highlight that goes is taken out of each arrangement, and the rest keep their order" {
  var incident = linked()
  incident.arrange([3, 2, 1])
  if each(false, true) { incident.remove_mark(2) } else { incident.remove_log(2) }
  expect incident.arrangements == [[3, 1]]
  incident.remove_mark(1)
  expect incident.arrangements.is_empty()
}

test "an arrangement reads back from a file, without an event that's repeated or isn't there" {
  var incident = linked()
  incident.arrange([3, 1, 2])
  saved = json.encode(incident)
  expect saved.contains(`"arrangements":[[3,1,2]]`)
  edited = each("[3,1,2]", "[3,4,1,3,2,1]", "[],[3,1,2],[2,2],[9,1]")
  expect json.try_decode<Incident>(saved.replace("[3,1,2]", edited)) == incident
}
