// Forms and half-made links that are left open while another tab changes the incident.
import json
import test_tabs { BrowserTab, css }
import ./page_helpers {
  add_log, assume_close, assume_in_order, begin_editing_log, db_log, line, open_marked, open_second,
  open_two_logs, remove_log, show_assumptions,
}

with test_tabs

const pasted = "2027-01-07 02:14:30 db second"
const queued = "2027-01-07 02:14:10 queue first"
const db_in_order = "In the log of db, each highlighted line came before those below it."

fn begin_editing_db(tab: BrowserTab) {
  begin_editing_log(tab, "db")
  tab.paste("Lines to add at the end", pasted)
}

fn begin_editing_a1(tab: BrowserTab) {
  show_assumptions(tab)
  tab.click("Edit A1")
}

fn save(tab: BrowserTab) { tab.click(css("dialog button.primary")) }

// Each log's name and lines.
fn logs(tab: BrowserTab) -> List<(Text, List<Text>)> {
  tab.texts(css(".log .name")).map(name => (name, tab.texts(css("[aria-label={name}] .text"))))
}

test "lines aren't lost if another tab removes the log that they're being added to" {
  set_time_limit(120s)
  first = open_two_logs()
  second = open_second()
  begin_editing_log(first, "db")
  first.paste("Lines to add at the end", pasted)
  remove_log(second, "db")
  expect first.is_visible("Another tab removed this log, so this will be a new one.")
  save(first)
  expect first.texts(css(".log .name")) == ["web", "db"]
  expect first.texts(css("#log-3 .text")) == [pasted]
}

test "pasted lines are saved, whatever another tab does while the dialog is open" {
  set_time_limit(120s)
  first = open_two_logs()
  second = open_second()
  for target in each(["Add a log"].list(), ["Options for db", "Rename or add lines"].list()) {
    first.click(target)
  }

  first.type("Machine", "replica")
  first.paste(css("dialog textarea"), pasted)
  meanwhile: List<Text> = each(
    [line(2, 1)],
    ["Options for db", "Remove this log"],
    ["All incidents", "Delete Untitled incident", "Delete"],
  )
  for target in meanwhile { second.click(target) }

  save(first)
  first.reload()
  expect first.texts(css("[aria-label=replica] .text")).last() == pasted
}

test "lines for a log that was undone don't go to the log that was added next" {
  set_time_limit(120s)
  (first, second) = (open_two_logs(), open_second())
  begin_editing_db(second)
  first.click("Undo")
  add_log(first, "queue", queued)
  expect second.is_visible("Another tab removed this log, so this will be a new one.")
  save(second)
  expect first.texts(css(".log .name")) == ["web", "queue", "db"]
  expect logs(first)[1].1 == [queued] and logs(first)[2].1 == [pasted]
}

test "an edit isn't lost or misapplied, whatever another tab does meanwhile" {
  set_time_limit(120s)
  first = open_two_logs()
  assume_in_order(first, "db")
  second = open_second()
  show_assumptions(second)
  first.click("Edit A1")
  first.type("Reason (optional)", "one thread")
  (meanwhile, labels, withdrawn): (List<Text>, List<Text>, Int) = each(
    (["Withdraw A1"], ["A1"], 1),
    (["Delete A1"], ["A2"], 0),
    (["Options for db", "Remove this log"], [], 0),
  )
  for target in meanwhile { second.click(target) }

  first.click("Save")
  expect first.count(css("dialog [role=alert]")) == 1 - labels.size
  expect second.texts(css(".assumption .label")) == labels
  expect second.count(css(".reason")) == labels.size
    and second.count(css(".withdrawn")) == withdrawn
}

test "an edit of an assumption that was undone doesn't replace the next to have its label" {
  set_time_limit(120s)
  (first, second) = (open_two_logs(), open_second())
  assume_in_order(first, "db")
  begin_editing_a1(second)
  first.click("Undo")
  assume_close(first, ["web", "db"], "1 s")
  expect second.is_visible("Another tab deleted this assumption, so this will be a new one.")
  save(second)
  expect first.texts(css(".assumption .label")) == ["A1", "A2"]
  expect first.texts(css(".statement"))
    == ["The clocks of web and db were within 1 s of one another.", db_in_order]
}

// `add` makes something new, and `add_twin` something that's just like the one being edited.
type Move = undo | redo | remove | add | add_twin

// What another tab may do, and whether the very thing that's being edited is there at the end.
const histories: List<(List<Move>, Bool)> = [
  ([:undo, :redo], true),
  ([:remove, :add, :undo, :undo], true),
  ([:remove, :add_twin], false),
  ([:undo, :add_twin], false),
  ([:undo, :add, :undo, :redo], false),
  ([:add, :undo, :undo, :add, :add_twin], false),
]

// Makes the moves, and gives the incident as it was stored before them and after each one.
fn versions(tab: BrowserTab, moves: [Move], make: fn(Move)) -> List<List<u8>> {
  var stored = [stored_incident(tab)].list()
  for move in moves {
    make(move)
    stored.push(stored_incident(tab))
  }

  stored
}

fn incident_key(tab: BrowserTab) -> Text {
  key = json.unquote(tab.stored(:session, "open-incident") else "") else panic("none is open")
  "incidents/{key}"
}

fn stored_incident(tab: BrowserTab) -> List<u8> {
  tab.stored_file(incident_key(tab))?.body else panic("it wasn't stored")
}

// Opens a form on the first version, and has the others arrive as if from another tab. A tab that's
// asleep in the background only hears of the last.
fn replay(tab: BrowserTab, stored: [List<u8>], is_asleep: Bool, open_form: fn()) {
  tab.store_file(incident_key(tab), stored[0])
  open_form()
  for version in stored[if is_asleep { stored.size - 1 } else { 1 }..] {
    tab.store_file(incident_key(tab), version)
  }
}

test "saving the form for a log changes that very log, or else adds one and changes none" {
  set_time_limit(120s)
  (moves, survives) = each(histories)
  tab = open_two_logs()
  stored = versions(tab, moves, move => match move {
    :undo => tab.click("Undo")
    :redo => tab.click("Redo")
    :remove => remove_log(tab, "db")
    :add => add_log(tab, "queue", queued)
    :add_twin => add_log(tab, "db", db_log)
  })

  var expected = logs(tab)
  if survives {
    expected[1] = ("replica", expected[1].1 + [pasted])
  } else {
    expected.push(("replica", [pasted]))
  }

  for is_asleep in [false, true] {
    replay(tab, stored, is_asleep, () => begin_editing_db(tab))
    tab.type("Machine", "replica")
    save(tab)
    expect logs(tab) == expected
  }
}

// Each assumption's words, and its reason.
fn assumptions(tab: BrowserTab) -> List<(Text, Text)> {
  (words, reasons) = (tab.texts(css(".statement")), tab.texts(css(".reason")))
  List.filled_by(words.size, i => (words[i], reasons[i]))
}

test "saving the form for an assumption changes that very one, or else adds one and changes none" {
  set_time_limit(120s)
  (moves, survives) = each(histories)
  tab = open_two_logs()
  assume_close(tab, ["web", "db"], "0", reason: "one host")
  stored = versions(tab, moves, move => match move {
    :undo => tab.click("Undo")
    :redo => tab.click("Redo")
    :remove => tab.click("Delete A1")
    :add => assume_close(tab, ["web", "db"], "1 s", reason: "NTP")
    :add_twin => assume_close(tab, ["web", "db"], "0", reason: "one host")
  })

  var expected = assumptions(tab)
  edited: (Text, Text) = ("The logs of web and db had the same clock.", "Reason: one rack")
  if survives { expected[0] = edited } else { expected.push(edited) }

  for is_asleep in [false, true] {
    replay(tab, stored, is_asleep, () => begin_editing_a1(tab))
    tab.type("Reason (optional)", "one rack")
    save(tab)
    expect assumptions(tab) == expected
  }
}

test "a log that's chosen in the form for an assumption is never swapped for a later one" {
  set_time_limit(120s)
  (first, second) = (open_two_logs(), open_second())
  assume_in_order(first, "db")
  begin_editing_a1(second)
  for _ in 0..2 { first.click("Undo") }
  add_log(first, "queue", queued)
  save(second)
  expect second.is_visible("That log has been removed. Choose another.")
  expect first.is_visible("Assumptions (0)")
}

test "lines for a log of a deleted incident don't go to a log of the next incident" {
  set_time_limit(120s)
  (first, second) = (open_two_logs(), open_second())
  begin_editing_db(second)
  for target in ["All incidents", "Delete Untitled incident", "Delete"] { first.click(target) }
  for name in ["edge", "queue"] { second.add_file(name, "text/plain", queued.bytes) }
  second.drop_files(css("dialog textarea"), ["edge", "queue"])
  save(second)
  expect second.texts(css(".log .name")) == ["edge", "queue", "db"]
  expect logs(second).map(it => it.1) == [[queued], [queued], [pasted]]
}

test "a link that's begun from a highlight isn't finished from the next to have its label" {
  set_time_limit(120s)
  (first, second) = (open_two_logs(), open_second())
  first.click(line(1, 1))
  for target in [line(1, 1), "Led to…"] { second.click(target) }
  for target in ["Undo", line(1, 4)] { first.click(target) }
  second.click(line(2, 1))
  expect second.texts(css(".line .tag")) == ["E1", "E2"] and second.is_visible("Links (0)")
}

test "a link that's begun from a highlight goes on if another tab undoes and redoes that one" {
  set_time_limit(120s)
  first = open_marked([("web", queued), ("db", pasted)])
  second = open_second()
  for target in [line(2, 1), "Led to…"] { second.click(target) }
  first.click("Undo")
  expect second.count(css(".prompt")) == 0
  first.click("Redo")
  expect second.texts(css(".prompt p")) == ["Click a line that must have come after E2"]
}

test "the form for an assumption of a deleted incident stays open, and says what has gone" {
  set_time_limit(120s)
  (first, second) = (open_two_logs(), open_second())
  assume_in_order(first, "db")
  begin_editing_a1(second)
  for target in ["All incidents", "Delete Untitled incident", "Delete"] { first.click(target) }
  save(second)
  expect second.texts(css("dialog h2")) == ["New assumption"]
  expect second.texts(css("dialog .alert")) == [
    "Another tab deleted this assumption, so this will be a new one.",
    "That log has been removed. Choose another.",
  ]
}
