// The nth thing of its kind, which differs from the others wherever it has to.
fn add(edit outage: Incident, kind: Kind, nth: Size) -> Id {
  match kind {
    :log => outage.add_log("db", ["c"])
    :mark => outage.highlight(1, nth) else panic("there's no such line")
    :assumption => outage.assume(:in_order(1), "")
  }
}

test "a handle follows its thing through Undo and Redo, and finds no other in its place" {
  kind = each(Kind.all)
  var outage = Incident(Moment.epoch())
  outage.add_log("web", ["a", "b"])
  before = copy outage
  id = add(edit outage, kind, 0)
  after = copy outage
  handle = try Handle.to(kind, id, "friday", outage)
  expect handle.id_in("friday", outage) == id and handle.id_in("monday", outage) is none

  outage.return_to(before)
  expect handle.id_in("friday", outage) is none and Handle.to(kind, id, "friday", outage) is none
  _ = add(edit outage, kind, 1)
  expect handle.id_in("friday", outage) is none
  outage.return_to(after)
  expect handle.id_in("friday", outage) == id
}
