// What becomes of an arrangement as the evidence changes, read from the export.
import ./assumptions { Closeness }
import ./conclusions
import ./exports { exported }
import ./incident { Incident }
import ./read_back
import ./stories { Story }

// A log for each of these seconds, with one line, which is highlighted.
fn apart(seconds: [Int]) -> Incident {
  var outage = Incident(Moment.epoch())
  for second in seconds { add(edit outage, "2027-01-07 02:14:{second.zero_pad(2)}") }
  outage
}

fn add(edit outage: Incident, line: Str) {
  _ = outage.highlight(outage.add_log("host {outage.logs.size + 1}", [line]), 0)
}

fn same_clock(edit outage: Incident) -> Id {
  outage.assume(:close(Closeness { logs: outage.logs.keys(), within_ms: 0 }), "")
}

fn outline(outage: Incident) -> Text { read_back.outline(exported(outage)) }

test "a later link outranks an arrangement, which comes back when the link is withdrawn" {
  var outage = apart([1, 2, 3, 4])
  outage.arrange([4, 3, 1, 2])
  outage.link(1, 3)
  expect outline(outage) == "*E4 E1 E3 E2"
  outage.link(3, 1)
  expect outline(outage) == ""
  outage.withdraw(1, 3)
  expect outline(outage) == "*E4 E3 E1 E2"
}

test "a newcomer goes above or below the arranged events, and among them only if it must" {
  var outage = apart([2, 4, 6])
  outage.arrange([3, 1, 2])
  for second in [1, 3, 7] { add(edit outage, "2027-01-07 02:14:0{second}") }
  expect outline(outage) == "*E4 E3 E1 E2 E5 E6"
  outage.link(6, 3)
  expect outline(outage) == "*E4 E6 E3 E1 E2 E5"
  outage.link(5, 2)
  expect outline(outage) == "*E4 E6 E3 E1 E5 E2"
}

test "each part of a split step keeps its share, and what's done to a part outlasts the split" {
  var outage = apart([1, 1, 5, 5])
  outage.arrange([4, 3, 2, 1])
  split = same_clock(edit outage)
  expect outline(outage) == "*E2 E1 | *E4 E3"
  is_reset = each(false, true)
  if is_reset { outage.reset_order([4, 3]) } else { outage.arrange([3, 4]) }
  expect outline(outage) == if is_reset { "*E2 E1 | E3 E4" } else { "*E2 E1 | *E3 E4" }
  outage.remove_assumption(split)
  expect outline(outage) == if is_reset { "*E2 E1 E3 E4" } else { "*E3 E4 E2 E1" }
}

test "arranged steps that are joined keep their orders, whichever way they're linked" {
  var outage = apart([1, 1, 3, 5, 5])
  split = same_clock(edit outage)
  outage.arrange([2, 1])
  outage.arrange([5, 4])
  outage.remove_assumption(split)
  expect outline(outage) == "*E2 E1 E3 E5 E4"
  outage.link(4, 2)
  expect outline(outage) == "*E5 E4 E2 E1 E3"
}

test "a step isn't arranged just because its events were, each in another step" {
  var outage = apart([1, 1, 5, 5])
  split = same_clock(edit outage)
  outage.arrange([2, 1])
  outage.arrange([4, 3])
  outage.remove_assumption(split)
  outage.link(1, 2)
  outage.link(1, 3)
  outage.link(2, 4)
  outage.link(3, 4)
  expect outline(outage) == "E1 | E2 E3 | E4"
}

// E1 has no stamp, so it may share E2's second, which is after midnight.
test "putting the next day's event first changes neither the date nor any time" {
  var outage = Incident(Moment.epoch())
  log = outage.add_log("web", ["2027-01-07 23:59:58 a", "  at main", "2027-01-08 00:00:03 b"])
  for line in 1..=2 { _ = outage.highlight(log, line) }
  before = exported(outage)
  expect outline(outage) == "E1 E2" and before.contains("on 7 January")
  outage.arrange([2, 1])
  expect outline(outage) == "*E2 E1"
  after = exported(outage).replace("Arranged by hand.\n\n", "")
  expect after.lines().sorted() == before.lines().sorted()
}

// A move of none is a reset.
test "a move swaps just two neighbors, a reset restores just its step, and nothing else changes" (
  story: Story,
  presses: [(u8, Direction?); 8],
) {
  outage = story.play()
  plain = exported(outage.unarranged())
  var incident = copy outage.incident
  for (pick, move) in presses {
    text = exported(incident)
    expect text.replace("Arranged by hand.\n\n", "").lines().sorted() == plain.lines().sorted()

    found = conclusions.draw(incident)
    :consistent(_, believed) = found.outcome else return
    shown = try found.shown
    entry = shown.entries[Int(pick) % shown.entries.size]
    step = shown.steps()[entry.step - 1]
    at = Size(try step.find(entry))

    var expected = read_back.steps(text)
    if move is some(direction) {
      if not can_move(step, believed, at, direction) { continue }
      incident.arrange(ids_of(moved(step, believed, at, direction)))
      expected[entry.step - 1].swap(at, if direction is :up { at - 1 } else { at + 1 })
    } else {
      incident.reset_order(ids_of(step))
      expected[entry.step - 1] = read_back.steps(plain)[entry.step - 1]
    }

    expect read_back.steps(exported(incident)) == expected
    by_hand = (try conclusions.draw(incident).shown).by_hand
    expect by_hand.has(entry.step) == (move is not none)
    expect by_hand.filter(it => it != entry.step) == shown.by_hand.filter(it => it != entry.step)
  }
}
