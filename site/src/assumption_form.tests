import ./incident { Incident }

fn two_logs() -> Map<Id, MachineLog> {
  var outage = Incident(Moment.epoch())
  for name in ["web", "db"] { outage.add_log(name, []) }
  copy outage.logs
}

const close = Form { logs: [1, 2], within: "0", log: 2, other: 1 }
const ahead = Form { kind: :ahead, log: 2, other: 1, least: "-1 s", most: "1.5 s" }

fn refusal(form: Form) -> Text {
  _ = form.read(two_logs()) catch refused { return refused.reason }
  ""
}

test refusal {
  close                                      => ""
  ahead                                      => ""
  Form { ..ahead, least: "1500 ms" }         => ""
  Form { ..close, within: "-1 ms" }          => "“Within” can't be negative."
  Form { ..close, within: "2000000 h" }      => "The length in “Within” is too long. The most is 1,000,000 h."
  Form { ..ahead, most: "0.5 ms" }           => "The length in “To” is too fine. Lengths go to the millisecond."
  Form { ..ahead, least: "2 s" }             => "The range is reversed. “From” can't be further ahead than “To”."
  Form { ..close, logs: [] }                 => "Choose at least two different logs."
  Form { ..close, logs: [1, 1, 9] }          => "Choose at least two different logs."
  Form { ..ahead, other: 2 }                 => "Choose at least two different logs."
  Form { ..ahead, other: 9 }                 => "That log has been removed. Choose another."
  Form { kind: :in_order, log: 9, other: 1 } => "That log has been removed. Choose another."
}

test "opening a statement in the form and saving it changes nothing" (
  a: Milliseconds,
  b: Milliseconds,
) {
  statement: Statement = each(
    :close(Closeness { logs: [1, 2], within_ms: a.abs() }),
    :ahead(Measurement { log: 2, other: 1, least_ms: min(a, b), most_ms: max(a, b) }),
    :in_order(2),
  )
  expect Form { log: 1, other: 2 }.showing(statement).read(two_logs()) == statement
}
