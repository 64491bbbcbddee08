// What a note, a reason or the title becomes in the export.
import ./exports { exported }
import ./incident { Incident }

// The export of an incident that has this text as its title, as a reason and as a note.
fn export_with(text: Str) -> Text {
  var outage = Incident(Moment.epoch())
  log = outage.add_log("db", ["2027-01-07 02:14:07 up"])
  outage.set_note(outage.highlight(log, 0) else panic("there's no line"), text)
  outage.assume(:in_order(log), text)
  outage.title = text
  exported(outage)
}

// The Markdown for that text, which has to be the same in each place.
fn written(text: Str) -> Text {
  rows = export_with(text).lines().map(it => Text(it))
  title = rows[0].strip_prefix("# ") else panic("there's no title")
  expect rows.has("**E1** (db, line 1): {title}")
  expect rows.any(it => it.starts_with("- **A1**: ") and it.ends_with(" Reason: {title}"))
  title
}

test "a dashboard's address is exported whole, as a link" {
  address = "https://grafana.example.com/d/db_load?from=1799288000&to=1799289000#panel-2"
  expect written("See {address}") == "See <{address}>"
}

test "the words around an address stay plain text, and so does its full stop" {
  expect written("*not* <b>bold</b>, see https://example.com/a_b_c.")
    == `\*not\* \<b>bold\</b>, see <https://example.com/a_b_c>.`
}
