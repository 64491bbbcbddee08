// Incidents that were edited by hand.
import json
import test_tabs { BrowserTab, css, open_tab }
import ./incident { Id, Incident, MarkLink }
import ./page_helpers { add_log, copy_export, give_saved, line }

const edited =
  `{"created":"2027-03-01T09:00:00Z","logs":[[1,{"name":"web","lines":["10:00:00 a"]}],`
    + `[2,{"name":"web","lines":["10:00:00 b"]}],[3,{"name":"web (2)","lines":["10:00:00 c"]}]],`
    + `"marks":[[1,{"log":2,"line":0,"note":"It began here"}]],`
    + `"next_log":9223372036854775807,"next_mark":9223372036854775807}`

// An earlier version of the page opened such a file as it was, and kept it in the browser.
fn open_edited(was_kept: Bool) -> BrowserTab {
  tab = open_tab("/")
  if was_kept {
    tab.store_file("incidents/edited", edited.bytes)
    tab.reload()
    tab.click("Untitled incident")
  } else {
    give_saved(tab, edited.bytes)
  }

  tab
}

test "a repeated name gets the first free ending" with test_tabs {
  tab = open_edited(each(false, true))
  expect tab.texts(css(".log .name")) == ["web", "web (3)", "web (2)"]
  expect tab.texts(css("#line-2-1 .note")) == ["It began here"]
  expect copy_export(tab).contains("Compared with the clock of web:\n\n- **web (3)**: ")
}

test "a line can be highlighted and a log added, though the next ids were the largest"
    with test_tabs {
  tab = open_edited(each(false, true))
  tab.click(line(1, 1))
  add_log(tab, "db", "10:00:00 d")
  tab.reload()
  expect tab.texts(css(".line .tag")) == ["E2", "E1"] and tab.count(css(".log")) == 4
  expect tab.texts(css("#line-2-1 .note")) == ["It began here"]
}

table Name | text: Str {
  web      | "web"
  second   | "web (2)"
  third    | "web (3)"
  nested   | "web (2) (2)"
  db       | "db"
}

fn log_entry(id: Int, name: Str, text: Str) -> Text {
  json.fill(`[?, {"name": ?, "lines": [?]}]`, id, name, text)
}

fn file_of(fields: [Text]) -> Text {
  `{"created":"2027-03-01T09:00:00Z",` + fields.join(",") + "}"
}

test "each log of a file gets its own name, and only a repeated one changes" (names: List<Name>) {
  var entries = List<Text>()
  for i, name in names { entries.push(log_entry(i + 1, name.text, "line {i}")) }
  opened = json.decode<Incident>(file_of([
    `"logs":[` + entries.join(",") + "]",
    "\"next_log\":{names.size + 1}",
  ]))

  found = opened.logs.values().map(it => it.name)
  expect Set.of(found).size == names.size
  for i, name in names {
    expect opened.logs[i + 1].lines[..] == ["line {i}"]
    if not names[..i].has(name) {
      expect found[i] == name.text
      continue
    }

    number = try found[i].strip_prefix("{name.text} (")?.strip_suffix(")")?.to_int()
    expect number >= 2
    for passed in 2..number {
      other = "{name.text} ({passed})"
      expect found[..i].has(other) or names.any(it => it.text == other)
    }
  }

  expect json.decode<Incident>(json.encode(opened)) == opened
}

type Region = low | middle | top
type Step = Int where 0 <= it <= 3

fn id_in(region: Region, step: Step) -> Id {
  match region {
    :low => 1 + step
    :middle => Int.max_value() / 2 - 1 + step
    :top => Int.max_value() - 1 - step
  }
}

// The log and the highlight with this id were removed, but the file still refers to them.
const removed = 5

test "whatever a file's ids, more can be added, and its own keep their meaning" (
  first: (Region, Step),
  more: List<(Region, Step)>,
  counter: (Region, Step),
  reloads: [Bool; 5],
) {
  ids = Set.of(([first] + more).map(((region, step)) => id_in(region, step))).keys()
  next = max(max(try ids.max(), removed), id_in(counter.0, counter.1)) + 1
  (note, title) = each(("(see E{removed}.)", ""), ("kept", "After E{removed}"))
  links = ids[1..].map(id => json.fill(`{"cause": ?, "effect": ?}`, ids[0], id))
  marks = ids.map(id => json.fill(`[?, {"log": ?, "line": 0, "note": ?}]`, id, id, note))
  var outage = json.decode<Incident>(file_of([
    `"logs":[` + ids.map(id => log_entry(id, "host {id}", "old")).join(",") + "]",
    `"marks":[` + marks.join(",") + "]",
    `"links":[` + links.join(",") + "]",
    "\"title\":\"{title}\",\"reference\":{removed},\"next_log\":{next},\"next_mark\":{next}",
  ]))

  for i, is_reloaded in reloads {
    log = outage.add_log("new {i}", ["new"])
    mark = try outage.highlight(log, 0)
    expect log != removed and mark != removed
    if is_reloaded { outage = json.decode<Incident>(json.encode(outage)) }
  }

  expect outage.logs.size == ids.size + 5 and outage.marks.size == ids.size + 5
  for id in ids {
    expect outage.logs[id].name == "host {id}"
    expect (outage.marks[id].log, outage.marks[id].note) == (id, note)
  }

  expect outage.links.all == ids[1..].map(id => MarkLink { cause: ids[0], effect: id })
}
