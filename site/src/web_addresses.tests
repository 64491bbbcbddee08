// What a note, a reason or the title becomes in the export.
import sim
import ./exports { exported, marked_incident }
import ./incident { Incident }

// The export of an incident that has this text as its title, as a reason and as a note.
fn export_with(text: Str) -> Text {
  var outage = Incident(Moment.epoch())
  log = outage.add_log("db", ["2027-01-07 02:14:07 up"])
  outage.set_note(outage.highlight(log, 0) else panic("there's no line"), text)
  outage.assume(:in_order(log), text)
  outage.title = text
  exported(outage)
}

// The Markdown for that text, which has to be the same in each place.
fn written(text: Str) -> Text {
  rows = export_with(text).lines().map(it => Text(it))
  title = rows[0].strip_prefix("# ") else panic("there's no title")
  expect rows.has("**E1** (db, line 1): {title}")
  expect rows.any(it => it.starts_with("- **A1**: ") and it.ends_with(" Reason: {title}"))
  title
}

test "a dashboard's address is exported whole, as a link" {
  address = "https://grafana.example.com/d/db_load?from=1799288000&to=1799289000#panel-2"
  expect written("See {address}") == "See <{address}>"
}

test "the words around an address stay plain text, and so does its full stop" {
  expect written("*not* <b>bold</b>, see https://example.com/a_b_c.")
    == `\*not\* \<b>bold\</b>, see <https://example.com/a_b_c>.`
}

test "a log's name has less escaped than a note, and no address in it is made a link" {
  (text, expected) = each(
    ("ops@www.db_1", `**E1** (ops@www.db\_1, line 1): ops\@www\.db\_1`),
    ("https://db_1", `**E1** (https://db\_1, line 1): <https://db_1>`),
  )
  var outage = marked_incident([(text, "2027-01-07 02:14:07 up")])
  outage.set_note(1, text)
  expect exported(outage).contains("\n{expected}\n")
}

// What GitHub's Markdown shows of a line, and where its links lead. Any other markup fails the
// test.
fn rendered(markdown: Str) -> (Text, List<Text>) {
  var shown = "", links = List<Text>(), rest = markdown
  while rest.next_char() is some(c) {
    if c == '\\' {
      escaped = rest.next_char() else panic("a backslash ends the line")
      expect escaped is '!'..='/' | ':'..='@' | '['..='`' | '{'..='~'
      shown.push_char(escaped)
    } else if c == '<' {
      (address, some(after)) = rest.cut('>') else panic("a link isn't closed")
      expect address.starts_with("http://") or address.starts_with("https://")
      expect address.bytes.all(it => it > ' ' and it != '<' and it != 0x7f)
      shown.add(address)
      links.push(address)
      rest = after
    } else {
      expect c is not '`' | '*' | '_' | '~' | '[' | ']' | '&' | '#' | '$' | '\n' | '\r'

      // These would make a link of the text around them.
      expect c != '@' and not (c == ':' and rest.starts_with("//"))
      expect not (c == '.' and shown.ends_with("www"))
      shown.push_char(c)
    }
  }

  (shown, links)
}

// These may be in an address, or in the words around one.
table Scrap | text: Str {
  word      | "é"
  emphasis  | "*a*_b_~~c~~"
  code      | "`"
  backslash | "\\"
  link      | "![a](b)"
  entity    | "&amp;"
  hash      | "#"
  math      | "$x$"
  stops     | ".,"
  host      | "www.example.com"
  mail      | "ops@example.com"
  ftp       | "ftp://example.com"
  shouted   | "HTTP://EXAMPLE.COM"
}

// Each of these ends an address. A link can't hold a control character.
table Break | text: Str {
  space     | " "
  line      | "\r\n"
  no_break  | "\u{a0}"
  opening   | "<"
  closing   | ">"
  tag       | "<b>"
  control   | "\u{1}"
}

type Scraps = List<Scrap> where it.size <= 4

// Some words, perhaps an address, and what ends them.
data Run { words: Scraps, path: Scraps?, end: Break }

test "a text is shown as it was typed, with a link to each address in it and no other markup" (
  runs: List<Run>,
) {
  var typed = "see ", addresses = List<Text>()
  for run in runs {
    typed.add(run.words.map(it => it.text).join(""))
    if run.path is some(path) {
      last = sim.one_of(["a", "_", ")", "#", "\\", "?to=http://a"])
      address = "{sim.one_of(["http", "https"])}://{path.map(it => it.text).join("")}{last}"
      addresses.push(address)
      typed.add(address + sim.one_of(["", ".", ",", "..."]))
    }

    typed.add(run.end.text)
  }

  expect rendered(written(typed)) == (typed.words().list().join(" "), addresses)
}

test "no text at all becomes markup, or a link to what it doesn't hold" (text: Text) {
  typed = "a {text}{each("", "https://", "http://.")}{text} z"
  (shown, links) = rendered(written(typed))
  expect shown == typed.words().list().join(" ") and links.all(it => typed.contains(it))
}
