// These tests write known times into made-up lines, among times that are only quoted, and check
// that the right ones are read back.
import json
import sim
import time
import ../rules/range { Range, millisecond }
import ./lines
import ./pastes
import ./years

// In milliseconds. `start` is 02:14:00 on 7 January 2027, and `quoted` is some hours earlier.
const start = 1_799_288_040_000
const quoted = 1_799_276_400_000

type Notation = epoch | iso | bare | month_and_day | with_weekday

fn written(notation: Notation, ms: Int) -> Text {
  iso = time.format_ms(Moment.from_ms(ms))
  match notation {
    :epoch => "{ms}"
    :iso => iso
    :bare => iso[11..23]
    :month_and_day => "01/{iso[8..10]}/2027 {iso[11..23]}"
    :with_weekday => "Thu, {iso[8..10]} Jan 2027 {iso[11..23]} GMT"
  }
}

// The milliseconds that a line's stamp gives, when the line above it has a whole date.
fn stamped_time(text: Str) -> Int? {
  line = lines.scan([written(:iso, start), text]).read_times(0).lines[1]
  if line.stamp is none { none } else { (try line.reading.low) / millisecond }
}

table TimeName | text: Str {
  elastic      | `"@timestamp"`
  timestamp    | `"timestamp"`
  time         | `"time"`
  ts           | `"ts"`
}

table Spacing | text: Str {
  tight       | ""
  spaced      | " "
  wide        | " \t "
}

// The pieces of a message that could be taken for the structure around it.
table Scrap  | text: Str {
  quote      | `"`
  backslash  | "\\"
  opening    | `{[`
  closing    | `]}`
  bar        | " | "
  time_field | `,"time":1799276400000`
  dated      | "2027-01-06T23:00:00Z"
  undated    | " 23:00:00 "
}

// A field that says nothing about when its line was written.
type Payload =
  | message(List<Scrap>)
  | in_object(TimeName, Notation)
  | in_list(TimeName, Notation)
  | under_time_name(TimeName, Notation)
  | name_as_value(TimeName)
  | duration(TimeName)

fn field(name: Str, value: Str, spacing: Spacing) -> Text { [name, ":", value].join(spacing.text) }

fn time_field(name: TimeName, notation: Notation, ms: Int, spacing: Spacing) -> Text {
  value = written(notation, ms)
  field(name.text, if notation is :epoch { value } else { json.quote(value) }, spacing)
}

fn object(fields: [Text], spacing: Spacing) -> Text {
  ["\{", fields.join(",{spacing.text}"), "}"].join(spacing.text)
}

fn Payload.write(self, spacing: Spacing) -> Text {
  match self {
    :message(scraps) => field(`"msg"`, json.quote(scraps.map(it => it.text).join("")), spacing)
    :in_object(name, notation) => field(`"job"`, job(name, notation, spacing), spacing)
    :in_list(name, notation) => field(`"jobs"`, "[[],{job(name, notation, spacing)}]", spacing)
    :under_time_name(name, notation) => field(name.text, job(name, notation, spacing), spacing)
    :name_as_value(name) => field(`"sort"`, name.text, spacing)
    :duration(name) => field(name.text, "31", spacing)
  }
}

fn job(name: TimeName, notation: Notation, spacing: Spacing) -> Text {
  object([time_field(name, notation, quoted, spacing)], spacing)
}

test "a JSON line's payload never changes the time that its own field gives" (
  before: List<Payload>,
  name: TimeName,
  notation: Notation,
  after: List<Payload>,
  later_name: TimeName?,
  spacing: Spacing,
  elapsed: u16,
) {
  var fields = before.map(it => it.write(spacing))
  fields.push(time_field(name, notation, start + Int(elapsed), spacing))
  fields.append(after.map(it => it.write(spacing)))
  if later_name is some(other) { fields.push(time_field(other, :iso, quoted, spacing)) }
  expect stamped_time(object(fields, spacing)) == start + Int(elapsed)
}

test "with no time field of its own, a JSON line gets its first time" (
  name: TimeName,
  after: List<Payload>,
  spacing: Spacing,
  elapsed: u16,
) {
  first = time_field(name, each(Notation.epoch, :iso, :with_weekday), start + Int(elapsed), spacing)
  var fields: List<Text> = [
    `"id":1799276400000`,
    field(`"meta"`, object([first], spacing), spacing),
  ]
  fields.append(after.map(it => it.write(spacing)))
  expect stamped_time(object(fields, spacing)) == start + Int(elapsed)
}

table Piece | text: Str {
  space     | " "
  tab       | "\t"
  bracket   | "["
  word      | "née "
  level     | "WARN "
  label     | "ts="
  bar       | " | "
}

type Part = piece(Piece) | time(Notation, u16) | json(List<Payload>, Notation?)
type Parts = List<Part> where it.size <= 6

fn line_of(parts: [Part]) -> Text {
  var text = ""
  for part in parts {
    match part {
      :piece(piece) => text.add(piece.text)
      :time(notation, elapsed) => text.add("{written(notation, start + Int(elapsed))} ")
      :json(payload, own) => {
        var fields = payload.map(it => it.write(:tight))
        if own is some(notation) { fields.push(time_field(:time, notation, start, :tight)) }
        text.add(object(fields, :tight))
      }
    }
  }

  text
}

// The time that this log gives one with no dates to start from.
fn lent_start(texts: [Text]) -> Int { years.starting_times([lines.scan(texts)], Moment.epoch())[0] }

// The stamps have to move along by the prefix, and all else has to stay as it was.
fn expect_same_behind(prefix: Str, texts: [Text]) {
  prefixed = texts.map(text => "{prefix}{text}")
  expect lines.has_stamp(prefixed) == lines.has_stamp(texts)
  expect lent_start(prefixed) == lent_start(texts)

  var expected = lines.scan(texts).read_times(0)
  for edit line in expected.lines {
    line.text = "{prefix}{line.text}"
    line.stamp = line.stamp.map(((from, to)) => (prefix.size + from, prefix.size + to))
  }

  expect lines.scan(prefixed).read_times(0) == expected
}

type Padding = Int where 1 <= it <= 4

test "a container's name and a bar change no line's time" (log: List<Parts>, padding: Padding) {
  name = each("web-1", "shop_db.2", "é", `{x}`)
  expect_same_behind("{name}{" ".repeat(padding)}| ", log.map(parts => line_of(parts)))
}

test "a time before the bar is the stamp, whatever follows" (parts: Parts, padding: Padding) {
  word = written(each(Notation.epoch, :iso, :bare), start - 1)
  expect stamped_time("{word}{" ".repeat(padding)}| {line_of(parts)}") == start - 1
}

test "spaces before a level change no line's time" (log: List<Parts>, padding: Padding) {
  level = sim.one_of(["TRACE", "DEBUG", "INFO", "NOTICE", "WARN", "WARNING", "ERROR", "FATAL"])
  separator = sim.one_of([" ", "\t", ": ", "[", "|", " | "])
  expect_same_behind(" ".repeat(padding), log.map(parts => "{level}{separator}{line_of(parts)}"))
}

test "any other indented word leaves its line with no stamp" (parts: Parts) {
  opening = each("  at", " info", " [INFO]", " ERRORS", " ERROR_AT", " WARN2", "\tINFO", " \tINFO")
  expect stamped_time("{opening} {line_of(parts)}") is none
}

test "a date that begins with its year is one stamp with its time" (days: u16, elapsed: u32) {
  ms = Int(days) * 86_400_000 + Int(elapsed)
  iso = written(:iso, ms)
  date = iso[..10].replace("-", sim.one_of(["-", "/", " "]))
  stamp = "{date}{each("T", " ", "  ", "\t", " - ")}{iso[11..23]}"
  before = sim.one_of(["", "[GIN] ", "web-1  |  INFO "])
  text = "{before}{stamp} - 500 | 00:00:30"
  expect stamped_time(text) == ms
  expect lines.scan([text]).read_times(0).lines[0].stamp == (before.size, before.size + stamp.size)
}

type DigitCount = Int where 1 <= it <= 20

// As in a hash or a trace id, which may begin with any number of digits.
fn hex_id(count: DigitCount) -> Text { "{"48151623421799276400"[..count]}f00d" }

test "an id before a line's stamp never changes its time" (count: DigitCount, elapsed: u16) {
  (opening, closing) = each(("", " "), ("[", "] "), ("", " | "), ("ts=", " "), (`{"ts":"`, `",`))
  text = "{opening}{hex_id(count)}{closing}{written(:iso, start + Int(elapsed))}"
  expect stamped_time(text) == start + Int(elapsed)
}

test "a label that only ends like a time's never changes a line's time" (elapsed: u16) {
  lead = sim.one_of(["packe", "hi", "up", "run", "s3"])
  label = each("ts=", "time=", "timestamp=", "audit(")
  own = "{sim.one_of(["", "event_", "log."])}{label}{written(:epoch, start + Int(elapsed))}"
  expect stamped_time("level=info {lead}{label}{quoted} {own}") == start + Int(elapsed)
}

test "a signed amount after a stamp never changes its time" (amount: u16, elapsed: u16) {
  stamp = Text(written(:iso, start + Int(elapsed))[..23])
  digits = sim.one_of(["{amount}", "{Int(amount) % 15}00", "{Int(amount) % 15}"])
  text = "{stamp}{each(" +", " -", "+", "-")}{digits}{sim.one_of(["ms", "s", "KB"])} slow"
  expect stamped_time(text) == start + Int(elapsed)
}

type Hour = Int where 0 <= it <= 23

const midnight = 1_799_280_000_000

test "a twelve-hour stamp is read as its hour of the day, however it's written" (hour: Hour) {
  gap = each(" ", "", "\u{202f}", "\u{a0}")
  (am, pm) = each(("AM", "PM"), ("am", "pm"), ("a.m.", "p.m."))
  stamp = "Jan 07, 2027 {(hour + 11) % 12 + 1}:00:00{gap}{if hour < 12 { am } else { pm }}"
  rest = sim.one_of(["", " up", ": up", "] up", " - up", ". Up"])
  expect stamped_time("{stamp}{rest}") == midnight + hour * 3_600_000
}

test "the word after a 24-hour stamp never changes its hour" (hour: Hour) {
  word = each("pm-db", "am.example.com", "pm_worker", "amqp", "PM2", "AM", "am")
  if word is "AM" | "am" and hour == 12 { return }  // That one is a twelve-hour stamp.
  expect stamped_time("Jan  7 {hour.zero_pad(2)}:00:00 {word} up") == midnight + hour * 3_600_000
}

type Quarters = Int where -48 <= it <= 56

// Minutes ahead of UTC. No zone is a quarter past the hour.
fn zone_minutes(quarters: Quarters) -> Int {
  if quarters.abs() % 4 == 1 { 0 } else { quarters * 15 }
}

fn zone_text(minutes: Int, colon: Str) -> Text {
  fields = [minutes.abs() / 60, minutes.abs() % 60].map(it => it.zero_pad(2))
  "{if minutes < 0 { "-" } else { "+" }}{fields.join(colon)}"
}

// The date and the time that a clock in that zone shows.
fn local(ms: Int, minutes: Int) -> Text { written(:iso, ms + minutes * 60_000)[..23] }

test "a numeric zone gives the same moment, however it's written" (quarters: Quarters) {
  minutes = zone_minutes(quarters)
  zone = "{each("", " ", " UTC", " GMT")}{zone_text(minutes, each("", ":"))}"
  expect stamped_time("{local(start, minutes)}{zone} up") == start
}

// What a line's stamp covers, in microseconds, and its text.
fn stamp_of(text: Str) -> (Range, Text)? {
  line = lines.scan([written(:iso, start), text]).read_times(0).lines[1]
  line.stamp.map(((from, to)) => (line.reading, Text(text[from..to])))
}

type Places = Int where 1 <= it <= 9

// Some digits of a fraction, and what they cover after `start`.
fn fraction(digits: u32, places: Places) -> (Text, Range) {
  text = (Int(digits) % 10.pow(places)).zero_pad(places)
  low = start * millisecond + ("{text}00000"[..6].to_int() else panic("those are digits"))
  (text, Range { low, high: low + if places < 6 { 10.pow(6 - places) - 1 } else { 1 } })
}

test "a fraction before a zone gives the true time, after a dot or a comma" (
  digits: u32,
  places: Places,
  quarters: Quarters,
) {
  minutes = zone_minutes(quarters)
  offset = "{sim.one_of(["", " ", " UTC", " GMT"])}{zone_text(minutes, sim.one_of(["", ":"]))}"
  (zone, ahead): (Text, Int) = each((offset, minutes), ("Z", 0), (" UTC", 0), ("-03", -180))
  (part, truth) = fraction(digits, places)
  stamp = "{local(start, ahead)[..19]}{each(".", ",")}{part}{zone}"
  expect stamp_of("{stamp}{sim.one_of(["", " up", ",up", "] up"])}") == (truth, stamp)
}

test "any other comma ends a stamp, unless three digits follow that aren't a field of CSV" (
  digits: u32,
  places: Places,
) {
  (whole, (part, truth)) = (Text(local(start, 0)[..19]), fraction(digits, places))
  rest = each("", " up", ",Z", ",+01:00", " CET", "Zed", " -12 left", "+1000ms", "0123456789Z")
  is_fraction = places == 3 and not rest.starts_with(",") and not rest.starts_with("0")
  second = Range { low: start * millisecond, high: (start + 1000) * millisecond - 1 }
  expect stamp_of("{whole},{part}{rest}")
    == if is_fraction { (truth, "{whole},{part}") } else { (second, whole) }
}

// The inside of a JSON string, with each character written in any of the ways that JSON allows.
fn escaped_anyhow(text: Str) -> Text {
  var spelled = ""
  for c in text.chars {
    quoted_char = json.quote("{c}")
    units = "{c}".to_utf16().map(it => it.hex(4))
    spelled.add(match Sim.below(5) {
      1 if c == '/' => `\/`
      2 => units.map(it => `\u` + it).join("")
      3 => units.map(it => `\u` + it.upper_ascii()).join("")
      else => quoted_char[1..quoted_char.size - 1]
    })
  }

  spelled
}

test "a JSON line has its true time, and its stamp as written, however it's escaped" (
  scraps: List<Scrap>,
  name: TimeName,
  is_cut_short: Bool,
) {
  stamp = escaped_anyhow(
    each(
      "2027-01-07T03:14:00.000+01:00",
      "07/Jan/2027:01:14:00 -0100",
      "2027/01/07\t02:14:00",
      "Jan 7, 2027 2:14:00\u{202f}PM +1200",
      "{start}",
    )
  )
  is_epoch = json.unquote("\"{stamp}\"") == "{start}"
  around = escaped_anyhow(if is_epoch { "" } else { sim.one_of(["", "🕑", "é\n", `"`, `\`]) })
  own = "\"{escaped_anyhow(name.text[1..name.text.size - 1])}\":\"{around}{stamp}"
  message = "\"msg\":\"{escaped_anyhow(scraps.map(it => it.text).join(""))}\""

  // With no time field of its own, a line gets its first time.
  (opening, closing): (Text, Text) = each(("\{{message},", "}"), (`{"é":{`, "},{message}}"))
  rest: Text = if is_cut_short { sim.one_of(["", `\`, `\u00`]) } else { "{around}\"{closing}" }
  text = "{sim.one_of(["", "web-1  | "])}{opening}{own}{rest}"
  expect stamped_time(text) == start and stamp_of(text)?.1 == stamp
}

test "an escape in a later field never changes a JSON line's first time" (notation: Notation) {
  opening = "\{\"é\":\{{time_field(:ts, notation, start, :tight)}},\"msg\":"
  expect stamp_of(opening + `"\u00e9 07\/Jan\/2027:05:00:00"}`) == stamp_of(opening + `""}`)
}

test "what only looks like an escape in a JSON line isn't read as one" {
  text = each(
    `{"time":"2027-01-07T02:14:00\\u002B01:00"}`,
    `{"time":"2027-01-07T02:14:00\u002","zone":"B01:00"}`,
    `{"msg":"\u0022,\u0022time\u0022:1799276400000","ts":1799288040000}`,
    `{"msg":"\u0022ts\u0022:1799276400000 2027-01-07T02:14:00"}`,
    `2027-01-07T02:14:00\u002B01:00 isn't JSON`,
  )
  expect stamped_time(text) == start
}

type Style = zoned | utc_time_only | zoned_time_only | unix | zoneless | time_only

// Several programs write to one log, on a machine whose zone is that many minutes ahead of UTC.
fn Style.write(self, ms: Int, minutes: Int) -> Text {
  match self {
    :zoned => "{local(ms, minutes)}{zone_text(minutes, ":")}"
    :utc_time_only => "{local(ms, 0)[11..]}Z"
    :zoned_time_only => "{local(ms, minutes)[11..]}{zone_text(minutes, ":")}"
    :unix => "{ms}"
    :zoneless => local(ms, minutes)
    :time_only => local(ms, minutes)[11..]
  }
}

test "a log that has named its zone gives every line's true time, in any mix of styles" (
  quarters: Quarters,
  styles: List<(Style, u16)>,
) {
  minutes = zone_minutes(quarters)
  var texts = [Style.zoned.write(start, minutes)].list(), truth = [start].list(), named = minutes
  for (style, pause) in styles {
    if style is :utc_time_only { named = 0 }
    if style is :zoned | :zoned_time_only { named = minutes }
    now = (try truth.last()) + Int(pause) * 100
    texts.push(style.write(now, named))
    truth.push(now)
  }

  read = lines.scan(texts).read_times(0).lines.filter_map(it => it.reading.low)
  expect read == truth.map(it => it * millisecond)
}

test "lines that get no stamp change nothing about the rest of their log" (
  quarters: Quarters,
  styles: List<(Style, Bool)>,
) {
  minutes = zone_minutes(quarters)
  texts = styles.map(((style, is_quoted)) => {
    "{if is_quoted { sim.one_of(["until ", "E1234 ", "Feb 31 "]) } else { "" }}"
      + style.write(start, if is_quoted { minutes } else { 60 })
  })

  var whole = lines.scan(texts).read_times(start * millisecond)
  whole.lines.retain(it => it.stamp is not none)
  expect lines.scan(whole.lines.map(it => it.text)).read_times(start * millisecond) == whole
}

test "a time that an indented line quotes is never its stamp, in any script" (notation: Notation) {
  word = each("due", "срок", "λήξη", "期限", "תוקף", "é")
  expect stamped_time("{sim.one_of(["  ", "\t"])}{word}: {written(notation, quoted)}") is none
}

test "a bare time is a stamp after one character of any size, and not after two" (elapsed: u16) {
  bracket = each("[", "«", "【", "🕑")
  bare = written(:bare, start + Int(elapsed))
  expect stamped_time("{bracket}{bare} up") == start + Int(elapsed)
  expect stamped_time("{bracket}{bracket}{bare} up") is none
}

table Code          | text: Str {
  color             | "\u{1b}[1;31m"
  color_with_colons | "\u{1b}[38:5:196m"
  reset             | "\u{1b}(B\u{1b}[m"
  erase_line        | "\u{1b}[2K"
  erase_screen      | "\u{1b}[2J"
  column            | "\u{1b}[1G"
  hide_cursor       | "\u{1b}[?25l"
  cursor_shape      | "\u{1b}[2 q"
}

test "a pasted log is what a terminal would show, whatever codes and marks it holds" (
  log: List<(Bool, List<(Code?, Part)>)>,
) {
  var pasted = "", shown = List<Text>()
  for (begins_file, pieces) in log {
    coded = pieces.map(((code, part)) => "{code?.text else ""}{line_of([part])}")
    pasted.add("{if begins_file { "\u{feff}" } else { "" }}{coded.join("")}.\r\n")
    shown.push("{line_of(pieces.map(((_, part)) => copy part))}.")
  }

  expect pastes.split(pasted) == shown
}
