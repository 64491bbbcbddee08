// Which stamps may lend a date, a year or a zone to other lines.
import sim
import time
import ../exports { exported, marked_incident }
import ../incident { Incident }
import ../machines
import ../rules/range { hour, millisecond }
import ./lines { TimedLog }

// What comes before a line's time, and whether that time then leads.
table Opening     | text: Str                      | leads: Bool {
  nothing         | ""                             | true
  no_letters      | "10.0.0.1 - - ["               | true
  one_word        | "Opened "                      | true
  word_and_number | "[worker-12] "                 | true
  accents         | "cre\u{301}e\u{301}e "         | true
  other_script    | "प्रारंभ "                       | true
  padded_level    | "  INFO "                      | true
  container       | "shop-web-1  | INFO "          | true
  json_field      | `{"job":{"id":"a b"},"time":"` | true
  ts              | "level=info ts="               | true
  time            | `level=info time="`            | true
  timestamp       | "web-1 | a=b (timestamp="      | true
  two_words       | "expired at "                  | false
  split_by_digit  | "web1a "                       | false
  two_in_script   | "срок до "                     | false
  in_container    | "web-1  | Error: due "         | false
  json_payload    | `{"job":{"time":"`             | false
  longer_label    | "a uptime="                    | false
  other_label     | "expiry_time="                 | false
  dotted_label    | "job.ts="                      | false
  earlier_label   | "a time=31 "                   | false
}

type Notation = full | zoned | unix | yearless | bare | bare_zoned | ambiguous | year_last

// `hours` is from 02:00 on 7 January 2027, and so reaches a few years each way.
data Entry { opening: Opening, notation: Notation, hours: i16 }

const start = 1_799_287_200_000

fn Entry.write(self) -> Text {
  ms = start + Int(@hours) * 3_600_000
  iso = time.format_ms(Moment.from_ms(ms))
  month = time.month_names[time.date(Moment.from_ms(ms)).month - 1]
  stamp: Text = match @notation {
    :full => iso[..19]
    :zoned => "{iso[..19]}+05:00"
    :unix => "{ms}"
    :yearless => "{month[..3]} {iso[8..10]} {iso[11..19]}"
    :year_last => "Thu {month[..3]} {iso[8..10]} {iso[11..19]} {iso[..4]}"
    :bare => iso[11..19]
    :bare_zoned => "{iso[11..19]}-03:00"
    :ambiguous => "{iso[5..7]}/{iso[8..10]}/{iso[..4]} {iso[11..19]}"
  }

  "{@opening.text}{stamp} up"
}

// Reads an incident's logs together, and leaves out the lines that have no stamp.
fn stamped(logs: [List<Text>]) -> List<TimedLog> {
  var outage = Incident(Moment.from_ms(start))
  for i, texts in logs { outage.add_log("host {i}", texts) }
  machines.read_all(outage.logs, outage.created).map(machine => TimedLog {
    lines: machine.log.lines.filter(it => it.stamp is not none),
    zone: machine.log.zone,
    names_zone: machine.log.names_zone,
    has_dates: machine.log.has_dates,
  })
}

test "where a stamp leads, adding one that doesn't changes no other line's stamp, in any log" (
  own: List<Entry>,
  leader: Entry,
  added: Entry,
  others: [List<Entry>; 2],
) {
  var texts = own.map(it => it.write())
  texts.insert(Sim.below(texts.size + 1), Entry { ..leader, opening: :nothing }.write())
  var logs = others.map(log => log.map(it => it.write())).list()
  place = Sim.below(3)
  logs.insert(place, texts)
  before = stamped(logs)

  opening = each(Opening.all.filter(it => not it.leads))
  quote = "{Entry { ..added, opening }.write()} (added)"
  logs[place].insert(Sim.below(texts.size + 1), quote)
  var after = stamped(logs)
  after[place].lines.retain(it => it.text != quote)
  expect after == before
}

// In microseconds, midnight UTC on 5 January 2020. With no year to borrow, it would be 2027.
const lent_day = 1_578_182_400_000 * millisecond
const default_day = 1_799_107_200_000 * millisecond

test "a stamp lends its year and zone exactly when it leads, or none in its log does" {
  (opening, does_next_lead) = (each(Opening.all), each(false, true))
  next = "{if does_next_lead { "" } else { "app worker " }}Jan 5 03:00:00 b"
  read = stamped([["{opening.text}2020-01-05T02:00:00+01:00 a", next], ["Jan 5 04:00:00 c"]])
  lends = opening.leads or not does_next_lead
  expect read.flat_map(log => log.lines.filter_map(it => it.reading.low))
    == if lends {
      [lent_day + hour, lent_day + 2 * hour, lent_day + 4 * hour]
    } else {
      [lent_day + hour, default_day + 3 * hour, default_day + 4 * hour]
    }
}

test "a stamp gives its log dates exactly when it leads, or none in its log does" {
  (opening, does_next_lead) = (each(Opening.all), each(false, true))
  next = if does_next_lead { "took 00:00:30" } else { "it took 00:00:30" }
  log = stamped([["{opening.text}2020-01-05T02:00:00 a", next]])[0]
  expect log.has_dates == (opening.leads or not does_next_lead)
  expect log.lines.size == if log.has_dates { 1 } else { 2 }
}

test "a Unix time after a longer label is its line's stamp, but lends its log no date" {
  (label, lends) = each(("ts", true), ("event_ts", false))
  text = exported(marked_incident([("db", "02:14:05 up\nlevel=info {label}=1799288047 denied")]))
  expect text.contains("- When: 02:14:07.000 to 02:14:07.999\n")
  expect text.contains("on 7 January") == lends and text.contains("**Warning:**") != lends
  expect text.contains("The log of **db** has no dates") != lends
}
