// Made-up outages with all that a person might do to one: false links, withdrawn ones,
// assumptions, arrangements, any reference, and logs in several formats and time zones. What each
// line's clock showed is worked out here from the story, and never by reading the line.
import time
import ./assumptions { Closeness, Measurement }
import ./incident { Id, Incident, MarkLink }
import ./rules/range { Range, millisecond, minute }

// `tick` is what the last digit is worth, in milliseconds.
pub table Format | tick: Int | names_zone: Bool {
  iso            | 1         | true
  apache         | 1000      | true
  syslog         | 1000      | false
  time_only      | 100       | false
  json           | 1         | true
}

pub table Zone | minutes: Int | sign: Str {
  utc          | 0            | "+"
  paris        | 60           | "+"
  new_york     | -300         | "-"
  kathmandu    | 345          | "+"
  st_johns     | -210         | "-"
}

// Some of these would be read as part of the export, if it didn't guard against that.
pub table Words | text: Str {
  plain         | "request failed"
  fence         | "```"
  step          | "### Step 9"
  doubt         | "- Can't be put in order with E1"
  label         | "**E1** (host 0, line 1)"
}

pub type Host = Int where 0 <= it <= 2
pub type Pause = Int where 1 <= it <= 3000
pub type Fate = kept | backward | withdrawn | withdrawn_backward | restored | deleted

// `skew` is in milliseconds.
pub data Server { format: Format, zone: Zone, skew: i16 }

// `back` picks an earlier event as the cause. A summer stamp has a zone that's an hour further on.
pub data Happening {
  host: Host,
  pause: Pause,
  links: [(u8, Fate)?; 2],
  words: Words,
  has_stamp: Bool,
  is_summer: Bool,
}

// How much room an assumption leaves beyond the truth, in milliseconds. Less than none is false.
pub table Margin | ms: Int {
  exact          | 0
  tight          | 1
  loose          | 700
  wide           | 5000
  just_false     | -1
  far_off        | -2500
}

// `close` leaves out one host, or none.
pub type Hunch =
  | close(but: Host?, margin: Margin)
  | ahead(host: Host, of_next: Bool, below: Margin, above: Margin)
  | in_order(Host)

// A reference of none is a log that has been removed. A hunch comes with whether it's withdrawn.
// A shuffle gives some events a rank. It takes no notice of the evidence, as if that had changed
// since they were arranged.
pub data Story {
  servers: [Server; 3],
  first: Happening,
  more: List<Happening>,
  reference: Host?,
  hunches: [(Hunch, Bool)?; 4],
  shuffles: [[u8?; 9]; 2],
}

// An assumption, as the model has it. `in_order` has a host if it's about that host's lines.
pub data Stated {
  id: Id,
  limits: List<(Point, Point, Int)> = [],
  in_order: Host? = none,
  is_true: Bool = true,
  is_withdrawn: Bool = false,
}

// `truth` is when a highlighted line was really written.
pub data Fact { id: Id, host: Host, line: Size, text: Text, truth: Int, reading: Range }

// `zone` is the one that the reference's first line names, if any. `arranged` has the newest first.
// `leads` has how far ahead each clock really was.
pub data Outage {
  incident: Incident,
  facts: List<Fact>,
  links: List<MarkLink>,
  stated: List<Stated>,
  arranged: List<List<Id>>,
  reference: Host,
  zone: Int?,
  leads: List<Int>,
}

// Two seconds before a new year, in milliseconds, so that stamps have to roll over.
const start = 1_798_761_598_000

fn Server.zone_minutes(self, is_summer: Bool) -> Int {
  if @format is :json { return 0 }
  @zone.minutes + if is_summer and @format.names_zone { 60 } else { 0 }
}

fn Server.stamp(self, now: Int, is_summer: Bool) -> Text {
  minutes = @zone_minutes(is_summer)
  iso = time.format_ms(Moment.from_ms(now + @skew + minutes * 60_000))
  zone = [minutes.abs() / 60, minutes.abs() % 60].map(it => it.zero_pad(2))
  month = if iso[5..7] == "12" { "Dec" } else { "Jan" }
  match @format {
    :iso => "{iso[..23]}{@zone.sign}{zone.join(":")}"
    :apache => "[{iso[8..10]}/{month}/{iso[..4]}:{iso[11..19]} {@zone.sign}{zone.join("")}]"
    :syslog => "{month} {iso[8..10]} {iso[11..19]}"
    :time_only => iso[11..21]
    :json => "\{\"time\":{now + @skew}}"
  }
}

// A zone that the log doesn't name shows up as part of its clock's offset.
fn Server.reading(self, now: Int) -> Range {
  shown = now + @lead()
  low = (shown - shown % @format.tick) * millisecond
  Range { low, high: low + @format.tick * millisecond - 1 }
}

// `begun` is when the incident was, in milliseconds.
pub fn Story.play(self, most_events: Size = 9, begun: Int = start) -> Outage {
  // A log and a mark that have gone keep ids from matching positions.
  var incident = Incident(Moment.from_ms(begun))
  gone = incident.add_log("gone", ["10:00:00 gone"])
  _ = incident.highlight(gone, 0)
  incident.remove_log(gone)
  logs = List.filled_by(3, host => {
    incident.add_log("host {host}", ["{@servers[host].stamp(start, false)} boot"])
  })

  var stated = List<Stated>()
  for (hunch, is_withdrawn) in @hunches.filter_map(it => it) {
    made = @assume(edit incident, logs, hunch)
    incident.set_withdrawn(made.id, is_withdrawn)
    stated.push(Stated { ..made, is_withdrawn })
  }

  var facts = List<Fact>(), links = List<MarkLink>(), now = start
  var last_stamped = @servers.map(server => server.reading(start))
  for event in ([@first] + @more).first_items(most_events) {
    now += event.pause
    server = @servers[event.host]
    if event.has_stamp { last_stamped[event.host] = server.reading(now) }
    Range { low, high } = copy last_stamped[event.host]
    for edit fact in facts {
      if event.has_stamp and fact.host == event.host and fact.reading.high is none {
        fact.reading = Range { low: fact.reading.low, high }
      }
    }

    lead = if event.has_stamp { "{server.stamp(now, event.is_summer)} " } else { "" }
    text = "{lead}{event.words.text}"
    line = 1 + facts.count(it => it.host == event.host)
    incident.extend_log(logs[event.host], "host {event.host}", [text])
    id = incident.highlight(logs[event.host], line) else panic("the line wasn't added")
    incident.set_note(id, "see\n{event.words.text}")
    for (back, fate) in event.links.filter_map(it => it) {
      cause = facts.get(Int(back) % max(facts.size, 1)) else continue
      make_link(edit incident, edit links, cause.id, id, fate)
    }

    reading = Range { low, high: if event.has_stamp { high } else { none } }
    facts.push(Fact { id, host: event.host, line, text, truth: now * millisecond, reading })
  }

  var arranged = List<List<Id>>()
  for ranks in @shuffles {
    count = min(facts.size, ranks.size)
    ranked = List.filled_by(count, i => (ranks[i], facts[i].id)).filter(it => it.0 is not none)
    order: List<Id> = ranked.sorted_by(it => it.0 else 0).map(it => it.1)
    if order.size < 2 { continue }
    incident.arrange(order)
    arranged.insert(0, order)
  }

  incident.reference = if @reference is some(host) { logs[host] } else { gone }
  reference = @reference else 0
  server = @servers[reference]
  is_named = server.format is :iso | :apache
  zone: Int? = if is_named { server.zone_minutes(false) * minute } else { none }
  leads = @servers.map(it => it.lead() * millisecond)
  Outage { incident, facts, links, stated, arranged, reference, zone, leads }
}

// How far ahead its clock is, in milliseconds.
fn Server.lead(self) -> Int {
  @skew + if @format.names_zone { 0 } else { @zone.minutes * 60_000 }
}

// A clock that's ahead of another read zero earlier.
fn at_most_ahead(host: Int, other: Int, ms: Int) -> (Point, Point, Int) {
  (:clock(host), :clock(other), ms * millisecond)
}

fn Story.assume(self, edit incident: Incident, logs: [Id], hunch: Hunch) -> Stated {
  leads = @servers.map(it => it.lead())
  reason = "see\n## Timeline"
  match hunch {
    :close(but, margin) => {
      hosts: List<Int> = [0, 1, 2].filter(it => it != but)
      spread = hosts.flat_map(a => hosts.map(b => leads[a] - leads[b])).max() else 0
      within_ms = max(spread + margin.ms, 0)
      Stated {
        id: incident.assume(
          :close(Closeness { logs: hosts.map(it => logs[it]), within_ms }),
          reason,
        ),
        limits: hosts.flat_map(a => hosts.map(b => at_most_ahead(a, b, within_ms))),
        is_true: spread <= within_ms,
      }
    }
    :ahead(host, of_next, below, above) => {
      other = (host + if of_next { 1 } else { 2 }) % 3
      truth = leads[host] - leads[other]
      least_ms = truth - below.ms
      most_ms = max(truth + above.ms, least_ms)
      measured = Measurement { log: logs[host], other: logs[other], least_ms, most_ms }
      Stated {
        id: incident.assume(:ahead(measured), reason),
        limits: [at_most_ahead(host, other, most_ms), at_most_ahead(other, host, -least_ms)],
        is_true: least_ms <= truth <= most_ms,
      }
    }
    :in_order(host) => Stated { id: incident.assume(:in_order(logs[host]), reason), in_order: host }
  }
}

// Does to the incident what a person would, and records in `links` what should come of it.
fn make_link(edit incident: Incident, edit links: List<MarkLink>, early: Id, late: Id, fate: Fate) {
  (cause, effect) = if fate is :backward | :withdrawn_backward {
    (late, early)
  } else {
    (early, late)
  }

  is_withdrawn = fate is :withdrawn | :withdrawn_backward
  incident.link(cause, effect)
  if is_withdrawn or fate is :restored { incident.withdraw(cause, effect) }
  if fate is :restored { incident.link(cause, effect) }
  if fate is :deleted { incident.unlink(cause, effect) }

  links.retain(it => (it.cause, it.effect) != (cause, effect))
  if fate is not :deleted { links.push(MarkLink { cause, effect, is_withdrawn }) }
}

pub fn Outage.standing(self) -> List<MarkLink> { @links.filter(it => not it.is_withdrawn) }

pub fn Outage.assumed(self) -> List<Stated> { @stated.filter(it => not it.is_withdrawn) }

// The same outage, with only these assumptions.
pub fn Outage.with_only(self, stated: [Stated]) -> Outage {
  Outage { ..self, stated: stated.list() }
}

pub fn Outage.fact(self, id: Id) -> Fact {
  @facts.first_where(it => it.id == id) else panic("there's no such event")
}

// A slow model of the rules. A point is the moment at which a clock read zero, or an event.
pub type Point = clock(Int) | event(Id)

// The longest that each point can be after `from`, going by these links, the stamps and the
// assumptions. A point that's missing has no limit. It's none if limits that lead on from `from`
// contradict each other.
fn Outage.longest_after(self, from: Point, links: [MarkLink]) -> Map<Point, Int>? {
  var limits: List<(Point, Point, Int)> =
    links.map(it => (Point.event(it.effect), Point.event(it.cause), -1))
  for fact in @facts {
    if fact.reading.high is some(high) { limits.push((:clock(fact.host), :event(fact.id), high)) }
    if fact.reading.low is some(low) { limits.push((:event(fact.id), :clock(fact.host), -low)) }
  }

  for it in @assumed() {
    limits.extend(it.limits)
    lines = @facts.filter(fact => fact.host == it.in_order)
    for below in lines {
      for above in lines {
        if above.line < below.line { limits.push((:event(below.id), :event(above.id), -1)) }
      }
    }
  }

  var longest = Map<Point, Int>()
  longest[from] = 0
  for _ in 0..=3 + @facts.size {
    var is_settled = true
    for (a, b, most) in limits {
      through = (longest.get(a) else continue) + most
      if longest.get(b) is some(known) and known <= through { continue }
      longest[b] = through
      is_settled = false
    }

    if is_settled { return longest }
  }

  none
}

pub fn Outage.is_possible(self, links: [MarkLink]) -> Bool {
  @facts.all(it => @longest_after(:event(it.id), links) is not none)
    and [0, 1, 2].all(host => @longest_after(:clock(host), links) is not none)
}

// How long after one point another can be.
pub fn Outage.gap(self, from: Point, to: Point, links: [MarkLink]) -> Range {
  forward = @longest_after(from, links) else panic("the links contradict each other")
  backward = @longest_after(to, links) else panic("the links contradict each other")
  Range { low: backward.get(from).map(it => -it), high: forward.get(to).map(it => it) }
}

pub fn Outage.is_before(self, first: Id, then: Id) -> Bool {
  @gap(:event(first), :event(then), @standing()).low is some(least) and least > 0
}

// The same incident, had nothing been arranged.
pub fn Outage.unarranged(self) -> Incident {
  var incident = copy @incident
  incident.reset_order(incident.marks.keys())
  expect incident.arrangements.is_empty()
  incident
}
