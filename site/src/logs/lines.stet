// Works out what a machine's clock showed as each line of its log was written.
import time
import ../rules/range { Range, day, second }
import ./stamps { Stamp }

pub data Line {
  text: Text,
  // Where its timestamp begins and ends, if it has one.
  stamp: (Int, Int)?,
  // In microseconds since 1970.
  reading: Range,
}

// `zone` is the first time zone that a stamp lends, or else UTC.
pub data TimedLog { lines: List<Line>, zone: Int, names_zone: Bool, has_dates: Bool }

pub fn has_stamp(texts: [Text]) -> Bool { texts.any(text => stamps.find(text) is not none) }

// A log's lines, each with the stamp that it seems to have. Finding them is the slow part.
pub type ScannedLog { pub readonly texts: [Text], found: List<Stamp?>, has_leader: Bool }
  claim @found.size == @texts.size

pub fn scan(texts: [Text]) -> ScannedLog {
  found = texts.map(text => stamps.find(text))
  ScannedLog { texts, has_leader: found.any(it => it?.leads == true), found }
}

// Whether other lines may go by a stamp's date and zone. If none in its log leads, any may be the
// log's own.
fn ScannedLog.may_lend(self, stamp: Stamp) -> Bool { stamp.leads or not @has_leader }

pub fn ScannedLog.lenders(self) -> List<Stamp> {
  @found.filter_map(it => it).filter(it => @may_lend(it))
}

// A stamp that has no year or no date gets the one that puts it nearest to the last stamp that may
// lend one. Until there's such a stamp, it goes by `near`, which years.stet chooses.
pub fn ScannedLog.read_times(self, near: Int) -> TimedLog {
  claim result.lines.size == @texts.size
    and every i, line in result.lines { line.text == @texts[i] }
  claim every i in 0..result.lines.size { is_between_stamps(result.lines, i) }

  lenders = @lenders()
  has_dates = lenders.any(it => it.dating is not :undated)
  zones = lenders.filter(it => counts(it, has_dates)).filter_map(it => it.zone)
  first_zone = zones.first() else 0

  var timed =
    @texts.map(text => Line { text, stamp: none, reading: Range { low: none, high: none } })
  var previous = near - first_zone, named_zone = first_zone
  for i, candidate in @found {
    stamp = candidate else continue
    if not counts(stamp, has_dates) { continue }
    zone = if stamp.is_epoch { 0 } else { stamp.zone else named_zone }
    start = (local_time(stamp, previous + zone) else continue) - zone
    timed[i].stamp = (stamp.start, stamp.end)
    timed[i].reading = lasting(start, stamp.tick)
    if @may_lend(stamp) {
      previous = start
      named_zone = stamp.zone else named_zone
    }
  }

  fill_between_stamps(edit timed)
  TimedLog { lines: timed, zone: first_zone, names_zone: not zones.is_empty(), has_dates }
}

// In a log that has dates, a bare time in mid-line is something else, such as a duration.
fn counts(stamp: Stamp, has_dates: Bool) -> Bool { not (has_dates and stamp.is_doubtful) }

// A stamp covers the whole of its last digit. The finest ones get a spare microsecond, so that a
// cause and its effect can share one.
fn lasting(start: Int, tick: Int) -> Range { Range { low: start, high: start + max(tick - 1, 1) } }

// The time nearest to `near` that a stamp could stand for.
pub fn local_time(stamp: Stamp, near: Int) -> Int? {
  near_day = near.floor_div(day)
  days: List<Int> = match stamp.dating {
    :full(date) => [date.day_number()]
    :undated => [near_day - 1, near_day, near_day + 1]
    :yearless(month, number) => {
      year = time.Date.from_day_number(try time.DayNumber.of(near_day)).year
      [year - 1, year, year + 1].filter_map(it => time.Date.of(it, month, number)?.day_number())
    }
  }

  days.map(it => it * day + stamp.since_midnight).min_by(it => (it - near).abs())
}

// A line with no stamp, as in a stack trace, was written after the stamp above it and before the
// one below. If the one below is earlier, another file was pasted there, and it says nothing.
fn fill_between_stamps(edit timed: List<Line>) {
  claim timed.size == (old timed).size and every i, line in timed {
    (old timed)[i]
      == if line.stamp is none { Line { ..line, reading: (old timed)[i].reading } } else { line }
  }

  claim every i in 0..timed.size { is_between_stamps(timed, i) }

  spec given = timed
  var above: Int? = none, below: Int? = none
  for at, edit line in timed {
    invariant above == start_above(given, at)
    invariant timed.size == given.size and every i in 0..given.size {
      timed[i]
        == if i < at and given[i].stamp is none {
          Line { ..given[i], reading: Range { low: start_above(given, i), high: none } }
        } else {
          given[i]
        }
    }

    if line.stamp is none {
      line.reading = Range { low: above, high: none }
    } else {
      above = line.reading.low
    }
  }

  spec half_done = timed
  for i in reverse 0..timed.size {
    invariant below == end_below(given, i)
    invariant timed.size == given.size and every j in 0..given.size {
      if j < i or given[j].stamp is not none {
        timed[j] == half_done[j]
      } else {
        timed[j] == Line { ..given[j], reading: timed[j].reading }
          and is_filled(timed[j].reading, start_above(given, j), end_below(given, j))
      }
    }

    edit line = timed[i]
    if line.stamp is not none {
      below = line.reading.high
    } else if below is some(high) and (line.reading.low else high) <= high {
      line.reading = Range { low: line.reading.low, high }
    }
  }

  prove every i in 0..=given.size { start_above(timed, i) == start_above(given, i) }
  prove every i in 0..=given.size { end_below(timed, i) == end_below(given, i) }
}

pub spec fn is_between_stamps(timed: [Line], at: Int) -> Bool {
  0 <= at < timed.size
    and (timed[at].stamp is not none
      or is_filled(timed[at].reading, start_above(timed, at), end_below(timed, at)))
}

spec fn is_filled(reading: Range, above: Int?, below: Int?) -> Bool {
  is_backward = above is some(low) and below is some(high) and high < low
  reading.low == above and reading.high == if is_backward { none } else { below }
}

// Where the nearest stamp above a line starts.
spec fn start_above(timed: [Line], at: Int) -> Int? {
  line = timed.get(at - 1) else return none
  if line.stamp is none { start_above(timed, at - 1) } else { line.reading.low }
}

// Where the nearest stamp at or below a line ends.
spec fn end_below(timed: [Line], at: Int) -> Int? {
  decreases timed.size - at

  line = timed.get(at) else return none
  if line.stamp is none { end_below(timed, at + 1) } else { line.reading.high }
}

// A line's stamp begins more than a second before the nearest stamp above it begins.
pub spec fn runs_backward(timed: [Line], at: Int) -> Bool {
  timed.get(at) is some(line)
    and line.stamp is not none
    and line.reading.low is some(start)
    and start_above(timed, at) is some(above)
    and above - start > 1_000_000
}

// The positions of the lines at which the log runs backward. Up to a second is let off, since
// threads write a little out of turn.
pub fn TimedLog.backward_lines(self) -> List<Size> {
  claim every at: Size { result.has(at) == runs_backward(@lines, at) }
  claim every i in 1..result.size { result[i - 1] < result[i] }
  claim result.is_empty() != any at in 0..@lines.size { runs_backward(@lines, at) }

  var found = List<Size>(), above: Int? = none
  for at, line in @lines {
    invariant above == start_above(@lines, at)
    invariant every i: Size { found.has(i) == (i < at and runs_backward(@lines, i)) }

    if line.stamp is none { continue }
    if above is some(earlier) and line.reading.low is some(start) and start < earlier - second {
      found.push(at)
    }

    above = line.reading.low
  }

  found
}
