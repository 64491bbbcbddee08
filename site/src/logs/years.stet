// Chooses where each log starts, for one that leaves out its year or its whole date. From there on,
// lines.stet has each stamp go by the one above it.
import time
import ../rules/range { day, millisecond }
import ./lines { ScannedLog, local_time }
import ./stamps { Stamp }

// In days.
const month = 31
const half_year = 183

// For each log, the time that its first stamp is put nearest to. There are two rules:
//
// - Usually it's the first date that any log lends, or else when the incident was begun.
// - A log that writes its years last may begin at boot, as dmesg's does, and then its first date
//   says little about the outage. So the first rule passes over such dates, and if any is lent, a
//   log with no years goes by the days that it shares with the others.
pub fn starting_times(logs: [ScannedLog], begun: Moment) -> List<Int> {
  lent = logs.map(log => log.lenders())
  today = begun.ms() * millisecond
  usual = lent.filter_map(stamps => first_usual_date(stamps)).first() else today
  if not lent.any(stamps => stamps.any(it => it.has_year_last)) { return logs.map(_ => usual) }
  by_shared_days(lent, today).map(start => start else usual)
}

// The time of the first of these stamps whose whole date is in the usual place, before its time.
fn first_usual_date(lenders: [Stamp]) -> Int? {
  local_time(try lenders.first_where(it => it.dating is :full(_) and not it.has_year_last), 0)
}

// For each log, when its first stamp was, if that has a month and a day but no year.
fn by_shared_days(lent: [List<Stamp>], today: Int) -> List<Int?> {
  dated = lent.map(lenders => dated_days(lenders))
  years = Set.of(dated.flat_map(days => days.map(it => time.Date.from_day_number(it).year)))
  candidates = Set.of(years.keys().flat_map(year => [year - 1, year, year + 1])).keys()

  lent.map(lenders => {
    stamps = yearless_stamps(lenders)
    best = try candidates
      .filter_map(year => times_from(year, stamps))
      .min_by(
        times => (
          -dated.count(days => comes_within(month, times, days)),
          -dated.count(days => comes_within(half_year, times, days)),
          (times[0] - today).abs(),
        )
      )

    best[0]
  })
}

// The whole dates that a log lends, in order.
fn dated_days(lenders: [Stamp]) -> List<time.DayNumber> {
  days = lenders.filter_map(it => if it.dating is :full(date) { date.day_number() } else { none })
  Set.of(days).keys().sorted()
}

// One for each day. Those below a whole date go by that, and are left out.
fn yearless_stamps(lenders: [Stamp]) -> List<Stamp> {
  var found = List<Stamp>()
  for stamp in lenders {
    if stamp.dating is :full(_) { break }
    if stamp.dating is not :undated and stamp.dating != found.last()?.dating { found.push(stamp) }
  }

  found
}

// Their times if the first is in that year. It's none if that leaves no place for a 29 February.
fn times_from(year: Int, stamps: [Stamp]) -> List<Int>? {
  :yearless(first_month, first_day) = (try stamps.first()).dating else return none
  var times = List<Int>()
  var previous = (try time.Date.of(year, first_month, first_day)).day_number() * day
  for stamp in stamps {
    next = try local_time(stamp, previous)
    if (next - previous).abs() > half_year * day { return none }
    times.push(next)
    previous = next
  }

  times
}

fn comes_within(reach: Int, times: [Int], days: [time.DayNumber]) -> Bool {
  times.map(it => it.floor_div(day)).any(own => {
    days.get(days.partition_point(it => it < own - reach)) is some(next) and next <= own + reach
  })
}
