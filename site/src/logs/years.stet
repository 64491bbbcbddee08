// Chooses the year for a log that leaves it out, by the days that it shares with other logs. A log
// such as dmesg's begins at boot, so its first date says little about the outage.
import time
import ../rules/range { day }
import ./lines { ScannedLog, local_time }
import ./stamps { Stamp }

// In days.
const month = 31
const half_year = 183

// For each log, when its first stamp was, if that has a month and a day but no year.
pub fn first_times(logs: [ScannedLog], today: Int) -> List<Int?> {
  dated = logs.map(log => dated_days(log))
  years = Set.of(dated.flat_map(days => days.map(it => time.Date.from_day_number(it).year)))
  candidates = Set.of(years.keys().flat_map(year => [year - 1, year, year + 1])).keys()

  logs.map(log => {
    stamps = yearless_stamps(log)
    best = try candidates
      .filter_map(year => times_from(year, stamps))
      .min_by(
        times => (
          -dated.count(days => comes_within(month, times, days)),
          -dated.count(days => comes_within(half_year, times, days)),
          (times[0] - today).abs(),
        )
      )

    best[0]
  })
}

// The whole dates that a log lends, in order.
fn dated_days(log: ScannedLog) -> List<time.DayNumber> {
  days =
    log.lenders().filter_map(it => if it.dating is :full(date) { date.day_number() } else { none })
  Set.of(days).keys().sorted()
}

// One for each day. Those below a whole date go by that, and are left out.
fn yearless_stamps(log: ScannedLog) -> List<Stamp> {
  var found = List<Stamp>()
  for stamp in log.lenders() {
    if stamp.dating is :full(_) { break }
    if stamp.dating is not :undated and stamp.dating != found.last()?.dating { found.push(stamp) }
  }

  found
}

// Their times if the first is in that year. It's none if that leaves no place for a 29 February.
fn times_from(year: Int, stamps: [Stamp]) -> List<Int>? {
  :yearless(first_month, first_day) = (try stamps.first()).dating else return none
  var times = List<Int>()
  var previous = (try time.Date.of(year, first_month, first_day)).day_number() * day
  for stamp in stamps {
    next = try local_time(stamp, previous)
    if (next - previous).abs() > half_year * day { return none }
    times.push(next)
    previous = next
  }

  times
}

fn comes_within(reach: Int, times: [Int], days: [time.DayNumber]) -> Bool {
  times.map(it => it.floor_div(day)).any(own => {
    days.get(days.partition_point(it => it < own - reach)) is some(next) and next <= own + reach
  })
}
