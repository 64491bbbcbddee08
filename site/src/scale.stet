// Places times across a chart, in percent. An outage mixes milliseconds with minutes, so long gaps
// are squeezed. Order is kept, and distance isn't.
import ./rules/range { millisecond, second }

// The room at each side, for times beyond those that the scale was made for.
const margin = 5.0
const tiny_gap = 5 * millisecond

pub data Stop { key time: Int, x: F64 }

pub type Scale { stops: List<Stop> }

pub fn Scale.new(times: [Int]) -> Scale {
  sorted = times.sorted()
  usual = F64(usual_gap(sorted))
  var stops = List<Stop>(), width = 0.0
  for time in sorted {
    if stops.last() is some(last) {
      if last.time == time { continue }
      width += (1.0 + F64(time - last.time) / usual).ln()
    }

    stops.push(Stop { time, x: width })
  }

  for edit stop in stops {
    stop.x = if width == 0.0 { 50.0 } else { margin + stop.x / width * (100.0 - 2.0 * margin) }
  }

  Scale { stops }
}

// Gaps up to this are drawn roughly in proportion. It's the median, apart from the many tiny gaps
// that only come from the rounding of stamps.
fn usual_gap(sorted: [Int]) -> Int {
  var gaps = List<Int>()
  for i in 1..sorted.size {
    gap = sorted[i] - sorted[i - 1]
    if gap > tiny_gap { gaps.push(gap) }
  }

  gaps.sorted().get(gaps.size / 2) else tiny_gap
}

pub fn Scale.x(self, time: Int) -> F64 {
  next = @stops.partition_point(stop => stop.time <= time)
  match (@stops.get(next - 1), @stops.get(next)) {
    (some(a), some(b)) => a.x + (b.x - a.x) * F64(time - a.time) / F64(b.time - a.time)
    (some(last), none) => last.x + overshoot(time - last.time)
    (none, some(first)) => first.x - overshoot(first.time - time)
    (none, none) => 50.0
  }
}

fn overshoot(distance: Int) -> F64 { margin * F64(distance) / F64(distance + 20 * second) }

// Stops to label, which are at least `spacing` apart.
pub fn Scale.ticks(self, spacing: F64) -> List<Stop> {
  var found = List<Stop>()
  for stop in @stops {
    if found.last() is some(last) and stop.x - last.x < spacing { continue }
    found.push(stop)
  }

  found
}

test "a gap that's seven times the usual one is drawn three times as wide" {
  scale = Scale([18, 0, 2, 2, 4].map(it => it * second))
  expect [0, 1, 4, 18].map(it => scale.x(it * second).round()) == [5.0, 14.0, 41.0, 95.0]
  expect scale.ticks(40.0).map(stop => stop.time) == [0, 18 * second]
}

test "a later time is never further left, or off the chart" (times: List<i32>, a: i32, b: i32) {
  scale = Scale(times.map(time => Int(time)))
  expect 0.0 <= scale.x(min(a, b)) <= scale.x(max(a, b)) <= 100.0
}
