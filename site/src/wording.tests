test length {
  999_999        => "999 ms"
  -1_050_000     => "1.050 s"
  3_600_000_000  => "1 h"
  90_062_000_000 => "1 d 1 h 1 min 2 s"
}

fn between(low: Int?, high: Int?) -> Text { offset(Range { low, high }) }

test between {
  1, none        => "some way ahead"
  none, -1       => "some way behind"
  0, none        => "at least 0 ms ahead"
  1_999, 2_001   => "1 ms to 3 ms ahead"
  -2_001, -1_999 => "1 ms to 3 ms behind"
  -1, 2_000      => "from 1 ms behind to 2 ms ahead"
  1_999, none    => "at least 1 ms ahead"
  -1_001, none   => "at most 2 ms behind, or any amount ahead"
  none, -1_999   => "at least 1 ms behind"
  none, 1_001    => "at most 2 ms ahead, or any amount behind"
  none, none     => "any amount behind or ahead"
}

test "a dial shows its own zone, and marks other days" {
  dial = Dial.around(22 * hour, hour)
  expect dial.span(Range { low: 22 * hour, high: 22 * hour + 999 }) == "23:00:00.000"
  expect dial.span(Range { low: none, high: 23 * hour + 1_500 }) == "00:00:00.001 (+1 d) or earlier"
  expect dial.span(Range { low: -2 * hour, high: none }) == "23:00:00.000 (-1 d) or later"
  expect dial.date() == "1 January"
}
