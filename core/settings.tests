import ./made_up { framed }

fn ramp(size: Size) -> Trace { Trace.from_values(List.filled_by(size, at => F64(at))) }

test "empty stretches include their ends, in either order, and may overlap or miss the trace" {
  empty = [
    Stretch { from: 2.0, to: 1.0 },
    Stretch { from: 1.5, to: 2.5 },
    Stretch { from: -9.0, to: -8.0 },
    Stretch { from: 5.0, to: F64.infinity() },
  ]

  expect framed(ramp(7), empty).is_empty == [false, true, true, false, false, true, true]
}

test "the widest peak is a fifth of the trace, or 16 samples if that's more, unless it's given" {
  expect framed(ramp(1001)).widest_peak == 200.0
  expect framed(ramp(41)).widest_peak == 16.0
  expect framed(ramp(5)).widest_peak == 4.0
  expect framed(ramp(1001), [], Options { widest_peak: 30.0 }).widest_peak == 30.0
  expect framed(ramp(1001), [], Options { widest_peak: F64.infinity() }).widest_peak == 1000.0
}

test "settings that make no sense are refused" {
  trace = ramp(9)
  expect framed(trace, [Stretch { from: 1.0, to: F64.nan() }]) fails :stretch_not_a_number(0)
  expect framed(trace, [], Options {
    widest_peak: each(1.9, 0.0, -5.0, F64.nan()),
  }) fails :widest_peak_below(_)

  expect framed(trace, [], Options {
    noise: each(-1.0, F64.nan(), F64.infinity()),
  }) fails :invalid_noise
}
