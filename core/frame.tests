fn ramp(size: Size) -> Trace { Trace.from_values(List.filled_by(size, at => F64(at))) }

test "a falling axis with downward peaks is turned the right way" {
  trace = Trace.new([40.0, 30.0, 20.0, 0.0], [100.0, 60.0, 90.0, 100.0])
  frame = Frame.new(trace, :down, [], known_noise: 2.0)
  expect frame.places == [0.0, 0.25, 0.5, 1.0]
  expect frame.heights == [0.0, 1.0, 0.25, 0.0]
  expect frame.heights.map(height => frame.value_of(height)) == trace.values
  expect frame.noise == 0.05
}

test "empty stretches include their ends, in either order, and may overlap or miss the trace" {
  empty = [
    Stretch { from: 2.0, to: 1.0 },
    Stretch { from: 1.5, to: 2.5 },
    Stretch { from: -9.0, to: -8.0 },
    Stretch { from: 5.0, to: F64.infinity() },
  ]

  expect Frame.new(ramp(7), :up, empty).is_empty == [false, true, true, false, false, true, true]
}

test "the widest peak is a fifth of the trace, or 16 samples if that's more, unless it's given" {
  expect Frame.new(ramp(1001), :up, []).widest_peak == 200.0
  expect Frame.new(ramp(41), :up, []).widest_peak == 16.0
  expect Frame.new(ramp(5), :up, []).widest_peak == 4.0
  expect Frame.new(ramp(1001), :up, [], 30.0).widest_peak == 30.0
  expect Frame.new(ramp(1001), :up, [], F64.infinity()).widest_peak == 1000.0
}

test "settings that make no sense are refused" {
  trace = ramp(9)
  expect Frame.new(trace, :up, [Stretch { from: 1.0, to: F64.nan() }]) fails :stretch_not_a_number(
    0
  )
  expect Frame.new(trace, :up, [], each(1.9, 0.0, -5.0, F64.nan())) fails :widest_peak_below(_)
  expect Frame.new(
    trace,
    :up,
    [],
    known_noise: each(-1.0, F64.nan(), F64.infinity()),
  ) fails :invalid_noise
}

test "a trace whose range doesn't fit in a float is refused" {
  vast = [-1e308, 0.0, 1e308]
  expect Frame.new(Trace.from_values(vast), :up, []) fails :overflow
  expect Frame.new(Trace.new(vast, [1.0, 2.0, 3.0]), :up, []) fails :overflow
}
