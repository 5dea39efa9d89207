import ./made_up { framed }
import ./settings { Options }

test "a falling axis with downward peaks is turned the right way" {
  trace = Trace.new([40.0, 30.0, 20.0, 0.0], [100.0, 60.0, 90.0, 100.0])
  frame = framed(trace, [], Options { noise: 2.0 }, :down)
  expect frame.places == [0.0, 0.25, 0.5, 1.0]
  expect frame.heights == [0.0, 1.0, 0.25, 0.0]
  expect frame.heights.map(height => frame.value_of(height)) == trace.values
  expect frame.noise == 0.05
}

test "a trace whose range doesn't fit in a float is refused" {
  vast = [-1e308, 0.0, 1e308]
  expect framed(Trace.from_values(vast)) fails :overflow
  expect framed(Trace.new(vast, [1.0, 2.0, 3.0])) fails :overflow
}
