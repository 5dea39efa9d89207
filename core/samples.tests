test "positions may rise or fall, at any spacing" {
  positions: List<F64> = each([1.0, 2.0, 5.0], [5.0, 4.0, 1.0])
  trace = Trace.new(positions, [7.0, 8.0, 9.0])
  expect trace.span() == 4.0
  expect List.filled_by(3, at => trace.share_of_axis(at)) == [0.5, 2.0, 1.5]
  expect List.filled_by(3, at => trace.share_of_axis(at, 2.0)) == [0.5, 0.5, 0.0]
}

expect Trace.from_values([7.0, 8.0, 9.0]).positions == [0.0, 1.0, 2.0]

test "a trace that makes no sense is refused, and the sample at fault is named" {
  values = [7.0, 8.0, 9.0]
  expect Trace.from_values([]) fails :too_few_samples
  expect Trace.from_values([7.0, 8.0]) fails :too_few_samples
  expect Trace.from_values([7.0, F64.nan(), 9.0]) fails :value_not_finite(1)
  expect Trace.new([1.0, 2.0], values) fails :sizes_differ
  expect Trace.new([1.0, 2.0, F64.infinity()], values) fails :position_not_finite(2)
  expect Trace.new([1.0, 1.0, 2.0], values) fails :position_out_of_order(1)
  expect Trace.new([1.0, 3.0, 2.0], values) fails :position_out_of_order(2)
  expect Trace.new([3.0, 1.0, 2.0], values) fails :position_out_of_order(2)
}
