import ./made_up { framed }
import ./samples { Trace }
import ./settings { Options, Stretch }

test "cells are weighted means, in which discounted samples count only if there are no others" {
  // A peak is 128 samples wide, so a cell has four.
  trace = Trace.from_values(List.filled_by(129, at => F64(at)))
  frame =
    framed(trace, [Stretch { from: 1.0, to: 1.0 }], Options { widest_peak: 128.0, noise: 128.0 })
  var weights = List.filled(129, discounted_weight)
  for at in 0..4 { weights[at] = 1.0 }
  weights[4] = 3.0
  weights[6] = 1.0

  cells = copy average(frame, weights)[..3]
  expect cells.map(cell => (cell.place * 128.0).round_to(6)) == [1.5, 4.5, 9.5]
  expect cells.map(cell => (cell.height * 128.0).round_to(6)) == [1.5, 4.5, 9.5]
  expect cells.map(cell => cell.weight.round_to(6)) == [4.0, 4.0, 0.0]
  expect cells.map(cell => cell.noise.round_to(6)) == [0.5, 0.790569, 0.5]
  expect cells.map(cell => cell.is_anchor) == [true, false, false]
  expect cells.map(cell => cell.is_discounted()) == [false, false, true]
}
