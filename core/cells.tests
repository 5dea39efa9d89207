import ./frame { Stretch }
import ./samples { Trace }

test "cells are weighted means, and skip the samples that have no weight" {
  // A peak is 128 samples wide, so a cell has four.
  trace = Trace.from_values(List.filled_by(129, at => F64(at)))
  frame = Frame.new(trace, :up, [Stretch { from: 1.0, to: 1.0 }], 128.0, 128.0)
  var weights = List.filled(129, 0.0)
  for at in 0..4 { weights[at] = 1.0 }
  weights[64] = 3.0
  weights[66] = 1.0

  cells = average(frame, weights)
  expect cells.map(cell => cell.place * 128.0) == [1.5, 64.5]
  expect cells.map(cell => cell.height * 128.0) == [1.5, 64.5]
  expect cells.map(cell => cell.weight) == [4.0, 4.0]
  expect cells.map(cell => cell.noise) == [0.5, 10.0.sqrt() / 4.0]
  expect cells.map(cell => cell.is_anchor) == [true, false]
}
