// A trace that has been checked, and the geometry of its samples.

import ./problem { Problem }
import ./statistics { median }

// A sample's noise is judged against its two neighbors.
const fewest_samples = 3

// Finite values at finite positions, which either rise or fall throughout.
pub type Trace { pub readonly positions: List<F64>, pub readonly values: List<F64> }
  where positions.size == values.size and values.size >= fewest_samples
  claim every position in @positions { position.is_finite() }
  claim is_ordered(@positions, @positions[0] < @positions[1])

spec fn is_ordered(positions: [F64], is_rising: Bool) -> Bool {
  every later in 0..positions.size {
    every earlier in 0..later {
      if is_rising {
        positions[earlier] < positions[later]
      } else {
        positions[earlier] > positions[later]
      }
    }
  }
}

// The positions needn't be evenly spaced, and may fall, as wavenumbers often do.
pub fn Trace.new(positions: [F64], values: [F64]) -> Trace fails Problem {
  claim if succeeds {
    identical(result.positions, positions) and identical(result.values, values)
  }

  claim succeeds
    == (positions.size == values.size
      and values.size >= 3
      and positions.all(x => x.is_finite())
      and values.all(y => y.is_finite())
      and ((every i in 1..positions.size { positions[i - 1] < positions[i] })
        or (every i in 1..positions.size { positions[i - 1] > positions[i] })))

  if positions.size != values.size { fail :sizes_differ }
  if values.size < fewest_samples { fail :too_few_samples }
  if positions.find_where(x => not x.is_finite()) is some(at) { fail :position_not_finite(at) }
  if values.find_where(y => not y.is_finite()) is some(at) { fail :value_not_finite(at) }

  is_rising = positions[0] < positions[1]
  for at in 1..positions.size {
    (before, here) = (positions[at - 1], positions[at])
    is_in_order = if is_rising { before < here } else { before > here }
    if not is_in_order { fail :position_out_of_order(at) }
  }

  Trace { positions, values }
}

// Puts the values at the positions 0, 1, 2 and so on, so that widths are counted in samples.
pub fn Trace.from_values(values: [F64]) -> Trace fails Problem {
  Trace.new(List.filled_by(values.size, at => F64(at)), values)
}

// The distance from the first sample to the last.
pub fn Trace.span(self) -> F64 { (@positions[@positions.size - 1] - @positions[0]).abs() }

// The samples start..end are those whose positions are from `low` to `high`.
internal fn Trace.samples_between(self, low: F64, high: F64) -> (Size, Size) {
  require low <= high
  claim result.1 <= @positions.size and every at, position in @positions {
    (result.0 <= at < result.1) == (low <= position <= high)
  }

  if @positions[0] < @positions[1] {
    (@positions.partition_point(x => x < low), @positions.partition_point(x => x <= high))
  } else {
    (@positions.partition_point(x => x > high), @positions.partition_point(x => x >= low))
  }
}

// The distance from each sample to the next.
internal fn Trace.gaps(self) -> List<F64> {
  List.filled_by(@positions.size - 1, at => (@positions[at + 1] - @positions[at]).abs())
}

// The median distance from one sample to the next.
pub fn Trace.typical_spacing(self) -> F64 { median(@gaps()) }

// The length of axis that a sample stands for, which reaches halfway to each neighbor. Weighting
// the samples by it is the trapezoid rule. A wider gap than `widest_gap` counts as an end.
pub fn Trace.share_of_axis(self, at: Size, widest_gap: F64 = F64.infinity()) -> F64 {
  require at < @positions.size

  here = @positions[at]
  (before, after) = (@positions[max(at - 1, 0)], @positions[min(at + 1, @positions.size - 1)])
  from = if (before - here).abs() <= widest_gap { before } else { here }
  to = if (after - here).abs() <= widest_gap { after } else { here }
  (to - from).abs() / 2.0
}
