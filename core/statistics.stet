// Summaries of a list that a few wild values can't move.

import sorted

// Returns the value that has about this fraction of the others below it.
pub fn quantile(take values: List<F64>, fraction: F64) -> F64 {
  require not values.is_empty()

  last = values.size - 1
  rank = (fraction * F64(last)).round().to_int_clamped(0, last)
  sorted.select_nth(edit values, rank, (a, b) => a < b)
  values[rank]
}

// Of an even number of values, this is the higher of the middle two.
pub fn median(take values: List<F64>) -> F64 {
  require not values.is_empty()

  quantile(values, 0.5)
}

expect median([9.0, 1.0, 1e300, 3.0, 2.0]) == 3.0
expect median([2.0, 1.0]) == 2.0
expect quantile([4.0, 0.0, 3.0, 1.0, 2.0], 0.75) == 3.0
