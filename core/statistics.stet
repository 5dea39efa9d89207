// Summaries of a list that a few wild values can't move.

import sorted

// Half of a normal distribution lies within this many standard deviations of its mean.
const median_normal_deviation = 0.674489750196

// Of an even number of values, this is the higher of the middle two.
pub fn median(take values: List<F64>) -> F64 {
  require not values.is_empty()

  middle = values.size / 2
  sorted.select_nth(edit values, middle, (a, b) => a < b)
  values[middle]
}

// The same, but the lower of the middle two.
pub fn lower_median(values: [F64]) -> F64 {
  require not values.is_empty()

  -median(values.map(value => -value))
}

// Estimates a normal distribution's standard deviation, from some distances to its mean.
pub fn standard_deviation(take distances: List<F64>) -> F64 {
  require not distances.is_empty()

  median(distances) / median_normal_deviation
}

expect median([9.0, 1.0, 1e300, 3.0, 2.0]) == 3.0
expect median([2.0, 1.0]) == 2.0
expect lower_median([4.0, 2.0, 1.0, 3.0]) == 2.0 and lower_median([3.0, 1.0, 2.0]) == 2.0
expect standard_deviation([0.1, 1.349, 1e300]).is_near(2.0, 0.001)
