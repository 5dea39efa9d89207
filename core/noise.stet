// Estimates a trace's noise, and spots its dead samples, before its background is known.

import ./statistics

// With fewer samples than this, the empty stretches give a worse estimate than the whole trace.
const enough_empty_samples = 50

// The smallest step has to occur this often to be taken for the instrument's resolution.
const enough_steps = 8

// Returns the standard deviation of the noise. Each sample is compared with the line through its
// neighbors, which cancels drift, and the median of those deviations ignores the peaks.
pub fn estimate(positions: [F64], values: [F64], is_empty: [Bool]) -> F64 {
  require values.size >= 3, positions.size == values.size, is_empty.size == values.size

  var everywhere = List<F64>(), where_empty = List<F64>()
  for at in 1..values.size - 1 {
    share = (positions[at] - positions[at - 1]) / (positions[at + 1] - positions[at - 1])
    on_line = values[at - 1] + share * (values[at + 1] - values[at - 1])

    // The line carries some of the neighbors' noise too.
    gain = (1.0 + share * share + (1.0 - share) * (1.0 - share)).sqrt()
    deviation = (values[at] - on_line).abs() / gain
    everywhere.push(deviation)
    if is_empty[at - 1] and is_empty[at] and is_empty[at + 1] { where_empty.push(deviation) }
  }

  deviations = if where_empty.size >= enough_empty_samples { where_empty } else { everywhere }
  max(statistics.standard_deviation(deviations), resolution(values) / 12.0.sqrt())
}

// Returns the size of one count if the values look like a digitizer's, and otherwise 0. A quiet
// digitizer mostly repeats itself, so its median deviation is 0, and each flicker would be a peak.
fn resolution(values: [F64]) -> F64 {
  require not values.is_empty()

  steps = List.filled_by(values.size - 1, at => (values[at + 1] - values[at]).abs())
  if not steps.has(0.0) { return 0.0 }
  smallest = steps.filter(step => step > 0.0).min() else return 0.0
  repeats = steps.count(step => smallest <= step <= smallest * 1.001)
  if repeats >= enough_steps { smallest } else { 0.0 }
}

// A dead sample is this many times further below its neighbors than they are from each other.
const dropout_depth = 5.0

// Whether one sample plunges from level surroundings, as a dead pixel does. A floor that followed
// it would make a peak on either side. A valley between two peaks has steep sides, so it isn't one.
// Places are in widths of the widest peak.
pub fn is_dropout(places: [F64], values: [F64], at: Size, noise: F64) -> Bool {
  require at < values.size, places.size == values.size

  // Across a break in the trace, the background may really have moved that far.
  (first, last) = (max(at - 3, 0), min(at + 3, values.size - 1))
  if places[last] - places[first] > 1.0 { return false }

  var lowest = F64.infinity(), highest = -F64.infinity()
  for other in first..=last {
    if other == at { continue }
    lowest = min(lowest, values[other])
    highest = max(highest, values[other])
  }

  lowest - values[at] > dropout_depth * (highest - lowest + noise)
}
