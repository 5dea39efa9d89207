// Keeps dead samples, such as a detector's dead pixels, from doing harm.

import ./envelope
import ./runs

// A sample is dead only beside others, so at least this many are always left.
const fewest_live = 3

// A dead sample is this many times further below its neighbors than they are from each other.
const dropout_depth = 5.0

// Marks the dead samples outside the empty stretches. Those inside stay in the fit, since a stretch
// of one sample may hold a step. Both kinds get a neighbor's value. The peaks have to point up.
pub fn find(places: [F64], edit values: [F64], is_empty: [Bool], deviations: [F64]) -> List<Bool> {
  require places.size == values.size, is_empty.size == values.size, not values.is_empty()
  require deviations.size == values.size
  claim result.size == is_empty.size and result.has(false)
  claim every at, is_dead in result { not (is_dead and is_empty[at]) }

  undeclared = runs.unmarked(is_empty)
  var is_dead = List.filled(values.size, false)
  for at, deviation in deviations {
    if not is_dropout(places, values, at, deviation) { continue }

    // What a stretch holds mustn't spread out of it.
    neighbors = [at - 1, at + 1].filter(other => 0 <= other < values.size)
    if neighbors.first_where(other => is_empty[at] or not is_empty[other]) is some(other) {
      values[at] = values[other]
      is_dead[at] = not is_empty[at]
    } else if not is_empty[at] {
      // A good sample between two stretches may only be far below the markers that they hold.
      is_dead[at] = is_dropout_among(undeclared, places, values, at, deviation)
    }
  }

  if is_dead.count(is_gone => not is_gone) < fewest_live { is_dead.fill(false) }
  is_dead
}

// Whether one sample plunges from level surroundings, as a dead pixel does. A floor that followed
// it would make a peak on either side. A valley between two peaks has steep sides, so it isn't one.
// Places are in widths of the widest peak.
fn is_dropout(places: [F64], values: [F64], at: Size, noise: F64) -> Bool {
  require at < values.size, places.size == values.size

  // Across a break in the trace, the background may really have moved that far.
  (first, last) = (max(at - 3, 0), min(at + 3, values.size - 1))
  if places[last] - places[first] > 1.0 { return false }

  var lowest = F64.infinity(), highest = -F64.infinity()
  for other in first..=last {
    if other == at { continue }
    lowest = min(lowest, values[other])
    highest = max(highest, values[other])
  }

  lowest - values[at] > dropout_depth * (highest - lowest + noise)
}

// Judges one of these samples against the nearest of the others.
fn is_dropout_among(
  samples: [Size],
  places: [F64],
  values: [F64],
  at: Size,
  deviation: F64,
) -> Bool {
  require places.size == values.size, at < values.size, samples.all(other => other < values.size)

  before = samples[..samples.partition_point(other => other < at)].last_items(3)
  after = samples[samples.partition_point(other => other <= at)..].first_items(3)
  around = before + [at] + after
  around.size > 1
    and is_dropout(
      around.map(other => places[other]),
      around.map(other => values[other]),
      before.size,
      deviation,
    )
}

// One of the values, or if its sample is dead, what its live neighbors put in its place.
pub fn bridged(positions: [F64], values: [F64], is_dead: [Bool], at: Size) -> F64 {
  require at < positions.size, values.size == positions.size, is_dead.size == positions.size

  if not is_dead[at] { return values[at] }
  match (is_dead.get(at - 1) == some(false), is_dead.get(at + 1) == some(false)) {
    (true, true) => envelope.on_chord(positions, values, at - 1, at + 1, at)
    (true, false) => values[at - 1]
    (false, true) => values[at + 1]
    (false, false) => 0.0
  }
}

// How much of one reading there is in what `bridged` gives for the sample `at`.
pub fn part_in(positions: [F64], is_dead: [Bool], reading: Size, at: Size) -> F64 {
  require reading < positions.size, at < positions.size, is_dead.size == positions.size

  if not is_dead[at] {
    return if reading == at { 1.0 } else { 0.0 }
  }

  if is_dead[reading] or (reading - at).abs() != 1 { return 0.0 }
  opposite = 2 * at - reading
  if is_dead.get(opposite) != some(false) { return 1.0 }
  (positions[at] - positions[opposite]) / (positions[reading] - positions[opposite])
}
