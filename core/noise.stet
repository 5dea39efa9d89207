// Estimates a trace's noise, before its background is known.

import ./runs
import ./statistics

// The empty stretches are sorted into quiet and loud in blocks of at least this many samples.
const block_size = 25

// A block is loud if it has this many times as much noise as the quietest tenth of them.
const loudness = 3.0

// With fewer quiet samples than this, the empty stretches are too little to go by.
const enough_empty_samples = 40

// The smallest step has to occur this often to be taken for the instrument's resolution.
const enough_steps = 8

// Returns the standard deviation of the noise. Each sample is compared with the line through its
// neighbors, which cancels drift, and the median of those deviations ignores the peaks.
pub fn estimate(positions: [F64], values: [F64], is_empty: [Bool]) -> F64 {
  require not values.is_empty(), positions.size == values.size, is_empty.size == values.size

  // The undeclared samples are compared only with each other, since a stretch may hold anything.
  undeclared = runs.unmarked(is_empty)
  var inside = List<F64>(), outside = List<F64>()
  for number in 2..undeclared.size {
    (before, at, after) = (undeclared[number - 2], undeclared[number - 1], undeclared[number])
    outside.push(deviation_of(positions, values, before, at, after))
  }

  for at in 1..values.size - 1 {
    if is_empty[at - 1] and is_empty[at] and is_empty[at + 1] {
      inside.push(deviation_of(positions, values, at - 1, at, at + 1))
    }
  }

  // An artifact mustn't hide a digitizer's steps, but they may only show in the empty stretches.
  step = max(resolution(values), resolution(undeclared.map(at => values[at])))
  var deviation = choose(inside, outside)
  if is_bent(outside) {
    deviation = deviation.min_ignoring_nan(spread_about_cubics(positions, values, undeclared))
  }

  max(deviation, step / 12.0.sqrt())
}

// Noise cancels out of a block's mean deviation, even if it's been filtered. A dome's bend doesn't.
fn is_bent(deviations: [F64]) -> Bool {
  var means = List<F64>()
  for block in deviations.chunks(block_size) { means.push(block.sum() / F64(block.size)) }
  deviations.size >= block_size and spread(means) > spread(deviations) / 2.0
}

// The noise by how far each five of these samples in a row are from a cubic, which cancels a bend.
fn spread_about_cubics(positions: [F64], values: [F64], samples: [Size]) -> F64 {
  require positions.size == values.size, samples.all(at => at < values.size)

  var deviations = List<F64>()
  for end in 5..=samples.size {
    // This is their fourth divided difference, scaled to have the noise of one sample.
    five = samples[end - 5..end]
    length = positions[five[4]] - positions[five[0]]
    var total = 0.0, squares = 0.0
    for at in five {
      var weight = 1.0
      for other in five {
        if other != at { weight *= length / (positions[at] - positions[other]) }
      }

      total += weight * (values[at] - values[five[2]])
      squares += weight * weight
    }

    deviations.push(total / squares.sqrt())
  }

  spread(deviations)
}

// How far a sample is from the line through two others, scaled to have the noise of one sample.
fn deviation_of(positions: [F64], values: [F64], before: Size, at: Size, after: Size) -> F64 {
  require positions.size == values.size, before < values.size, at < values.size, after < values.size

  share = (positions[at] - positions[before]) / (positions[after] - positions[before])
  on_line = values[before] + share * (values[after] - values[before])

  // The line carries some of the others' noise too.
  gain = (1.0 + share * share + (1.0 - share) * (1.0 - share)).sqrt()
  (values[at] - on_line) / gain
}

// Peaks add to the deviations outside the empty stretches, and artifacts to those inside. So one
// side is trusted alone if it's quieter than chance would explain, and otherwise they're pooled.
fn choose(inside: [F64], outside: [F64]) -> F64 {
  beyond = spread(outside)

  // A stretch with no noise at all, in a trace that has some, was clipped or blanked.
  least = if is_jagged(outside) { 1e-6 * beyond } else { 0.0 }
  live = inside.filter(deviation => deviation.abs() >= least)
  quiet = without_loud_blocks(live)
  within = spread(quiet)
  if outside.is_empty() { return within }
  if quiet.size < enough_empty_samples and outside.size >= quiet.size {
    // One block may be so quiet, by chance, that it makes all the others seem loud.
    overall = spread(live)
    is_quieter = overall * chance_ratio(live.size, outside.size) < beyond
    return if live.size >= enough_empty_samples and is_quieter { overall } else { beyond }
  }

  chance = chance_ratio(quiet.size, outside.size)
  if within * chance < beyond { return within }
  if beyond * chance < within { return beyond }
  spread(quiet + outside)
}

// About three standard deviations of the ratio of two estimates, from this many samples each.
fn chance_ratio(count: Size, other_count: Size) -> F64 {
  (4.0 * (1.0 / F64(count) + 1.0 / F64(other_count)).sqrt()).exp()
}

fn without_loud_blocks(deviations: [F64]) -> List<F64> {
  var blocks = List<List<F64>>()
  for block in deviations.chunks(block_size) {
    if block.size < block_size and edit blocks.last() is some(last) {
      last.extend(block)
    } else {
      blocks.push(copy block)
    }
  }

  noises = blocks.map(block => spread(block)).sorted_by(noise => noise)
  typical = noises.get(noises.size / 10) else return []
  blocks.retain(block => spread(block) <= loudness * typical)
  blocks.flat_map(block => block)
}

// Noise mostly changes sides from one sample to the next, and the curve of a peak doesn't.
fn is_jagged(deviations: [F64]) -> Bool {
  var turns = 0
  for at in 1..deviations.size {
    if (deviations[at - 1] < 0.0) != (deviations[at] < 0.0) { turns += 1 }
  }

  turns > deviations.size / 2
}

fn spread(deviations: [F64]) -> F64 {
  if deviations.is_empty() { return 0.0 }
  statistics.standard_deviation(deviations.map(deviation => deviation.abs()))
}

// Returns the size of one count if the values look like a digitizer's, and otherwise 0. A quiet
// digitizer mostly repeats itself, so its median deviation is 0, and each flicker would be a peak.
fn resolution(values: [F64]) -> F64 {
  if values.is_empty() { return 0.0 }
  steps = List.filled_by(values.size - 1, at => (values[at + 1] - values[at]).abs())
  if not steps.has(0.0) { return 0.0 }
  smallest = steps.filter(step => step > 0.0).min() else return 0.0
  repeats = steps.count(step => smallest <= step <= smallest * 1.001)
  if repeats >= enough_steps { smallest } else { 0.0 }
}
