// The noise of counts, which follows from their background.

import ./envelope
import ./follow
import ./frame { Frame }
import ./runs { Run }
import ./statistics { median }

// For a first guess at the background, the samples are averaged in blocks of at least this many.
const smallest_block = 8
const blocks_per_peak = 16.0

// A valley parts two peaks if it's this many standard deviations below the smaller one.
const least_valley = 3.5

// A run of zeros was blanked if the floor on each side would have put this many counts in it.
const most_counts_missed = 15.0

// That floor is measured on as many samples as the run has, and at least this many.
const fewest_beside = 16

// The standard deviation of the counts on this background.
pub fn noise_on(background: F64, one_count: F64) -> F64 {
  max(deviation_of(background, one_count), one_count)
}

// The standard deviation of one reading, going by the reading itself.
pub fn deviation_of(reading: F64, one_count: F64) -> F64 {
  one_count.sqrt() * max(reading, 0.0).sqrt()
}

// The noise at each sample by the median of the seven around it, which a dead one can't move.
pub fn noise_nearby(values: [F64], is_empty: [Bool], one_count: F64) -> List<F64> {
  require is_empty.size == values.size
  claim result.size == values.size

  List.filled_by(values.size, at => {
    around = Run.only(at).widened(3, values.size)
    alike = around
      .samples_where(other => other != at and is_empty[other] == is_empty[at])
      .map(other => values[other])
    noise_on(if alike.is_empty() { values[at] } else { median(alike) }, one_count)
  })
}

// A rough background for each sample, which is good enough to weigh them by for a first fit.
pub fn guess_background(frame: Frame, readings: [F64]) -> List<F64> {
  require readings.size == frame.places.size
  claim result.size == readings.size

  size = max((frame.density / blocks_per_peak).to_int_clamped(1, readings.size), smallest_block)
  var places = List<F64>(), means = List<F64>()
  for start in 0..readings.size by size {
    block = Run { start, end: min(start + size, readings.size) }
    undeclared = block.samples_where(at => not frame.is_empty[at])
    samples = if undeclared.is_empty() { block.samples() } else { undeclared }
    places.push(frame.places[start])
    means.push(samples.sum(at => readings[at] / F64(samples.size)) * frame.unit.sign())
  }

  lowest = envelope.rolling_minimum(places, means)
  List.filled_by(
    readings.size,
    at => (lowest.get(at / size) else panic("each sample is in a block")) * frame.unit.sign(),
  )
}

// The background in an empty stretch. An artifact's counts are noisier than the floor's, so once
// it's been found it's followed again, by its own noise.
pub fn follow_background(values: [F64], floor: [F64], one_count: F64) -> List<F64> {
  require floor.size == values.size
  claim result.size == values.size

  first = follow.background(values, floor, floor.map(mean => noise_on(mean, one_count)))
  follow.background(values, floor, first.map(mean => noise_on(mean, one_count)))
}

// Whether these samples, taken together, are further from the floor than chance would put them.
// `excess` has the heights above it. Few counts are lopsided, so that a sum that's five standard
// deviations too high is far less rare than it would be in normal noise.
pub fn is_beyond_chance(frame: Frame, excess: [F64], samples: [Size], threshold: F64) -> Bool {
  require excess.size == frame.places.size, samples.all(at => at < excess.size)

  if not frame.is_counted() { return true }
  found = samples.sum(at => frame.readings[at])
  expected = samples.sum(at => max(frame.readings[at] - excess[at] * frame.unit, 0.0))
  surplus = found - expected
  noise = noise_on(expected / F64(samples.size), frame.one_count) * F64(samples.size).sqrt()
  if frame.unit < 0.0 { return -surplus > threshold * noise }

  // This is twice the logarithm of how much likelier the sum is with a peak than without.
  deviance = 2.0 * (found * (surplus / expected).log1p() - surplus) / frame.one_count
  surplus > threshold * noise and deviance > threshold * threshold
}

// A peak's counts are noisier than those of a low floor, so one of them may fall to the floor by
// chance. This says whether that could be all that parts two raised runs.
pub fn may_be_one_peak(frame: Frame, excess: [F64], before: Run, after: Run) -> Bool {
  require excess.size == frame.places.size, before.end < after.start, after.end <= excess.size

  if not frame.is_counted() or frame.unit < 0.0 { return false }
  gap = Run { start: before.end, end: after.start }
  [before, after].any(run => {
    depth = (mean(excess, run) - mean(excess, gap)) * frame.unit
    noise = noise_on(mean(frame.readings, run), frame.one_count)
    gap.size() <= run.size() and depth < least_valley * noise / F64(gap.size()).sqrt()
  })
}

fn mean(values: [F64], run: Run) -> F64 {
  require run.end <= values.size

  values[run.start..run.end].sum() / F64(run.size())
}

// The part of an empty stretch from its first blanked sample to its last. On a low floor, each of
// those zeros is well within the noise. `weights` has the peaks discounted.
pub fn blanked_part(frame: Frame, weights: [F64], stretch: Run) -> Run? {
  require weights.size == frame.places.size, stretch.end <= weights.size
  claim if result is some(run) { stretch.start <= run.start and run.end <= stretch.end }

  if not frame.is_counted() { return none }
  var blanked: Run? = none
  for zeros in runs.find(
    frame.readings[stretch.start..stretch.end].map(reading => reading == 0.0)
  ) {
    run = zeros.moved(stretch.start)
    reach = max(run.size(), fewest_beside)
    levels = [
      (max(run.start - reach, 0), run.start),
      (run.end, min(run.end + reach, weights.size)),
    ].filter_map(((start, end)) => floor_level(frame.readings[start..end], weights[start..end]))
    if levels.min() is some(level)
        and level * F64(run.size()) > most_counts_missed * frame.one_count {
      blanked = run.joined(blanked else run)
    }
  }

  blanked
}

// The mean of the readings that have their full weight.
fn floor_level(readings: [F64], weights: [F64]) -> F64? {
  require weights.size == readings.size

  var total = 0.0, count = 0.0
  for at, reading in readings {
    if weights[at] < 1.0 { continue }
    total += reading
    count += 1.0
  }

  if count > 0.0 { total / count } else { none }
}
