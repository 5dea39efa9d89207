// Decides which samples stand above a floor.

import ./envelope
import ./frame { Frame }
import ./runs { Run }

// A bump has to be this high, as a share of how far the floor beneath it bows.
const share_of_bow = 0.25

// Marks the samples that belong to a raised region. One begins where the trace is `threshold`
// standard deviations above the floor, and reaches out to where it's just one above.
//
// That's tried on single samples, and then on ever longer averages of those that are left. So a
// broad feature is found even if it's lower than the noise, and a tall one isn't smeared sideways.
//
// `misfit` is how far the floor may be wrong. Unlike the noise, it doesn't average away.
pub fn find(frame: Frame, floor: [F64], misfit: F64, threshold: F64) -> List<Bool> {
  require floor.size == frame.places.size
  claim result.size == floor.size
  claim every at, is_raised in result { not (is_raised and frame.is_empty[at]) }

  excess = excess_over(frame, floor)
  var is_raised = List.filled(floor.size, false), remaining = List.filled_by(floor.size, at => at)
  var reach = 0
  while reach == 0 or F64(2 * reach + 1) <= frame.density / 4.0 {
    scores = score(remaining.map(at => excess[at]), reach, frame.noise, max(misfit, frame.rounding))
    for run in runs.find(scores.map(score => score > 1.0)) {
      if scores[run.start..run.end].any(score => score > threshold) {
        for at in remaining[run.start..run.end] { is_raised[at] = true }
      }
    }

    remaining.retain(at => not is_raised[at])
    reach = 3 * reach + 1
  }

  for run in runs.find(is_raised) {
    if not outgrows_bow(frame.places, floor, excess, run, threshold * frame.noise) {
      for at in run.start..run.end { is_raised[at] = false }
    }
  }

  List.filled_by(floor.size, at => is_raised[at] and not frame.is_empty[at])
}

// How far each sample is above the floor, leaving out what's known not to be a peak: the empty
// stretches, and any swell that's wider than the widest peak. If such a swell were discounted, the
// floor would sink further from it on each pass.
fn excess_over(frame: Frame, floor: [F64]) -> List<F64> {
  require floor.size == frame.places.size
  claim result.size == floor.size

  above = List.filled_by(floor.size, at => frame.heights[at] - floor[at])
  lowest = envelope.rolling_minimum(frame.places, above)

  // A rolling minimum runs along the bottom of the noise.
  swell = lowest.map(height => max(height + 3.0 * frame.noise, 0.0))
  List.filled_by(floor.size, at => if frame.is_empty[at] { 0.0 } else { above[at] - swell[at] })
}

// For each sample, the mean of those within `reach` of it, in standard deviations of such a mean.
fn score(excess: [F64], reach: Int, noise: F64, misfit: F64) -> List<F64> {
  claim result.size == excess.size

  var totals = List.filled(excess.size + 1, 0.0)
  for at, height in excess { totals[at + 1] = totals[at] + height }

  List.filled_by(excess.size, at => {
    (start, end) = (max(at - reach, 0), min(at + reach + 1, excess.size))
    count = F64(end - start)
    (totals[end] - totals[start]) / (count * (noise * noise + count * misfit * misfit)).sqrt()
  })
}

// Where a floor bridges an arch of the background, it falls a little short. What's left over can be
// far above the noise of a clean trace, but it's small beside the arch.
fn outgrows_bow(places: [F64], floor: [F64], excess: [F64], run: Run, reach_of_noise: F64) -> Bool {
  require floor.size == places.size, excess.size == places.size, run.end <= places.size

  flank = (run.end - run.start) / 4 + 1
  (left, right) = (max(run.start - flank, 0), min(run.end + flank, places.size) - 1)
  var bow = 0.0
  for at in left + 1..right {
    bow = bow.max_ignoring_nan(
      (floor[at] - envelope.on_chord(places, floor, left, right, at)).abs()
    )
  }

  // The noise adds to the highest sample, so a low bump's height is taken to be twice its mean.
  heights = excess[run.start..run.end]
  heights.any(height => height - reach_of_noise >= share_of_bow * bow)
    or 2.0 * heights.sum() / F64(heights.size) >= share_of_bow * bow
}
