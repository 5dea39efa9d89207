// Finds where a bump has spilled out of the empty stretch that holds it. What has spilled is part
// of the bump, and no peak.

import ./floor { Floor }
import ./frame { Frame }
import ./runs { Run }

// A spill is at most this many times as long as its stretch. Otherwise declaring a spike at the top
// of a peak would take the whole peak with it.
const longest_spill = 2.0

// A spill that rises again by this many standard deviations has a peak on it.
const largest_rise = 6.0

// How far a sample is above the floor.
data Excess { height: F64, noise: F64 }

// Widens an artifact's run to take in what has spilled on each side.
pub fn include(frame: Frame, floor: Floor, run: Run) -> Run {
  require run.end <= frame.places.size, floor.heights.size == frame.places.size
  claim result.end <= frame.places.size

  stretch = run.grown(frame.whole(), (_, next) => frame.is_empty[next])
  with_raised = stretch.grown(frame.whole(), (_, next) => floor.is_raised[next])
  leftward =
    excess(frame, floor, Run { start: with_raised.start, end: stretch.start + 1 }).reversed()
  rightward = excess(frame, floor, Run { start: stretch.end - 1, end: with_raised.end })
  Run {
    start: if is_spill(leftward, stretch.size()) { with_raised.start } else { run.start },
    end: if is_spill(rightward, stretch.size()) { with_raised.end } else { run.end },
  }
}

fn excess(frame: Frame, floor: Floor, run: Run) -> List<Excess> {
  require run.end <= frame.places.size, floor.heights.size == frame.places.size

  run.samples()
    .map(at => Excess { height: frame.heights[at] - floor.heights[at], noise: frame.noise_at(at) })
}

// Whether the samples, which begin with the stretch's own last one, only fall away from it.
fn is_spill(samples: [Excess], stretch_size: Size) -> Bool {
  if samples.size < 2 or F64(samples.size - 1) > longest_spill * F64(stretch_size) { return false }

  // Half of a rise may be the noise of the sample that it starts from.
  var lowest = F64.infinity()
  for sample in samples {
    slack = largest_rise / 2.0 * sample.noise
    if sample.height - slack > lowest { return false }
    lowest = min(lowest, sample.height + slack)
  }

  // A bump that's no higher than the noise doesn't seem to rise either, but nor does it fall.
  mean = samples[1..].sum(sample => sample.height) / F64(samples.size - 1)
  samples[1].height > mean + 2.0 * samples[1].noise
}
