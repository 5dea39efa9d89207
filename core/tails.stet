// Finds the tails that a bump has left outside the empty stretch that holds it. They're part of the
// bump, and no peaks.

import ./floor { Floor }
import ./frame { Frame }
import ./runs { Run }

// A tail is at most this many times as long as its stretch. Otherwise declaring a spike at the top
// of a peak would take the whole peak with it.
const longest_tail = 2.0

// A tail that rises again by this many standard deviations has a peak on it.
const largest_rise = 6.0

// How far a sample is above the floor.
data Excess { height: F64, noise: F64 }

// Widens an artifact's run to take in its tails.
pub fn include(frame: Frame, floor: Floor, run: Run) -> Run {
  require run.end <= frame.places.size, floor.heights.size == frame.places.size
  claim result.end <= frame.places.size

  // The stretch is start..end, and the raised samples that touch it reach to left..right.
  size = frame.places.size
  var start = run.start, end = run.end
  while start > 0 and frame.is_empty[start - 1] { start -= 1 }
  while end < size and frame.is_empty[end] { end += 1 }
  var left = start, right = end
  while left > 0 and floor.is_raised[left - 1] { left -= 1 }
  while right < size and floor.is_raised[right] { right += 1 }

  leftward = excess(frame, floor, Run { start: left, end: start + 1 }).reversed()
  rightward = excess(frame, floor, Run { start: end - 1, end: right })
  Run {
    start: if is_tail(leftward, end - start) { left } else { run.start },
    end: if is_tail(rightward, end - start) { right } else { run.end },
  }
}

fn excess(frame: Frame, floor: Floor, run: Run) -> List<Excess> {
  require run.end <= frame.places.size, floor.heights.size == frame.places.size

  run
    .samples_where(_ => true)
    .map(at => Excess { height: frame.heights[at] - floor.heights[at], noise: frame.noise_at(at) })
}

// Whether the samples, which begin with the stretch's own last one, only fall away from it.
fn is_tail(samples: [Excess], stretch_size: Size) -> Bool {
  if samples.size < 2 or F64(samples.size - 1) > longest_tail * F64(stretch_size) { return false }

  // Half of a rise may be the noise of the sample that it starts from.
  var lowest = F64.infinity()
  for sample in samples {
    slack = largest_rise / 2.0 * sample.noise
    if sample.height - slack > lowest { return false }
    lowest = min(lowest, sample.height + slack)
  }

  // A bump that's no higher than the noise doesn't seem to rise either, but nor does it fall.
  mean = samples[1..].sum(sample => sample.height) / F64(samples.size - 1)
  samples[1].height > mean + 2.0 * samples[1].noise
}
