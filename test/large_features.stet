// Separates a million samples with a thousand peaks, beside a tall rise and in narrow windows.

import backdrop { Options, Trace, separate }
import random

const size = 1_000_000

// Each peak is a Gaussian of height 50 and standard deviation 4.
const true_area = 501.3

data Mismatch { what: Text }

// Regions that are wider than a peak are parts of the floor, and may hold peaks.
fn expect_the_peaks(positions: [F64], widest_peak: F64?, least: Int, floor_at: fn(Size) -> F64) {
  var rng = random.new(1)
  values = List.filled_by(size, at => {
    floor_at(at) + 50.0 * (-0.5 * (F64(at % 1000 - 500) / 4.0).powi(2)).exp() + rng.normal()
  })

  // Among a million samples, any noise reaches five standard deviations about once.
  options = Options { threshold: 6.0, widest_peak }
  found = separate(Trace.new(positions, values), :up, :fraction(0.1), [], options)
  peaks = found.regions.filter(region => region.end - region.start < 1000)
  if not least <= peaks.size <= 1000 { fail Mismatch { what: "{peaks.size} peaks" } }
  for region in peaks {
    if not region.area.is_near(true_area, 30.0) { fail Mismatch { what: "{region}" } }
  }
}

fn main() {
  even = List.filled_by(size, at => F64(at))
  expect_the_peaks(even, 5000.0, 990, at => 1e4 * (F64(at - 500_000) / 6000.0).tanh())

  windowed = List.filled_by(size, at => F64(at / 1000 * 10_000 + at % 1000))
  expect_the_peaks(windowed, 2000.0, 1000, at => F64(at / 1000 * 7919 % 10_000))
}
