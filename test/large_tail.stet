// Separates a million samples with a thousand peaks, after a long wing and after a short tail.

import backdrop { Options, Trace, separate }
import random

const size = 1_000_000

// Each peak is a Gaussian of height 50 and standard deviation 4.
const true_area = 501.3

data Mismatch { what: Text }

fn expect_the_peaks(tail: fn(F64) -> F64) {
  var rng = random.new(1)
  values = List.filled_by(size, at => {
    tail(F64(at)) + 50.0 * (-0.5 * (F64(at % 1000 - 500) / 4.0).powi(2)).exp() + rng.normal()
  })

  // Among a million samples, any noise reaches five standard deviations about once.
  found = separate(Trace.from_values(values), :up, :fraction(0.1), [], Options { threshold: 6.0 })
  if found.regions.size != 1000 { fail Mismatch { what: "{found.regions.size} regions" } }
  for region in found.regions {
    if not region.area.is_near(true_area, 30.0) { fail Mismatch { what: "{region}" } }
  }
}

fn main() {
  expect_the_peaks(x => 1e8 / (x + 1e4))
  expect_the_peaks(x => 3000.0 * (-x / 20.0).exp())
}
