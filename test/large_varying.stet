// Separates a million counts with a thousand peaks, on a floor that falls from 3,000 to 2. It then
// does so again with the noise given as a list.

import backdrop { Counts, Options, Trace, VaryingNoise, separate }
import math { tau }
import random

const size = 1_000_000

// Each peak is a Gaussian with this standard deviation, and forty times as high as the noise.
const width = 4.0

data Mismatch { what: Text }

fn floor_at(at: Int) -> F64 { 2.0 + 3000.0 * (-10.0 * F64(at) / F64(size)).exp() }
fn height_at(at: Int) -> F64 { 40.0 * floor_at(at).sqrt() }

// From a mean of 50 on, this is a normal draw.
fn draw_count(edit rng: random.Rng, mean: F64) -> F64 {
  if mean >= 50.0 { return (mean + mean.sqrt() * rng.normal()).round() }
  var count = 0.0, product = rng.float()
  while product > (-mean).exp() {
    count += 1.0
    product *= rng.float()
  }

  count
}

fn mean_at(at: Int) -> F64 {
  floor_at(at) + height_at(at) * (-0.5 * (F64(at % 1000 - 500) / width).powi(2)).exp()
}

fn expect_the_peaks(values: [F64], take varying_noise: VaryingNoise) {
  // Among a million samples, any noise reaches five standard deviations about once.
  options = Options { varying_noise, threshold: 6.0 }
  found = separate(Trace.from_values(values), :up, :fraction(0.1), [], options)
  if found.regions.size != 1000 { fail Mismatch { what: "{found.regions.size} regions" } }
  for region in found.regions {
    true_area = height_at(region.start) * width * tau.sqrt()
    if not region.area.is_near(true_area, 5.0 * region.standard_error) or region.is_uncertain {
      fail Mismatch { what: "{region}" }
    }
  }
}

fn main() {
  var rng = random.new(1)
  expect_the_peaks(
    List.filled_by(size, at => draw_count(edit rng, mean_at(at))),
    :counts(Counts {}),
  )

  figures = List.filled_by(size, at => mean_at(at).sqrt())
  values = List.filled_by(size, at => mean_at(at) + figures[at] * rng.normal())
  expect_the_peaks(values, :per_sample(figures))
}
