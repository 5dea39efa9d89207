// Separates a million counts with a thousand peaks, on a floor that falls from 3,000 to 2. It then
// does so again with the noise given as a list.

import backdrop { Counts, Options, Trace, VaryingNoise, separate }
import math { tau }
import random
import ./long_trace { expect_regions, million, peak_width, safe_threshold, share_of_peak }

fn floor_at(at: Int) -> F64 { 2.0 + 3000.0 * (-10.0 * F64(at) / F64(million)).exp() }

// Each peak is forty times as high as the noise.
fn height_at(at: Int) -> F64 { 40.0 * floor_at(at).sqrt() }

// From a mean of 50 on, this is a normal draw.
fn draw_count(edit rng: random.Rng, mean: F64) -> F64 {
  if mean >= 50.0 { return (mean + mean.sqrt() * rng.normal()).round() }
  var count = 0.0, product = rng.float()
  while product > (-mean).exp() {
    count += 1.0
    product *= rng.float()
  }

  count
}

fn mean_at(at: Int) -> F64 { floor_at(at) + height_at(at) * share_of_peak(at) }

fn expect_the_peaks(values: [F64], take varying_noise: VaryingNoise) {
  options = Options { varying_noise, threshold: safe_threshold }
  found = separate(Trace.from_values(values), :up, :fraction(0.1), [], options)
  expect_regions(found.regions, 1000, 1000, region => {
    true_area = height_at(region.start) * peak_width * tau.sqrt()
    region.area.is_near(true_area, 5.0 * region.standard_error) and not region.is_uncertain
  })
}

fn main() {
  var rng = random.new(1)
  expect_the_peaks(
    List.filled_by(million, at => draw_count(edit rng, mean_at(at))),
    :counts(Counts {}),
  )

  figures = List.filled_by(million, at => mean_at(at).sqrt())
  values = List.filled_by(million, at => mean_at(at) + figures[at] * rng.normal())
  expect_the_peaks(values, :per_sample(figures))
}
