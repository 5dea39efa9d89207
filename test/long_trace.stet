// The trace that the scripts here share, which has a peak in every thousand samples, and its check.

import backdrop { Region }
import random

pub const million = 1_000_000

// Each peak is a Gaussian of height 50, with this standard deviation and area.
pub const peak_width = 4.0
const true_area = 501.3

// Among a million samples, any noise reaches five standard deviations about once.
pub const safe_threshold = 6.0

pub data Mismatch { what: Text }

// A Gaussian of height 1, this many samples from its center.
pub fn bell(offset: Int, width: F64) -> F64 { (-0.5 * (F64(offset) / width).powi(2)).exp() }

// How much of a peak's height there is at this sample.
pub fn share_of_peak(at: Int) -> F64 { bell(at % 1000 - 500, peak_width) }

pub fn peak_at(at: Int) -> F64 { 50.0 * share_of_peak(at) }

// The means, with normal noise of 1 added.
pub fn with_noise(size: Size, mean_at: fn(Size) -> F64) -> List<F64> {
  var rng = random.new(1)
  List.filled_by(size, at => mean_at(at) + rng.normal())
}

pub fn has_true_area(region: Region) -> Bool { region.area.is_near(true_area, 30.0) }

// Fails unless there are from `fewest` to `most` regions, and each is right.
pub fn expect_regions(regions: [Region], fewest: Int, most: Int, is_right: fn(Region) -> Bool) {
  if not fewest <= regions.size <= most { fail Mismatch { what: "{regions.size} regions" } }
  for region in regions {
    if not is_right(region) { fail Mismatch { what: "{region}" } }
  }
}

// Fails unless each peak of a million samples is a region, with its area and no flag.
pub fn expect_certain_peaks(regions: [Region]) {
  expect_regions(regions, 1000, 1000, region => has_true_area(region) and not region.is_uncertain)
}
