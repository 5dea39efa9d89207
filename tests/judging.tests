// The ways to compare an answer with the peaks that a trace was made from. A tolerance is the
// fraction that a peak's area may be off by.

import backdrop { Region, Separation }
import ./scenes { Scene }
import ./synthetic { Peak }

// With this tolerance, a peak only has to be found.
pub const any_area = F64.infinity()

// The region that holds the peak's center.
pub fn region_of(found: Separation, peak: Peak) -> Region? {
  found.regions.first_where(region => peak.is_measured_by(region, any_area))
}

// The same, for a peak that has to have one.
pub fn expect_region(found: Separation, peak: Peak) -> Region {
  region_of(found, peak) else panic("the peak at {peak.center} wasn't found")
}

// How far the area of that region is from the truth, as a fraction.
pub fn area_error(found: Separation, peak: Peak) -> F64 {
  peak.error_of(expect_region(found, peak).area)
}

// The regions that hold none of the peaks.
pub fn other_regions(found: Separation, peaks: [Peak]) -> List<Region> {
  found.regions.filter(region => not peaks.any(peak => peak.is_measured_by(region, any_area)))
}

// Whether each peak has a region, with its area.
pub fn keeps(found: Separation, peaks: [Peak], tolerance: F64) -> Bool {
  peaks.all(peak => found.regions.any(region => peak.is_measured_by(region, tolerance)))
}

// The same, with no other region.
pub fn has_only(found: Separation, peaks: [Peak], tolerance: F64) -> Bool {
  found.regions.size == peaks.size and keeps(found, peaks, tolerance)
}

// The most that an answer may be wrong by, where a test allows a few to be wrong. No peak is lost
// or merged with another, and each has its area, flagged or not. Any other region is flagged, and
// together they have no more area than `invented`.
pub fn expect_nearly_right(found: Separation, peaks: [Peak], tolerance: F64, invented: F64) {
  for peak in peaks { expect keeps(found, [peak], tolerance) }

  others = other_regions(found, peaks)
  expect found.regions.size - others.size == peaks.size
  expect others.all(region => region.is_uncertain)
  expect others.sum(region => region.area.abs()) <= invented
}

// In how many of the answers the peak has its area.
pub fn count_measured(all: [Separation], peak: Peak, tolerance: F64) -> Int {
  all.count(found => keeps(found, [peak], tolerance))
}

// Tries each seed from 0 up to `draws`.
pub fn count_wrong(draws: Size, is_right: fn(Int) -> Bool) -> Int {
  List.filled_by(draws, seed => seed).count(seed => not is_right(seed))
}

// Expects a clean scene's answer to be right with the noise given as 1, and in 90 of 100 draws of
// such noise. It's tried as it is, and both upside down and in reverse order.
pub fn expect_usually(clean: Scene, is_right: fn(Separation) -> Bool) {
  is_turned = each(false, true)
  expect is_right(clean.assuming_noise(1.0).turned(is_turned, is_turned).separated())
  expect count_wrong(100, seed => {
    is_right(clean.noisy(1.0, seed).turned(is_turned, is_turned).separated())
  }) <= 10
}
