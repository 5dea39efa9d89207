// Separates a million samples with a thousand peaks, beside a tall rise and in narrow windows.

import backdrop { Options, Trace, separate }
import ./long_trace { expect_regions, has_true_area, million, peak_at, safe_threshold, with_noise }

// Regions that are wider than a peak are parts of the floor, and may hold peaks.
fn expect_the_peaks(positions: [F64], widest_peak: F64?, least: Int, floor_at: fn(Size) -> F64) {
  values = with_noise(million, at => floor_at(at) + peak_at(at))
  options = Options { threshold: safe_threshold, widest_peak }
  found = separate(Trace.new(positions, values), :up, :fraction(0.1), [], options)
  peaks = found.regions.filter(region => region.end - region.start < 1000)
  expect_regions(peaks, least, 1000, has_true_area)
}

fn main() {
  even = List.filled_by(million, at => F64(at))
  expect_the_peaks(even, 5000.0, 990, at => 1e4 * (F64(at - 500_000) / 6000.0).tanh())

  windowed = List.filled_by(million, at => F64(at / 1000 * 10_000 + at % 1000))
  expect_the_peaks(windowed, 2000.0, 1000, at => F64(at / 1000 * 7919 % 10_000))
}
