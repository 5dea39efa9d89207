// Separates a million samples with a thousand peaks, after a long wing and after a short tail.

import backdrop { Options, Trace, separate }
import ./long_trace { expect_regions, has_true_area, million, peak_at, safe_threshold, with_noise }

fn expect_the_peaks(tail: fn(F64) -> F64) {
  trace = Trace.from_values(with_noise(million, at => tail(F64(at)) + peak_at(at)))
  found = separate(trace, :up, :fraction(0.1), [], Options { threshold: safe_threshold })
  expect_regions(found.regions, 1000, 1000, has_true_area)
}

fn main() {
  expect_the_peaks(x => 1e8 / (x + 1e4))
  expect_the_peaks(x => 3000.0 * (-x / 20.0).exp())
}
