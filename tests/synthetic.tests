// Made-up traces, whose true backgrounds and areas are known.

import backdrop { Method, Options, Region, Separation, Stretch, Trace, separate }
import math { tau }
import random

// A Gaussian peak. Its width is its standard deviation, so its feet are about six widths apart.
pub data Peak { center: F64, width: F64, height: F64 }

pub fn Peak.at(self, x: F64) -> F64 { @height * (-0.5 * ((x - @center) / @width).powi(2)).exp() }
pub fn Peak.area(self) -> F64 { @height * @width * tau.sqrt() }

// A background for positions from 0 to 1000.
pub type Drift = level | slope | decay | arch | wave

pub fn Drift.at(self, x: F64) -> F64 {
  match self {
    :level => 25.0
    :slope => 10.0 + 0.06 * x
    :decay => 100.0 * (-0.003 * x).exp()
    :arch => Peak { center: 450.0, width: 250.0, height: 80.0 }.at(x)
    :wave => 20.0 * (0.006 * x).sin() + 0.03 * x
  }
}

pub fn sampled(positions: [F64], drift: Drift, peaks: [Peak], noise: F64, seed: Int = 0) -> Trace {
  var rng = random.new(seed)
  values = positions.map(x => drift.at(x) + peaks.sum(peak => peak.at(x)) + noise * rng.normal())
  Trace.new(positions, values)
}

// Its positions are 0 to 1000, and equal its indexes.
pub fn spectrum(drift: Drift, peaks: [Peak], noise: F64, seed: Int = 0) -> Trace {
  sampled(List.filled_by(1001, at => F64(at)), drift, peaks, noise, seed)
}

pub const sharp_peaks = [
  Peak { center: 200.0, width: 4.0, height: 60.0 },
  Peak { center: 500.0, width: 8.0, height: 100.0 },
  Peak { center: 800.0, width: 5.0, height: 40.0 },
]

// Each has an area of 501.3, and the middle of the trace is left free.
pub const three_peaks = [
  Peak { center: 100.0, width: 4.0, height: 50.0 },
  Peak { center: 250.0, width: 4.0, height: 50.0 },
  Peak { center: 850.0, width: 4.0, height: 50.0 },
]

// Thirty sharp peaks of many heights, with little floor between them.
pub fn thirty_peaks() -> List<Peak> {
  List.filled_by(30, n => Peak {
    center: 40.0 + 31.0 * F64(n),
    width: 3.0,
    height: F64(40 + n * 37 % 60),
  })
}

// How far an area is from the truth, as a fraction.
pub fn Peak.error_of(self, area: F64) -> F64 { (area / @area() - 1.0).abs() }

// Whether the region holds the peak, and has its area to within this fraction.
pub fn Peak.is_measured_by(self, region: Region, tolerance: F64) -> Bool {
  min(region.from, region.to) <= @center <= max(region.from, region.to)
    and @error_of(region.area) <= tolerance
}

// The most that an answer may be wrong by, where a test allows a few to be wrong. No peak is lost
// or merged with another, and each has its area to within `tolerance`, flagged or not. Any other
// region is flagged, and together they have no more area than `invented`.
pub fn expect_nearly_right(found: Separation, peaks: [Peak], tolerance: F64, invented: F64) {
  for peak in peaks {
    expect found.regions.any(region => peak.is_measured_by(region, tolerance))
  }

  others =
    found.regions.filter(region => not peaks.any(peak => peak.is_measured_by(region, tolerance)))
  expect found.regions.size - others.size == peaks.size
  expect others.all(region => region.is_uncertain)
  expect others.sum(region => region.area.abs()) <= invented
}

// Whether there's a region for each peak, with its area to within this fraction, and no other.
pub fn has_only(found: Separation, peaks: [Peak], tolerance: F64) -> Bool {
  found.regions.size == peaks.size
    and peaks.all(peak => found.regions.any(region => peak.is_measured_by(region, tolerance)))
}

// A Poisson draw. From a mean of 50 on it's a normal one with the right skew, which is faster.
pub fn draw_count(edit rng: random.Rng, mean: F64) -> F64 {
  if mean >= 50.0 {
    normal = rng.normal()
    return (mean + mean.sqrt() * normal + (normal * normal - 1.0) / 6.0).round()
  }

  var count = 0.0, product = rng.float()
  while product > (-mean).exp() {
    count += 1.0
    product *= rng.float()
  }

  count
}

// Changes each value, given its position and the value.
pub fn altered(trace: Trace, change: fn(F64, F64) -> F64) -> Trace {
  Trace.new(
    trace.positions,
    List.filled_by(trace.values.size, at => change(trace.positions[at], trace.values[at])),
  )
}

// Separates a trace whose peaks point up. For an odd number, it's turned upside down first.
pub fn separate_either_way(
  trace: Trace,
  empty: [Stretch],
  method: Method,
  number: Int,
) -> Separation {
  if number % 2 == 0 {
    return separate(trace, :up, :fraction(0.1), empty, Options { method })
  }

  separate(altered(trace, (_, y) => -y), :down, :fraction(0.1), empty, Options { method })
}
