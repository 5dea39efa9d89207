// The parts that scenes.tests makes traces from, whose true backgrounds and areas are known.

import backdrop { Region }
import math { tau }
import random

// A Gaussian peak. Its width is its standard deviation, so its feet are about six widths apart.
pub data Peak { center: F64, width: F64, height: F64 }

pub fn Peak.at(self, x: F64) -> F64 { @height * (-0.5 * ((x - @center) / @width).powi(2)).exp() }
pub fn Peak.area(self) -> F64 { @height * @width * tau.sqrt() }

// A background for positions from 0 to 1000.
pub type Drift = level | slope | decay | arch | wave

pub fn Drift.at(self, x: F64) -> F64 {
  match self {
    :level => 25.0
    :slope => 10.0 + 0.06 * x
    :decay => 100.0 * (-0.003 * x).exp()
    :arch => Peak { center: 450.0, width: 250.0, height: 80.0 }.at(x)
    :wave => 20.0 * (0.006 * x).sin() + 0.03 * x
  }
}

pub const sharp_peaks = [
  Peak { center: 200.0, width: 4.0, height: 60.0 },
  Peak { center: 500.0, width: 8.0, height: 100.0 },
  Peak { center: 800.0, width: 5.0, height: 40.0 },
]

// Each has an area of 501.3, and the middle of the trace is left free.
pub const three_peaks = [
  Peak { center: 100.0, width: 4.0, height: 50.0 },
  Peak { center: 250.0, width: 4.0, height: 50.0 },
  Peak { center: 850.0, width: 4.0, height: 50.0 },
]

// Thirty sharp peaks of many heights, with little floor between them.
pub fn thirty_peaks() -> List<Peak> {
  List.filled_by(30, n => Peak {
    center: 40.0 + 31.0 * F64(n),
    width: 3.0,
    height: F64(40 + n * 37 % 60),
  })
}

// How far an area is from the truth, as a fraction.
pub fn Peak.error_of(self, area: F64) -> F64 { (area / @area() - 1.0).abs() }

// Whether the region holds the peak, and has its area to within this fraction.
pub fn Peak.is_measured_by(self, region: Region, tolerance: F64) -> Bool {
  min(region.from, region.to) <= @center <= max(region.from, region.to)
    and @error_of(region.area) <= tolerance
}

// A Poisson draw. From a mean of 50 on it's a normal one with the right skew, which is faster.
pub fn draw_count(edit rng: random.Rng, mean: F64) -> F64 {
  if mean >= 50.0 {
    normal = rng.normal()
    return (mean + mean.sqrt() * normal + (normal * normal - 1.0) / 6.0).round()
  }

  var count = 0.0, product = rng.float()
  while product > (-mean).exp() {
    count += 1.0
    product *= rng.float()
  }

  count
}
