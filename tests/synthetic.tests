// Made-up traces, whose true backgrounds and areas are known.

import backdrop { Trace }
import math { tau }
import random

// A Gaussian peak. Its width is its standard deviation, so its feet are about six widths apart.
pub data Peak { center: F64, width: F64, height: F64 }

pub fn Peak.at(self, x: F64) -> F64 { @height * (-0.5 * ((x - @center) / @width).powi(2)).exp() }
pub fn Peak.area(self) -> F64 { @height * @width * tau.sqrt() }

// A background for positions from 0 to 1000.
pub type Drift = level | slope | decay | arch | wave

pub fn Drift.at(self, x: F64) -> F64 {
  match self {
    :level => 25.0
    :slope => 10.0 + 0.06 * x
    :decay => 100.0 * (-0.003 * x).exp()
    :arch => Peak { center: 450.0, width: 250.0, height: 80.0 }.at(x)
    :wave => 20.0 * (0.006 * x).sin() + 0.03 * x
  }
}

pub fn sampled(positions: [F64], drift: Drift, peaks: [Peak], noise: F64, seed: Int = 0) -> Trace {
  var rng = random.new(seed)
  values = positions.map(x => drift.at(x) + peaks.sum(peak => peak.at(x)) + noise * rng.normal())
  Trace.new(positions, values)
}

// Its positions are 0 to 1000, and equal its indexes.
pub fn spectrum(drift: Drift, peaks: [Peak], noise: F64, seed: Int = 0) -> Trace {
  sampled(List.filled_by(1001, at => F64(at)), drift, peaks, noise, seed)
}

pub const sharp_peaks = [
  Peak { center: 200.0, width: 4.0, height: 60.0 },
  Peak { center: 500.0, width: 8.0, height: 100.0 },
  Peak { center: 800.0, width: 5.0, height: 40.0 },
]
