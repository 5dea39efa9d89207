// The default `widest_peak` counts only the axis that was measured.

import backdrop { Trace, separate }
import random
import ./synthetic { Peak }

fn default_width(positions: [F64]) -> F64 {
  separate(Trace.new(positions, List.filled(positions.size, 5.0)), :up, :fraction(0.1)).widest_peak
}

test "two windows that are far apart each keep their peak's area" {
  set_time_limit(120s)
  positions = List.filled_by(1000, at => F64(at / 500 * 5000 + at % 500))
  peaks = [250.0, 5250.0].map(center => Peak { center, width: 4.0, height: 50.0 })
  for seed in 0..100 {
    var rng = random.new(seed)
    values = List.filled_by(1000, at => {
      drift = 10.0 + 20.0 * (0.006 * F64(at % 500)).sin()
      drift + peaks.sum(peak => peak.at(positions[at])) + 0.5 * rng.normal()
    })

    found = separate(Trace.new(positions, values), :up, :fraction(0.1))
    expect found.widest_peak == 199.6
    expect found.regions is [left, right]
      and peaks[0].is_measured_by(left, 0.05)
      and peaks[1].is_measured_by(right, 0.05)
  }
}

test "the default width leaves out the breaks, but not a gap that's narrower than itself" {
  expect default_width(List.filled_by(1000, at => F64(at / 100 * 1000 + at % 100))) == 198.0
  expect default_width(List.filled_by(902, at => F64(if at <= 400 { at } else { at + 99 })))
    == 200.0
  expect default_width(List.filled_by(1001, at => 10.0.pow(0.006 * F64(at))))
    .is_near(199_999.8, 1e-6)
}
