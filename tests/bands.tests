// A broad, low band that's found on a level floor is found on a curved one too.

import backdrop { Separation, Trace }
import math { pi }
import ./synthetic { Peak, altered, separate_either_way, spectrum }

type Curve = rise | arch | decay | parabola

// Its height, from about 0 to 1, at a position from 0 to 1000.
fn Curve.at(self, x: F64) -> F64 {
  match self {
    :rise => (x / 400.0).sin()
    :arch => (pi * x / 1000.0).sin()
    :decay => (-x / 300.0).exp()
    :parabola => 1.0 - ((x - 500.0) / 500.0).powi(2)
  }
}

fn curved(trace: Trace, curve: Curve, height: F64) -> Trace {
  altered(trace, (x, y) => y + height * curve.at(x))
}

// The area of the region that holds the band's center, as a share of the true one.
fn share_found(found: Separation, band: Peak) -> F64? {
  found.regions
    .first_where(region => band.is_measured_by(region, F64.infinity()))
    .map(region => region.area / band.area())
}

fn median(values: [F64]) -> F64 { values.sorted_by(value => value)[values.size / 2] }

test "a weak band on a gentle curve is found" {
  set_time_limit(120s)
  (curve, height, band) = each(
    (Curve.rise, 100.0, Peak { center: 500.0, width: 25.0, height: 2.0 }),
    (Curve.rise, 100.0, Peak { center: 300.0, width: 15.0, height: 2.0 }),
    (Curve.arch, 100.0, Peak { center: 800.0, width: 25.0, height: 3.0 }),
    (Curve.arch, 300.0, Peak { center: 150.0, width: 25.0, height: 3.0 }),
    (Curve.decay, 600.0, Peak { center: 500.0, width: 25.0, height: 3.0 }),
    (Curve.parabola, 100.0, Peak { center: 500.0, width: 25.0, height: 3.0 }),
    (Curve.parabola, 3000.0, Peak { center: 500.0, width: 25.0, height: 3.0 }),
  )

  var shares = List<F64>(), bare_with_regions = 0
  for seed in 0..100 {
    trace = curved(spectrum(:level, [band], 1.0, seed), curve, height)
    found = separate_either_way(trace, [], :asymmetric_smoothing, seed)
    if share_found(found, band) is some(share) { shares.push(share) }

    bare = curved(spectrum(:level, [], 1.0, seed), curve, height)
    if not separate_either_way(bare, [], :asymmetric_smoothing, seed).regions.is_empty() {
      bare_with_regions += 1
    }
  }

  expect shares.size >= 90
  expect median(shares).is_near(1.0, 0.25)
  expect bare_with_regions <= 5
}
