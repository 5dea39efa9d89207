// A broad, low band that's found on a level floor is found on a curved one too.

import backdrop { Options, Separation }
import math { pi }
import random
import ./judging { keeps, region_of }
import ./scenes { Scene, sampled, spectrum, up_to }
import ./synthetic { Peak }

type Curve = rise | arch | decay | bell | parabola

// Its height, from about 0 to 1, at a position from 0 to 1000.
fn Curve.at(self, x: F64) -> F64 {
  match self {
    :rise => (x / 400.0).sin()
    :arch => (pi * x / 1000.0).sin()
    :decay => (-x / 300.0).exp()
    :bell => Peak { center: 400.0, width: 300.0, height: 1.0 }.at(x)
    :parabola => 1.0 - ((x - 500.0) / 500.0).powi(2)
  }
}

fn curved(scene: Scene, curve: Curve, height: F64) -> Scene {
  scene.altered((x, y) => y + height * curve.at(x))
}

// The area of the region that holds the band's center, as a share of the true one.
fn share_found(found: Separation, band: Peak) -> F64? {
  region_of(found, band).map(region => region.area / band.area())
}

fn median(values: [F64]) -> F64 { values.sorted_by(value => value)[values.size / 2] }

test "a weak band on a gentle curve is found" {
  set_time_limit(120s)
  (curve, height, band) = each(
    (Curve.rise, 100.0, Peak { center: 500.0, width: 25.0, height: 2.0 }),
    (Curve.rise, 100.0, Peak { center: 300.0, width: 15.0, height: 2.0 }),
    (Curve.arch, 100.0, Peak { center: 800.0, width: 25.0, height: 3.0 }),
    (Curve.arch, 300.0, Peak { center: 150.0, width: 25.0, height: 3.0 }),
    (Curve.decay, 600.0, Peak { center: 500.0, width: 25.0, height: 3.0 }),
    (Curve.parabola, 100.0, Peak { center: 500.0, width: 25.0, height: 3.0 }),
    (Curve.parabola, 3000.0, Peak { center: 500.0, width: 25.0, height: 3.0 }),
  )

  var shares = List<F64>(), bare_with_regions = 0
  for seed in 0..100 {
    scene = curved(spectrum(:level, [band], 1.0, seed), curve, height)
    found = scene.either_way(seed).separated()
    if share_found(found, band) is some(share) { shares.push(share) }

    bare = curved(spectrum(:level, [], 1.0, seed), curve, height)
    if not bare.either_way(seed).separated().regions.is_empty() { bare_with_regions += 1 }
  }

  expect shares.size >= 90
  expect median(shares).is_near(1.0, 0.25)
  expect bare_with_regions <= 5
}

// Each trace is separated as it is, and again with a curve added to its floor.
test "curving the floor doesn't lose a weak band, or much of its area" {
  set_time_limit(120s)
  (curve, band_height) = (each(Curve.all), each(2.0, 3.0))
  var lost = 0, ratios = List<F64>()
  for seed in 0..100 {
    var rng = random.new(seed)
    (center, width) = (150.0 + 700.0 * rng.float(), 15.0 + 10.0 * rng.float())
    band = Peak { center, width, height: band_height }
    level = spectrum(:level, [band], 1.0, rng.below(1_000_000))
    bent = curved(level, curve, 100.0 * 6.0.pow(rng.float()))
    before = share_found(level.either_way(seed).separated(), band) else continue
    match share_found(bent.either_way(seed).separated(), band) {
      some(after) => ratios.push(after / before)
      none => lost += 1
    }
  }

  expect lost <= if band_height < 3.0 { 8 } else { 2 }
  expect ratios.size >= 90 and median(ratios).is_near(1.0, 0.1)
}

test "a weak band is found on a parabola of any height" {
  set_time_limit(120s)
  for seed in 0..60 {
    var rng = random.new(seed)
    band = Peak { center: 150.0 + 700.0 * rng.float(), width: 25.0, height: 3.0 }
    scene =
      curved(spectrum(:level, [band], 1.0, seed), :parabola, 10.0.pow(3.0 + 4.0 * rng.float()))
    expect share_found(scene.either_way(seed).separated(), band) is not none
  }
}

test "a weak band on a curve may have a flat top" {
  set_time_limit(120s)
  curve = each(Curve.all)
  var found = 0
  for seed in 0..40 {
    var rng = random.new(seed)
    (center, reach) = (200.0 + 600.0 * rng.float(), 40.0 + 45.0 * rng.float())
    scene = curved(spectrum(:level, [], 1.0, seed), curve, 300.0).altered((x, y) => {
      if (x - center).abs() < reach { y + 3.0 } else { y }
    })

    area = scene.either_way(seed)
      .separated().regions
      .filter(region => region.from < center + reach and region.to > center - reach)
      .sum(region => region.area)
    if (area / (3.0 * 2.0 * reach)).is_near(1.0, 0.25) { found += 1 }
  }

  expect found >= 32
}

test "weak bands on a curve don't hide each other, however many widths long it is" {
  set_time_limit(120s)
  (curve, count) = (each(Curve.all), each(3, 8))
  spacing = 1000.0 / F64(count + 1)
  bands = List.filled_by(count, number => Peak {
    center: spacing * F64(number + 1),
    width: spacing / 12.0,
    height: 3.0,
  })

  var lost = 0
  for seed in 0..20 {
    scene = curved(spectrum(:level, bands, 1.0, seed), curve, 300.0)
    found = scene.using(Options { widest_peak: 0.8 * spacing }).separated()
    lost += bands.count(band => share_found(found, band) is none)
  }

  expect lost <= count
}

// The dome once climbed this band's flanks, and took a third of its area.
test "a tall band on a hump keeps its area in a short trace" {
  set_time_limit(120s)
  hump = Peak { center: 45.0, width: 25.0, height: 80.0 }
  band = Peak { center: each(35.0, 45.0, 55.0), width: 3.0, height: 5.0 }
  (positions, noise) = (up_to(99), each(0.05, 0.1))
  var right = 0
  for seed in 0..100 {
    scene = sampled(positions, :level, [hump, band], noise, seed).altered((_, y) => y - 25.0)
    found = scene.either_way(seed).separated()
    if keeps(found, [band], 0.15) { right += 1 }
  }

  expect right >= 95
}
