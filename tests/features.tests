// A tall feature doesn't hide the clear, sharp peaks elsewhere in the trace. Far from it, they also
// keep their areas.

import backdrop { Options, Stretch }
import random
import ./judging { any_area, count_wrong, expect_usually, has_only, keeps }
import ./scenes { Scene, Way, up_to }
import ./synthetic { Peak, three_peaks }

fn hump(x: F64) -> F64 {
  100.0 + Peak { center: 550.0, width: 50.0, height: 1000.0 }.at(x)
}

fn rise(x: F64) -> F64 { 2000.0 + 1000.0 * ((x - 500.0) / 60.0).tanh() }

fn step(x: F64) -> F64 {
  if x > 500.0 { 1100.0 } else { 100.0 }
}

fn line(x: F64) -> F64 { 100.0 + 100_000.0 / (1.0 + ((x - 550.0) / 10.0).powi(2)) }

fn three_peaks_on(floor_at: fn(F64) -> F64) -> Scene {
  Scene.new(up_to(1000), x => floor_at(x), three_peaks)
}

test "three peaks keep their areas beside a hump or a rise, with a narrow widest peak" {
  set_time_limit(120s)
  scene = each(three_peaks_on(hump), three_peaks_on(rise)).using(Options { widest_peak: 50.0 })
  expect_usually(scene, found => keeps(found, three_peaks, 0.1))
}

// The middle one is closest to the feature, and only has to be found.
test "three peaks are found beside a rise or a step, at the default width" {
  set_time_limit(120s)
  expect_usually(each(three_peaks_on(rise), three_peaks_on(step)), found => {
    keeps(found, three_peaks, any_area) and keeps(found, [three_peaks[0], three_peaks[2]], 0.1)
  })
}

test "three peaks keep their areas on the wings of a strong Lorentzian line" {
  set_time_limit(120s)
  expect_usually(three_peaks_on(line), found => keeps(found, three_peaks, 0.1))
}

test "five small peaks are found after a solvent peak that tails" {
  set_time_limit(120s)
  (height, length, widest_peak) = each((10_000.0, 120.0, none), (3000.0, 60.0, some(100.0)))
  peaks =
    [600.0, 900.0, 1200.0, 1500.0, 1800.0].map(center => Peak { center, width: 4.0, height: 20.0 })
  front = Peak { center: 60.0, width: 5.0, height }
  scene = Scene.new(
    up_to(2000),
    x => 100.0 + if x < 60.0 { front.at(x) } else { height * ((60.0 - x) / length).exp() },
    peaks,
  )

  expect_usually(scene.using(Options { widest_peak }), found => {
    keeps(found, peaks[..1], any_area) and keeps(found, peaks[1..], 0.1)
  })
}

test "declaring the hump or the rise empty leaves just the three peaks" {
  set_time_limit(120s)
  (scene, to) = each((three_peaks_on(hump), 800.0), (three_peaks_on(rise), 700.0))
  expect_usually(
    scene.using(Options { widest_peak: 50.0 }).declaring([Stretch { from: 300.0, to }]),
    found => has_only(found, three_peaks, 0.1),
  )
}

test "on a short trace, a small peak keeps its area beside a tall one" {
  set_time_limit(120s)
  (last, tall, center) = each(
    (63, Peak { center: 20.0, width: 1.0, height: 10_000.0 }, 44.0),
    (99, Peak { center: 30.0, width: 1.5, height: 10_000.0 }, 70.0),
  )

  small = Peak { center, width: 1.5, height: 20.0 }
  expect_usually(Scene.new(up_to(last), _ => 100.0, [tall, small]), found => {
    keeps(found, [tall], 0.01) and keeps(found, [small], 0.2)
  })
}

// In the tests from here on, the traces are drawn, and so is the way that the noise is given.

type Shape = hump | rise | step | line | solvent

data Feature { shape: Shape, center: F64, width: F64, height: F64 }

fn Feature.at(self, x: F64) -> F64 {
  along = (x - @center) / @width
  @height * match @shape {
    :hump => (-0.5 * along * along).exp()
    :rise => 0.5 + 0.5 * along.tanh()
    :step => if along > 0.0 { 1.0 } else { 0.0 }
    :line => 1.0 / (1.0 + 16.0 * along * along)
    :solvent => if along > 0.0 { (-along).exp() } else { (-50.0 * along * along).exp() }
  }
}

// How far it reaches from its center, short of its lowest wings.
fn Feature.reach(self) -> F64 {
  if @shape == :step { 0.0 } else { 3.0 * @width.abs() }
}

// A negative width turns it around.
fn draw_feature(edit rng: random.Rng, shape: Shape) -> Feature {
  Feature {
    shape,
    center: 350.0 + 300.0 * rng.float(),
    width: (15.0 + 45.0 * rng.float()) * if rng.chance(0.5) { 1.0 } else { -1.0 },
    height: 300.0 * 300.0.pow(rng.float()),
  }
}

// Its height is in times the noise.
fn draw_peak(edit rng: random.Rng, center: F64, widest: F64) -> Peak {
  Peak { center, width: widest * (0.4 + 0.6 * rng.float()), height: 20.0 + 30.0 * rng.float() }
}

// Adds noise to a clean scene on the positions 0, 1, 2 and so on, and multiplies each peak by the
// noise at its own place. The axis may then run either way, and unless they're counts, the peaks
// may point either way.
fn with_any_noise(edit rng: random.Rng, clean: Scene) -> Scene {
  way = Way.all[rng.below(Way.all.size)]
  noises = List.filled_by(clean.floor.size, at => match way {
    :estimated | :given => 1.0
    :listed => 1.0 + 3.0 * F64(at) / F64(clean.floor.size)
    :counted => clean.floor[at].sqrt()
  })

  scaled = clean.with_peaks(clean.peaks.map(peak => Peak {
    ..peak,
    height: peak.height * noises[clean.index_of(peak.center)],
  }))

  is_upside_down = way != :counted and rng.chance(0.5)
  noisy = if way == :counted {
    scaled.counted_by(edit rng)
  } else {
    scaled.noisy_by(edit rng, x => noises[clean.index_of(x)])
  }

  noisy.told(way).turned(is_upside_down, rng.chance(0.5))
}

// In how many of 100 draws some peak has no region, or an area that's off by over this fraction.
fn count_spoiled(tolerance: F64, draw: fn(edit random.Rng) -> Scene) -> Int {
  count_wrong(100, seed => {
    var rng = random.new(seed)
    clean = draw(edit rng)
    scene = with_any_noise(edit rng, clean)
    keeps(scene.separated(), scene.peaks, tolerance)
  })
}

// A feature, with peaks this far apart wherever they're further than the widest peak from it.
fn draw_far_peaks(edit rng: random.Rng, feature: Feature, spacing: F64) -> Scene {
  widest_peak = [50.0, 100.0, 200.0][rng.below(3)]
  var peaks = List<Peak>(), center = 30.0 + 50.0 * rng.float()
  while center < 970.0 {
    if (center - feature.center).abs() > feature.reach() + widest_peak {
      peaks.push(draw_peak(edit rng, center, 4.0))
    }

    center += spacing
  }

  Scene.new(up_to(1000), x => 100.0 + feature.at(x), peaks).using(Options { widest_peak })
}

test "far from a tall feature of any kind, a sharp peak keeps its area" {
  set_time_limit(120s)
  shape = each(Shape.all)
  expect count_spoiled(0.2, rng => draw_far_peaks(edit rng, draw_feature(edit rng, shape), 170.0))
    <= 2
}

test "so does each of a crowd of them" {
  set_time_limit(120s)
  expect count_spoiled(0.2, rng => {
    draw_far_peaks(edit rng, draw_feature(edit rng, Shape.all[rng.below(5)]), 40.0)
  }) <= 4
}

// A low, wide feature may pass for bare floor, and is then fitted although it's declared.
test "so does a sharp peak far from a feature that's declared empty" {
  set_time_limit(120s)
  is_gentle = each(true, false)
  expect count_spoiled(0.2, rng => {
    var feature = draw_feature(edit rng, Shape.all[rng.below(if is_gentle { 2 } else { 5 })])
    if is_gentle {
      feature = Feature { ..feature, width: 60.0, height: 1000.0 + 1000.0 * rng.float() }
    }

    reach = feature.reach() + 40.0 * rng.float()
    empty = Stretch { from: feature.center - reach, to: feature.center + reach }
    draw_far_peaks(edit rng, feature, 170.0).declaring([empty])
  }) <= 2
}

// A peak stands out if the floor bows by less than half as much across it.
test "close to a tall feature, a sharp peak that stands out is found" {
  set_time_limit(120s)
  shape = each(Shape.all)
  expect count_spoiled(any_area, rng => {
    feature = draw_feature(edit rng, shape)
    loop {
      center = feature.center + (feature.reach() + 100.0) * (2.0 * rng.float() - 1.0)
      peak = draw_peak(edit rng, center, 4.0)
      stands_out = [-1.0, 0.0, 1.0].all(side => {
        (x, foot) = (center + side * peak.width, 3.0 * peak.width)
        bow = feature.at(x) - (feature.at(x - foot) + feature.at(x + foot)) / 2.0
        bow.abs() < peak.height / 2.0
      })

      if stands_out {
        return Scene.new(up_to(1000), x => 100.0 + feature.at(x), [peak])
      }
    }
  }) <= 2
}

test "however short a trace is, a tall peak doesn't spoil a small one" {
  set_time_limit(120s)
  last = each(59, 79, 119)
  expect count_spoiled(0.25, rng => {
    var centers = [0.15, 0.65].map(share => F64(last) * (share + 0.2 * rng.float()))
    if rng.chance(0.5) { centers.reverse() }
    tall = Peak { ..draw_peak(edit rng, centers[0], 1.8), height: 300.0 * 1000.0.pow(rng.float()) }
    Scene.new(up_to(last), _ => 100.0, [tall, draw_peak(edit rng, centers[1], 1.8)])
  }) <= 3
}
