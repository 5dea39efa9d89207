// A smooth dome is background under the default method, however tall it is. Under every method, a
// sharp peak on it gets a region.

import backdrop { Method, Separation, Stretch }
import random
import ./judging { expect_nearly_right, expect_usually, keeps, region_of }
import ./scenes { Scene, sampled, spectrum, up_to, windows }
import ./synthetic { Drift, Peak, sharp_peaks, thirty_peaks }

fn dome(height: F64, x: F64) -> F64 { height * (1.0 - ((x - 500.0) / 500.0).powi(2)) }

test "a bare dome has no regions" {
  set_time_limit(120s)
  height = each(1000.0, 3000.0)
  for seed in 0..100 {
    scene = spectrum(:level, [], 1.0, seed).altered((x, y) => y + dome(height, x))
    expect scene.either_way(seed).separated().regions.is_empty()
  }
}

test "peaks on a dome's flank and on its top keep their areas" {
  set_time_limit(120s)
  height = each(300.0, 1000.0, 3000.0, 30_000.0)
  peaks = [100.0, 500.0].map(center => Peak { center, width: 4.0, height: 50.0 })
  for seed in 0..100 {
    scene = spectrum(:level, peaks, 1.0, seed).altered((x, y) => y + dome(height, x))
    expect scene.either_way(seed).separated().regions is [flank, top]
      and peaks[0].is_measured_by(flank, 0.1)
      and peaks[1].is_measured_by(top, 0.1)
  }
}

type Shape = parabola | lopsided | bowl | cosine | flat_topped | bell | glow

// Its height, from about 0 to 1, at a position from 0 to 1000.
fn Shape.at(self, x: F64) -> F64 {
  from_middle = (x - 500.0) / 500.0
  match self {
    :parabola => dome(1.0, x)
    :lopsided => 1.0 - ((from_middle - 0.5) / 1.5).powi(2)
    :bowl => from_middle.powi(2)
    :cosine => (1.1 * from_middle + 0.2).cos()
    :flat_topped => 1.0 - from_middle.powi(4)
    :bell => Peak { center: 400.0, width: 300.0, height: 1.0 }.at(x)
    :glow => (1.0 + x / 150.0).powi(3) / ((1.0 + x / 150.0).exp() - 1.0) / 1.42
  }
}

// The axis may be coarse or fine, even or uneven, and rising or falling.
fn draw_scene(edit rng: random.Rng, shape: Shape, height: F64, peaks: [Peak], noise: F64) -> Scene {
  (size, jitter) = ([500, 1000, 2000][rng.below(3)], [0.0, 0.8][rng.below(2)])
  var positions =
    List.filled_by(size + 1, at => (F64(at) + jitter * rng.float()) * 1000.0 / F64(size))
  if rng.chance(0.5) { positions.reverse() }
  sampled(positions, :slope, peaks, noise, rng.below(1_000_000))
    .altered((x, y) => y + height * shape.at(x))
}

test "no dome is reported as peaks, whatever its shape and height" {
  set_time_limit(120s)
  shape = each(Shape.all)
  for seed in 0..60 {
    var rng = random.new(seed)
    height = 10.0.pow(2.0 + 10.0 * rng.float().powi(2))
    scene = draw_scene(edit rng, shape, height, [], [0.0, 1.0, 1.0][seed % 3])
    expect scene.either_way(seed).separated().regions.is_empty()
  }
}

// A sharp peak may be anywhere, and a broad one anywhere in the middle half.
test "a peak keeps its area on a dome of any shape" {
  set_time_limit(120s)
  shape = each(Shape.all)
  for seed in 0..60 {
    var rng = random.new(seed)
    (width, clearance) = [(4.0, 40.0), (25.0, 250.0)][rng.below(2)]
    peak = Peak {
      center: clearance + (1000.0 - 2.0 * clearance) * rng.float(),
      width,
      height: 50.0,
    }

    scene = draw_scene(edit rng, shape, 10.0.pow(2.0 + 2.5 * rng.float()), [peak], 1.0)
    found = scene.either_way(seed).separated()
    expect keeps(found, [peak], 0.1)

    // On any background, the noise now and then parts a sliver from a broad peak's tail.
    expect found.regions.all(region => (region.from - peak.center).abs() < 8.0 * width)
  }
}

test "a crowd of peaks, a declared step or a dip far off doesn't bring the dome back" {
  set_time_limit(120s)
  (height, seed) = (each(300.0, 3000.0, 30_000.0), each(0..4))
  crowd = thirty_peaks()
  crowded = spectrum(:level, crowd, 1.0, seed).altered((x, y) => y + dome(height, x))
  expect_nearly_right(crowded.either_way(seed).separated(), crowd, 0.1, 0.0)

  plain = spectrum(:level, sharp_peaks, 1.0, seed).altered((x, y) => y + dome(height, x))
  stepped = plain.altered((x, y) => if x > 350.0 { y + 100.0 } else { y })
  empty = [Stretch { from: 320.0, to: 380.0 }, Stretch { from: 960.0, to: 1000.0 }]
  expect_nearly_right(stepped.declaring(empty).either_way(seed).separated(), sharp_peaks, 0.1, 0.0)

  dipped = plain.altered((x, y) => y - Peak { center: 350.0, width: 4.0, height: 100.0 }.at(x))
  expect keeps(dipped.either_way(seed).separated(), sharp_peaks[2..], 0.1)
}

test "each window of a broken axis may have a dome of its own" {
  set_time_limit(120s)
  (distance, height) = (each(1e5, 1e9), each(300.0, 30_000.0))
  positions = windows(2, 500, distance)
  peaks = [100.0, distance + 250.0].map(center => Peak { center, width: 4.0, height: 50.0 })
  for seed in 0..10 {
    scene = sampled(positions, :level, peaks, 1.0, seed).altered((x, y) => {
      y + if x < distance { dome(height, 2.0 * x) } else { dome(height / 2.0, x - distance) }
    })

    expect_nearly_right(scene.either_way(seed).separated(), peaks, 0.1, 0.0)
  }
}

test "a dome that bends by more than the noise from sample to sample doesn't hide a peak" {
  peak = Peak { center: 100.0, width: 4.0, height: 50.0 }
  scene = spectrum(:level, [peak], 1.0).altered((x, y) => y + dome(1e8, x))
  expect_nearly_right(scene.separated(), [peak], 0.1, 0.0)
}

test "however tall a dome is, the noise is the trace's own" {
  set_time_limit(120s)
  shape = each(Shape.all)
  for seed in 0..30 {
    var rng = random.new(seed)
    scene = draw_scene(edit rng, shape, 10.0.pow(2.0 + 6.0 * rng.float()), sharp_peaks, 1.0)
    expect scene.either_way(seed).separated().noise.is_near(1.0, 0.5)
  }
}

// No polynomial of a low enough degree gets these right to within their noise.
test "a clean dome with steep ends or a narrow top has no regions" {
  (size, number) = (each(201, 1001), each(0..8))
  along = List.filled_by(size, at => 2.0 * F64(at) / F64(size - 1) - 1.0)
  steep = along.map(x => (1.0 - (x / (1.02 + 0.05 * F64(number))).powi(2)).sqrt())
  narrow = along.map(x => 1.0 / (1.0 + ((x - 0.2) / (0.5 + 0.1 * F64(number))).powi(2)))
  for values in [steep, narrow] {
    scene = Scene { ..Scene.new(up_to(size - 1), _ => 0.0), values }
    expect scene.either_way(number).separated().regions.is_empty()
  }
}

test "a broad peak close to an end isn't taken for the bend of a gentle background" {
  set_time_limit(120s)
  (drift, noise) = (each(Drift.all), each(0.1, 1.0))
  for seed in 0..60 {
    var rng = random.new(seed)
    width = 4.0 + 26.0 * rng.float()
    peak = Peak { center: (3.0 + 2.0 * rng.float()) * width, width, height: 50.0 }
    found = spectrum(drift, [peak], noise, seed).either_way(seed).separated()
    expect keeps(found, [peak], 0.2)
  }
}

fn is_measured_or_flagged(found: Separation, peak: Peak) -> Bool {
  region_of(found, peak) is some(region)
    and (region.is_uncertain or peak.is_measured_by(region, 0.2))
}

test "the envelopes find sharp peaks on a tall dome, and flag the areas that are off" {
  set_time_limit(120s)
  bell = Peak { center: 500.0, width: 250.0, height: each(3000.0, 30_000.0) }
  peaks = [300.0, 550.0, 850.0].map(center => Peak { center, width: 4.0, height: 50.0 })
  scene = Scene.new(up_to(1000), x => 100.0 + bell.at(x), peaks)
  method = each(Method.rolling_minimum, Method.convex_hull)
  expect_usually(
    scene.under(method),
    found => peaks.all(peak => is_measured_or_flagged(found, peak)),
  )
}

test "under every method, a sharp peak on any dome has its area or is flagged" {
  set_time_limit(120s)
  shape = each(Shape.all)
  for seed in 0..60 {
    var rng = random.new(seed)
    peak = Peak {
      center: 40.0 + 920.0 * rng.float(),
      width: 3.0 + 3.0 * rng.float(),
      height: 20.0 + 30.0 * rng.float(),
    }

    scene = draw_scene(edit rng, shape, 10.0.pow(2.0 + 4.0 * rng.float()), [peak], 1.0)
    expect is_measured_or_flagged(
      scene.under(Method.all[seed % 3]).either_way(seed).separated(),
      peak,
    )
  }
}
