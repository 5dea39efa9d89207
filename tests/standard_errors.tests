// A region's standard error.

import backdrop { Method, Options }
import ./scenes { Scene, spectrum, triangle, up_to }
import ./synthetic { Peak }

test "a triangle's standard error, worked by hand" {
  (spacing, dead, area, error): (F64, List<Int>, F64, F64) =
    each((1.0, [], 80.0, 5.2915), (0.5, [], 40.0, 2.6458), (1.0, [58], 80.0, 5.8310))

  options =
    each(Options { noise: 2.0 }, Options { varying_noise: :per_sample(List.filled(100, 2.0)) })
  found =
    Scene { ..triangle(dead), positions: up_to(99).map(x => spacing * x), options }.separated()
  expect found.dead_samples == dead and found.local_noise == List.filled(100, 2.0)
  expect found.regions is [region]
    and (region.from, region.to) == (57.0 * spacing, 63.0 * spacing)
    and region.area.is_near(area, 0.01)
    and region.standard_error.is_near(error, 1e-4)
}

test "a deleted sample's weight goes to its neighbors" {
  kept = List.filled_by(100, at => at).filter(at => at != 58)

  // The readings at 57 and 59 weigh 1.5, and the other four weigh 1.
  expect triangle().only(kept).assuming_noise(2.0).separated().regions is [region]
    and (region.from, region.to) == (57.0, 63.0)
    and region.area.is_near(80.0, 0.01)
    and region.standard_error.is_near(2.0 * 8.5.sqrt(), 1e-9)
}

test "a dead sample at a region's edge gives a weight to the reading beyond it" {
  var scene = Scene.new(up_to(99), x => if 50.0 <= x < 60.0 { 20.0 } else { 0.0 })
  scene.values[60] = -9999.0
  found = scene.assuming_noise(2.0).under(each(Method.all)).separated()

  // Nine readings weigh 1, the one at 59 weighs 1.5, and the one at 61 weighs 0.5.
  expect found.regions is [region]
    and (region.start, region.end) == (50, 61)
    and region.standard_error.is_near(2.0 * 11.5.sqrt(), 1e-9)
}

test "a standard error may be too large to square" {
  found = triangle().altered((_, y) => 1e200 * y).assuming_noise(2e200).separated()
  expect found.regions is [region] and region.standard_error.is_near(5.2915e200, 1e196)
}

test "with the noise estimated, a sharp peak's true area is mostly within two standard errors" {
  set_time_limit(120s)
  peak = Peak { center: 500.0, width: 4.0, height: 60.0 }
  var within_two = 0, within_half = 0
  for seed in 0..100 {
    found = spectrum(:slope, [peak], 1.0, seed).separated()
    [region] = found.regions else panic("there's one peak")
    miss = (region.area - peak.area()).abs() / region.standard_error
    if miss <= 2.0 { within_two += 1 }
    if miss <= 0.5 { within_half += 1 }
  }

  expect within_two >= 85 and within_half <= 50
}
