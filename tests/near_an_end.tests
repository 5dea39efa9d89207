// A whole peak near an end of the trace keeps its area, and leaves the background beside it alone.

import random
import ./judging { area_error, has_only, keeps }
import ./scenes { spectrum }
import ./synthetic { Drift, Peak }

test "a broad peak near an end of a nearly clean hump is the only region" {
  set_time_limit(120s)
  (height, center) = each((80.0, 100.0), (30.0, 850.0))
  hump = Peak { center: 500.0, width: 200.0, height }
  peak = Peak { center, width: 25.0, height: 50.0 }
  (noise, draws, most_wrong) = each((0.0, 2, 0), (0.01, 100, 5))
  var wrong = 0, bare_with_regions = 0
  for seed in 0..draws {
    scene = spectrum(:level, [hump, peak], noise, seed)
    if not has_only(scene.either_way(seed).separated(), [peak], 0.05) { wrong += 1 }

    bare = spectrum(:level, [hump], noise, seed)
    if not bare.either_way(seed).separated().regions.is_empty() { bare_with_regions += 1 }
  }

  expect wrong <= most_wrong and bare_with_regions <= most_wrong
}

// The peak's center is four to eight of its widths from one end or the other.
fn draw_peak(edit rng: random.Rng) -> Peak {
  width = 15.0 + 15.0 * rng.float()
  clearance = (4.0 + 4.0 * rng.float()) * width
  center = if rng.chance(0.5) { clearance } else { 1000.0 - clearance }
  Peak { center, width, height: 20.0 + 80.0 * rng.float() }
}

test "however clean a hump is, a peak near an end of it keeps its area and adds no region" {
  set_time_limit(120s)
  noise = each(0.0, 0.001, 0.01, 0.1)
  var wrong = 0
  for seed in 0..100 {
    var rng = random.new(seed)
    hump = Peak {
      center: 400.0 + 200.0 * rng.float(),
      width: 175.0 + 125.0 * rng.float(),
      height: 20.0 + 100.0 * rng.float(),
    }

    peak = draw_peak(edit rng)
    scene = spectrum(:level, [hump, peak], noise, rng.below(1_000_000))
    found = scene.either_way(seed).separated()
    expect keeps(found, [peak], 0.1)
    if not has_only(found, [peak], 0.05) { wrong += 1 }
  }

  expect wrong <= 3
}

test "on a straight floor with next to no noise, a peak near an end adds no region" {
  set_time_limit(120s)
  (drift, noise) = (each(Drift.level, Drift.slope), each(0.0, 0.001))
  for seed in 0..100 {
    var rng = random.new(seed)
    peak = draw_peak(edit rng)
    scene = spectrum(drift, [peak], noise, rng.below(1_000_000))
    expect has_only(scene.either_way(seed).separated(), [peak], 0.05)
  }
}

test "a whole peak close to an end keeps its area" {
  peak = Peak { center: each(16.0, 984.0), width: 4.0, height: 60.0 }
  found = spectrum(each(Drift.all), [peak], each(0.1, 1.0), each(0..3)).separated()
  expect area_error(found, peak) < 0.1
}

test "a flat-topped peak close to an end keeps its area" {
  scene = spectrum(:slope, [], 0.0).altered((x, y) => if 20.0 <= x < 120.0 { y + 100.0 } else { y })
  expect scene.separated().regions is [region] and region.area.is_near(10_000.0, 10.0)
}
