// Breaks in the axis, and the windows between them. What one window holds makes no difference to
// the peaks in another.

import backdrop { Method, Options }
import random
import ./judging { expect_nearly_right, expect_region, expect_usually, has_only }
import ./scenes { Scene, sampled, up_to, windows }
import ./synthetic { Drift, Peak }

test "narrow windows at very different levels each keep their peak, and have no other region" {
  set_time_limit(120s)
  (count, size, rise) = each((10, 50, 1000.0), (6, 200, 100.0))
  peaks = List.filled_by(count, number => {
    Peak { center: F64(1000 * number + size / 2), width: 3.0, height: 50.0 }
  })

  scene =
    Scene.new(windows(count, size, 1000.0), x => 100.0 + rise * (x / 1000.0).floor().powi(2), peaks)
  expect_usually(scene, found => has_only(found, peaks, 0.1))
}

// The peaks may be sharp or broad, and tall or low, and some windows have none. So this doesn't
// expect the answer to be right, but only to be the same.
test "raising each window by any amount leaves the regions as they were" {
  set_time_limit(120s)
  var changed = 0
  for seed in 0..200 {
    var rng = random.new(seed)
    (count, size) = (2 + rng.below(10), [30, 50, 100, 200][rng.below(4)])
    distance = F64(size) + F64(count * size) * 0.25 * 40.0.pow(rng.float())
    peaks = List.filled_by(count, number => Peak {
      center: distance * F64(number) + F64(size) * (0.4 + 0.2 * rng.float()),
      width: F64(min(size, count * size / 5)) * (0.04 + 0.06 * rng.float()),
      height: [0.0, 8.0, 30.0, 300.0][rng.below(4)],
    })

    highest = 10.0.pow(1.0 + 5.0 * rng.float())
    levels = List.filled_by(count, _ => highest * rng.float())
    positions = windows(count, size, distance)
    level = Scene.new(positions, _ => 0.0, peaks)
    raised = Scene.new(positions, x => levels[level.index_of(x) / size], peaks)

    is_turned = seed % 2 == 0
    [before, after] = [level, raised].map(scene => {
      scene.noisy(1.0, seed).told(:given).turned(is_turned, is_turned).separated().regions
    }) else panic("there are two scenes")

    is_same = after.size == before.size and before.all(old_one => after.any(new_one => {
      new_one.start < old_one.end
        and old_one.start < new_one.end
        and new_one.area.is_near(old_one.area, old_one.standard_error)
    }))

    if not is_same { changed += 1 }
  }

  expect changed <= 2
}

test "the drift on one side of a break makes no regions on the other, however short the break is" {
  set_time_limit(120s)
  for seed in 0..100 {
    var rng = random.new(seed)
    distance = 700.0 + 2000.0 * rng.float().powi(2)
    peaks = [250.0, distance + 250.0].map(center => Peak { center, width: 4.0, height: 50.0 })
    drifts = List.filled_by(
      2,
      _ => (1000.0 * rng.float(), 0.2 * rng.normal(), [0.0, 300.0, 3000.0][rng.below(3)]),
    )
    floor = List.filled_by(1000, at => {
      ((level, slope, dome), x) = (drifts[at / 500], F64(at % 500))
      level + slope * x + dome * (1.0 - (x / 250.0 - 1.0).powi(2))
    })

    clean = Scene { ..Scene.new(windows(2, 500, distance), _ => 0.0), floor }.with_peaks(peaks)
    found = clean.noisy_by(edit rng, _ => 1.0).either_way(seed).separated()
    expect_nearly_right(found, peaks, 0.1, 0.0)
  }
}

test "windows that are narrower than the widest peak still share one floor" {
  set_time_limit(120s)
  positions = up_to(1000).filter(x => x % 200.0 <= 40.0)
  (drift, noise) = (each(Drift.all), each(0.0, 0.1))
  for seed in 0..16 {
    peak = Peak { center: 412.0 + F64(seed), width: 3.0, height: 50.0 }
    scene = sampled(positions, drift, [peak], noise, seed)
    found = scene.using(Options { widest_peak: 100.0 }).separated()
    expect_nearly_right(found, [peak], 0.03, 0.0)
  }
}

test "a peak whose foot is at a break in the axis keeps its area" {
  positions = List.filled_by(1001, at => F64(if at <= 500 { at } else { at + 10_000 }))
  peak = Peak { center: 490.0, width: 4.0, height: 20.0 }
  found = sampled(positions, :level, [peak], 0.0).using(Options { widest_peak: 100.0 }).separated()
  expect expect_region(found, peak).area.is_near(peak.area(), 5.0)
}

test "however long a break is, a peak beside it has only the area that was sampled" {
  set_time_limit(120s)
  method = each(Method.all)
  for seed in 0..40 {
    var rng = random.new(seed)
    gap = 101.0 * 10.0.pow(4.0 * rng.float())
    var positions = List.filled_by(1001, at => F64(at) + if at <= 500 { 0.0 } else { gap })
    if rng.chance(0.5) { positions.reverse() }

    clearance = 9.0 + 10.0 * rng.float()
    center = if rng.chance(0.5) { 500.0 - clearance } else { 501.0 + gap + clearance }
    peak = Peak { center, width: 4.0, height: 50.0 }
    scene = sampled(positions, :level, [peak], [0.0, 0.1, 1.0][seed % 3], seed)
    found = scene.using(Options { method, widest_peak: 100.0 }).separated()

    // An envelope loses the base of a peak that's cut off, as it does at an end of the trace.
    is_cut_off = method != :asymmetric_smoothing and clearance < 3.0 * peak.width
    expect (if is_cut_off { 0.8 } else { 0.9 })
      < expect_region(found, peak).area / peak.area()
      < 1.1
  }
}

test "a gap that's just wider than the widest peak parts two windows" {
  peaks = [100.0, 340.0].map(center => Peak { center, width: 3.0, height: 50.0 })
  scene = Scene.new(windows(2, 200, 240.0), x => if x < 240.0 { 100.0 } else { 5000.0 }, peaks)
  expect has_only(scene.using(Options { noise: 1.0, widest_peak: 40.0 }).separated(), peaks, 0.01)
}
