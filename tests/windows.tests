// The level of one window makes no difference to the peaks in another.

import random
import ./judging { expect_usually, has_only }
import ./scenes { Scene }
import ./synthetic { Peak }

// `count` windows of `size` samples each, that begin this far apart.
fn axis(count: Size, size: Size, distance: F64) -> List<F64> {
  List.filled_by(count * size, at => distance * F64(at / size) + F64(at % size))
}

test "narrow windows at very different levels each keep their peak, and have no other region" {
  set_time_limit(120s)
  (count, size, rise) = each((10, 50, 1000.0), (6, 200, 100.0))
  peaks = List.filled_by(count, number => {
    Peak { center: F64(1000 * number + size / 2), width: 3.0, height: 50.0 }
  })

  scene =
    Scene.new(axis(count, size, 1000.0), x => 100.0 + rise * (x / 1000.0).floor().powi(2), peaks)
  expect_usually(scene, found => has_only(found, peaks, 0.1))
}

// The peaks may be sharp or broad, and tall or low, and some windows have none. So this doesn't
// expect the answer to be right, but only to be the same.
test "raising each window by any amount leaves the regions as they were" {
  set_time_limit(120s)
  var changed = 0
  for seed in 0..200 {
    var rng = random.new(seed)
    (count, size) = (2 + rng.below(10), [30, 50, 100, 200][rng.below(4)])
    distance = F64(size) + F64(count * size) * 0.25 * 40.0.pow(rng.float())
    peaks = List.filled_by(count, number => Peak {
      center: distance * F64(number) + F64(size) * (0.4 + 0.2 * rng.float()),
      width: F64(min(size, count * size / 5)) * (0.04 + 0.06 * rng.float()),
      height: [0.0, 8.0, 30.0, 300.0][rng.below(4)],
    })

    highest = 10.0.pow(1.0 + 5.0 * rng.float())
    levels = List.filled_by(count, _ => highest * rng.float())
    positions = axis(count, size, distance)
    level = Scene.new(positions, _ => 0.0, peaks)
    raised = Scene.new(positions, x => levels[level.index_of(x) / size], peaks)

    is_turned = seed % 2 == 0
    [before, after] = [level, raised].map(scene => {
      scene.noisy(1.0, seed).told(:given).turned(is_turned, is_turned).separated().regions
    }) else panic("there are two scenes")

    is_same = after.size == before.size and before.all(old_one => after.any(new_one => {
      new_one.start < old_one.end
        and old_one.start < new_one.end
        and new_one.area.is_near(old_one.area, old_one.standard_error)
    }))

    if not is_same { changed += 1 }
  }

  expect changed <= 2
}
