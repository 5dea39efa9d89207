// The level of one window makes no difference to the peaks in another.

import ./scenes { Scene }
import ./synthetic { Peak }

// `count` windows of `size` samples each, that begin this far apart.
fn axis(count: Size, size: Size, distance: F64) -> List<F64> {
  List.filled_by(count * size, at => distance * F64(at / size) + F64(at % size))
}

test "narrow windows at very different levels each keep their peak, and have no other region" {
  set_time_limit(120s)
  (count, size, rise) = each((10, 50, 1000.0), (6, 200, 100.0))
  peaks = List.filled_by(count, number => {
    (Peak { center: F64(1000 * number + size / 2), width: 3.0, height: 50.0 }, 0.1)
  })

  scene =
    Scene.new(axis(count, size, 1000.0), x => 100.0 + rise * (x / 1000.0).floor().powi(2), peaks)
  scene.expect_usually(found => scene.has_only_peaks(found))
}
