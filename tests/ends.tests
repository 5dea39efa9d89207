// A tall, broad peak near an end leaves the background beside it alone.

import backdrop { Separation }
import ./synthetic { Peak, separate_either_way, spectrum }

fn has_only(found: Separation, peak: Peak) -> Bool {
  found.regions is [region] and peak.is_measured_by(region, 0.05)
}

test "a broad peak near an end of a nearly clean hump is the only region" {
  set_time_limit(120s)
  (height, center) = each((80.0, 100.0), (30.0, 850.0))
  hump = Peak { center: 500.0, width: 200.0, height }
  peak = Peak { center, width: 25.0, height: 50.0 }
  (noise, draws, most_wrong) = each((0.0, 2, 0), (0.01, 100, 5))
  var wrong = 0, bare_with_regions = 0
  for seed in 0..draws {
    trace = spectrum(:level, [hump, peak], noise, seed)
    if not has_only(separate_either_way(trace, [], :asymmetric_smoothing, seed), peak) {
      wrong += 1
    }

    bare = spectrum(:level, [hump], noise, seed)
    if not separate_either_way(bare, [], :asymmetric_smoothing, seed).regions.is_empty() {
      bare_with_regions += 1
    }
  }

  expect wrong <= most_wrong and bare_with_regions <= most_wrong
}
