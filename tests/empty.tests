// Worked cases of empty stretches, under every method and in both directions.

import backdrop { Method, Separation, Stretch, Trace }
import ./synthetic { Peak, separate_either_way, spectrum }

// In how many of 100 draws of the noise the answer is right.
fn successes(draw: fn(Int) -> Trace, empty: [Stretch], is_right: fn(Separation) -> Bool) -> Int {
  method = each(Method.all)
  var count = 0
  for seed in 0..100 {
    if is_right(separate_either_way(draw(seed), empty, method, seed)) { count += 1 }
  }

  count
}

test "a front or a dip that's declared empty doesn't hide a peak" {
  set_time_limit(120s)
  front = Peak { center: 100.0, width: 6.0, height: each(3000.0, -3000.0) }
  peak = Peak { center: 700.0, width: 4.0, height: 10.0 }
  empty = [Stretch { from: 70.0, to: 130.0 }]
  count = successes(seed => spectrum(:slope, [front, peak], 0.5, seed), empty, found => {
    0.3 <= found.noise <= 0.8 and found.regions is [region] and peak.is_measured_by(region, 0.1)
  })

  expect count >= 95
}

test "a quiet stretch gives the noise of a crowded trace" {
  set_time_limit(120s)
  peaks = List.filled_by(67, n => Peak { center: 200.0 + 12.0 * F64(n), width: 1.5, height: 100.0 })
  empty = [Stretch { from: 0.0, to: 150.0 }]
  count =
    successes(seed => spectrum(:level, peaks, 0.5, seed), empty, found => 0.3 <= found.noise <= 0.8)
  expect count >= 95
}
