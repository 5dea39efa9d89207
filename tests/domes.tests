// A smooth dome is background under the default method, however tall it is.

import ./synthetic { Peak, altered, separate_either_way, spectrum }

fn dome(height: F64, x: F64) -> F64 { height * (1.0 - ((x - 500.0) / 500.0).powi(2)) }

test "a bare dome has no regions" {
  set_time_limit(120s)
  height = each(1000.0, 3000.0)
  for seed in 0..100 {
    trace = altered(spectrum(:level, [], 1.0, seed), (x, y) => y + dome(height, x))
    expect separate_either_way(trace, [], :asymmetric_smoothing, seed).regions.is_empty()
  }
}

test "peaks on a dome's flank and on its top keep their areas" {
  set_time_limit(120s)
  height = each(300.0, 1000.0, 3000.0, 30_000.0)
  peaks = [100.0, 500.0].map(center => Peak { center, width: 4.0, height: 50.0 })
  for seed in 0..100 {
    trace = altered(spectrum(:level, peaks, 1.0, seed), (x, y) => y + dome(height, x))
    expect separate_either_way(trace, [], :asymmetric_smoothing, seed).regions is [flank, top]
      and peaks[0].is_measured_by(flank, 0.1)
      and peaks[1].is_measured_by(top, 0.1)
  }
}
