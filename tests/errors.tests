// A region's standard error.

import backdrop { Method, Options, Trace, separate }
import ./synthetic { Peak, altered, spectrum }

// README.md's slope with a triangular peak, and -9999 at these samples.
fn triangle(spacing: F64, dead: [Int]) -> Trace {
  values = List.filled_by(100, at => {
    if dead.has(at) { return -9999.0 }
    10.0 + 0.5 * F64(at) + F64(max(0, 20 - 5 * (at - 60).abs()))
  })

  Trace.new(List.filled_by(100, at => spacing * F64(at)), values)
}

test "a triangle's standard error, worked by hand" {
  (spacing, dead, area, error): (F64, List<Int>, F64, F64) =
    each((1.0, [], 80.0, 5.2915), (0.5, [], 40.0, 2.6458), (1.0, [58], 80.0, 5.8310))

  options =
    each(Options { noise: 2.0 }, Options { varying_noise: :per_sample(List.filled(100, 2.0)) })
  found = separate(triangle(spacing, dead), :up, :fraction(0.1), [], options)
  expect found.dead_samples == dead and found.local_noise == List.filled(100, 2.0)
  expect found.regions is [region]
    and (region.from, region.to) == (57.0 * spacing, 63.0 * spacing)
    and region.area.is_near(area, 0.01)
    and region.standard_error.is_near(error, 1e-4)
}

test "a dead sample at a region's edge gives a weight to the reading beyond it" {
  var values = List.filled_by(100, at => if 50 <= at < 60 { 20.0 } else { 0.0 })
  values[60] = -9999.0
  options = Options { noise: 2.0, method: each(Method.all) }
  found = separate(Trace.from_values(values), :up, :fraction(0.1), [], options)

  // Nine readings weigh 1, the one at 59 weighs 1.5, and the one at 61 weighs 0.5.
  expect found.regions is [region]
    and (region.start, region.end) == (50, 61)
    and region.standard_error.is_near(2.0 * 11.5.sqrt(), 1e-9)
}

test "a standard error may be too large to square" {
  trace = altered(triangle(1.0, []), (_, y) => 1e200 * y)
  found = separate(trace, :up, :fraction(0.1), [], Options { noise: 2e200 })
  expect found.regions is [region] and region.standard_error.is_near(5.2915e200, 1e196)
}

test "with the noise estimated, a sharp peak's true area is mostly within two standard errors" {
  set_time_limit(120s)
  peak = Peak { center: 500.0, width: 4.0, height: 60.0 }
  var within_two = 0, within_half = 0
  for seed in 0..100 {
    found = separate(spectrum(:slope, [peak], 1.0, seed), :up, :fraction(0.1))
    [region] = found.regions else panic("there's one peak")
    miss = (region.area - peak.area()).abs() / region.standard_error
    if miss <= 2.0 { within_two += 1 }
    if miss <= 0.5 { within_half += 1 }
  }

  expect within_two >= 85 and within_half <= 50
}
