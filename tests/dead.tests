// A dead sample does no harm beyond the loss of its own reading.

import backdrop { Method, Stretch, Trace, separate }
import ./synthetic { Peak, altered, separate_either_way, spectrum }

// README.md's slope with a triangular peak, and -9999 at these samples.
fn triangle(dead: [Int]) -> Trace {
  Trace.from_values(List.filled_by(100, at => {
    if dead.has(at) {
      -9999.0
    } else {
      10.0 + 0.5 * F64(at) + F64(max(0, 20 - 5 * (at - 60).abs()))
    }
  }))
}

test "a dead sample in a peak counts as lying between its neighbors" {
  (dead, area): (List<Int>, F64) = each(([58], 80.0), ([60], 75.0), ([], 80.0))
  found = separate(triangle(dead), :up, :fraction(0.1))
  expect found.regions is [region]
    and (region.from, region.to) == (57.0, 63.0)
    and Method.all.all(method => region.areas.under(method).is_near(area, 0.01))

  if dead == [58] { expect found.corrected[58].is_near(-10_038.0, 1e-6) }
}

test "a dead sample on a clean slope makes no regions, whether or not it's declared" {
  empty: List<Stretch> = each([], [Stretch { from: 30.0, to: 30.0 }])
  found = separate(triangle([30, 58]), :up, :fraction(0.1), empty)
  expect found.regions is [region]
    and (region.from, region.to) == (57.0, 63.0)
    and region.area.is_near(80.0, 1e-6)
}

test "a noisy peak with a dead sample keeps its area under every method" {
  set_time_limit(120s)
  peak = Peak { center: 500.0, width: 4.0, height: 60.0 }
  (marker, way) = (each(-999.0, -9.9e37), each(0, 1))
  for seed in 0..100 {
    trace = altered(spectrum(:slope, [peak], 0.5, seed), (x, y) => {
      if x == 502.0 { marker } else { y + 90.0 }
    })

    found = separate_either_way(trace, [], :asymmetric_smoothing, way)
    expect found.regions is [region]
      and region.from <= 500.0
      and region.to >= 502.0
      and not region.is_uncertain
      and Method.all.all(method => (region.areas.under(method) / 601.6).is_near(1.0, 0.05))
  }
}
