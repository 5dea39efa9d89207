// A dead sample does no harm beyond the loss of its own reading.

import backdrop { Direction, Method, Options, Stretch, Trace, separate }
import random
import ./synthetic { Drift, Peak, altered, sampled, separate_either_way, sharp_peaks, spectrum }

// README.md's slope with a triangular peak, and -9999 at these samples.
fn triangle(dead: [Int]) -> Trace {
  Trace.from_values(List.filled_by(100, at => {
    if dead.has(at) {
      -9999.0
    } else {
      10.0 + 0.5 * F64(at) + F64(max(0, 20 - 5 * (at - 60).abs()))
    }
  }))
}

test "a dead sample in a peak counts as lying between its neighbors" {
  (dead, area): (List<Int>, F64) = each(([58], 80.0), ([60], 75.0), ([], 80.0))
  found = separate(triangle(dead), :up, :fraction(0.1))
  expect found.dead_samples == dead
  expect found.regions is [region]
    and (region.from, region.to) == (57.0, 63.0)
    and Method.all.all(method => region.areas.under(method).is_near(area, 0.01))

  if dead == [58] { expect found.corrected[58].is_near(-10_038.0, 1e-6) }
}

test "a dead sample on a clean slope makes no regions, whether or not it's declared" {
  empty: List<Stretch> = each([], [Stretch { from: 30.0, to: 30.0 }])
  found = separate(triangle([30, 58]), :up, :fraction(0.1), empty)
  expect found.dead_samples == if empty.is_empty() { [30, 58] } else { [58] }
  expect found.regions is [region]
    and (region.from, region.to) == (57.0, 63.0)
    and region.area.is_near(80.0, 1e-6)
}

test "a noisy peak with a dead sample keeps its area under every method" {
  set_time_limit(120s)
  peak = Peak { center: 500.0, width: 4.0, height: 60.0 }
  (marker, way) = (each(-999.0, -9.9e37), each(0, 1))
  for seed in 0..100 {
    trace = altered(spectrum(:slope, [peak], 0.5, seed), (x, y) => {
      if x == 502.0 { marker } else { y + 90.0 }
    })

    found = separate_either_way(trace, [], :asymmetric_smoothing, way)
    expect found.dead_samples == [502]
    expect found.regions is [region]
      and region.from <= 500.0
      and region.to >= 502.0
      and not region.is_uncertain
      and Method.all.all(method => (region.areas.under(method) / 601.6).is_near(1.0, 0.05))
  }
}

// The dead samples are many or few, and fall anywhere: at the ends, on the peaks, at their feet,
// and in the gaps between empty stretches.
test "a trace with dead samples is separated as if they had never been measured" {
  set_time_limit(120s)
  options = Options { method: each(Method.all), widest_peak: 199.7 }
  for seed in 0..60 {
    var rng = random.new(seed)
    (noise, jitter) = ([0.0, 0.1, 1.0][seed % 3], [0.0, 0.8][rng.below(2)])
    var positions = List.filled_by(1001, at => F64(at) + jitter * rng.float())
    if rng.chance(0.5) { positions.reverse() }
    healthy = sampled(positions, Drift.all[seed % 5], sharp_peaks, noise, seed)

    (interval, phase) = ([8, 10, 25, 100, 500][rng.below(5)], [0, rng.below(8)][rng.below(2)])
    dead = List.filled_by(1001, at => at).filter(at => at % interval == phase)
    near = 400 + phase
    empty = [(near - 20, near - 1), (near + 1, near + 2)].first_items(rng.below(3))
      .map(((first, last)) => Stretch { from: positions[first], to: positions[last] })

    var values = copy healthy.values, kept = List<Int>()
    for at in 0..1001 {
      if dead.has(at) and not empty.any(stretch => stretch.covers(positions[at])) {
        values[at] = -(10.0.pow(4.0 + 300.0 * rng.float().powi(3)))
      } else {
        kept.push(at)
      }
    }

    (direction, sign) = if seed % 2 == 0 { (Direction.up, 1.0) } else { (Direction.down, -1.0) }
    damaged = Trace.new(positions, values.map(y => sign * y))
    without = Trace.new(kept.map(at => positions[at]), kept.map(at => damaged.values[at]))
    found = separate(damaged, direction, :fraction(0.1), empty, options)
    expected = separate(without, direction, :fraction(0.1), empty, options)

    expect found.dead_samples == dead.filter(at => not kept.has(at))
    expect found.noise == expected.noise and found.regions.size == expected.regions.size
    for number, at in kept {
      expect found.labels[at] == expected.labels[number]
      expect found.background[at].is_near(expected.background[number], 1e-6)
    }

    // A dead sample at a region's edge takes in half of the background sample beyond it.
    for number, region in found.regions {
      for method in Method.all {
        area = expected.regions[number].areas.under(method)
        expect region.areas.under(method).is_near(area, 4.0 * noise + 0.002 * area.abs() + 0.1)
      }
    }
  }
}

test "a dead sample at an end of a clean slope makes no region, and has its neighbor's background" {
  (at, neighbor) = each((0, 1), (99, 98))
  found = separate(triangle([at]), :up, :fraction(0.1))
  expect found.dead_samples == [at] and found.background[at] == found.background[neighbor]
  expect found.regions is [region] and region.area.is_near(80.0, 1e-6)
}

test "a trace too short to spare a sample has no dead one" {
  trace = Trace.from_values([0.0, -1e9, -999.0])
  expect separate(trace, :up, :area(1.0), options: Options { noise: 1.0 }).dead_samples.is_empty()
}
