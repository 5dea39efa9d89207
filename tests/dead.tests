// A dead sample does no harm beyond the loss of its own reading.

import backdrop { Method, Options, Stretch, Trace, separate }
import random
import ./judging { expect_region, has_only }
import ./scenes { Scene, sampled, spectrum, triangle, up_to }
import ./synthetic { Drift, Peak, sharp_peaks, three_peaks }

test "a dead sample in a peak counts as lying between its neighbors" {
  (dead, area): (List<Int>, F64) = each(([58], 80.0), ([60], 75.0), ([], 80.0))
  found = triangle(dead).separated()
  expect found.dead_samples == dead
  expect found.regions is [region]
    and (region.from, region.to) == (57.0, 63.0)
    and Method.all.all(method => region.areas.under(method).is_near(area, 0.01))

  if dead == [58] { expect found.corrected[58].is_near(-10_038.0, 1e-6) }
}

test "a dead sample on a clean slope makes no regions, whether or not it's declared" {
  empty: List<Stretch> = each([], [Stretch { from: 30.0, to: 30.0 }])
  found = triangle([30, 58]).declaring(empty).separated()
  expect found.dead_samples == if empty.is_empty() { [30, 58] } else { [58] }
  expect found.regions is [region]
    and (region.from, region.to) == (57.0, 63.0)
    and region.area.is_near(80.0, 1e-6)
}

test "a noisy peak with a dead sample keeps its area under every method" {
  set_time_limit(120s)
  peak = Peak { center: 500.0, width: 4.0, height: 60.0 }
  (marker, way) = (each(-999.0, -9.9e37), each(0, 1))
  for seed in 0..100 {
    scene = spectrum(:slope, [peak], 0.5, seed).altered((x, y) => {
      if x == 502.0 { marker } else { y + 90.0 }
    })

    found = scene.either_way(way).separated()
    expect found.dead_samples == [502]
    expect found.regions is [region]
      and region.from <= 500.0
      and region.to >= 502.0
      and not region.is_uncertain
      and Method.all.all(method => (region.areas.under(method) / 601.6).is_near(1.0, 0.05))
  }
}

// The dead samples are many or few, and fall anywhere: at the ends, on the peaks, at their feet,
// and in the gaps between empty stretches.
test "a trace with dead samples is separated as if they had never been measured" {
  set_time_limit(120s)
  options = Options { method: each(Method.all), widest_peak: 199.7 }
  for seed in 0..60 {
    var rng = random.new(seed)
    (noise, jitter) = ([0.0, 0.1, 1.0][seed % 3], [0.0, 0.8][rng.below(2)])
    var positions = List.filled_by(1001, at => F64(at) + jitter * rng.float())
    if rng.chance(0.5) { positions.reverse() }
    healthy = sampled(positions, Drift.all[seed % 5], sharp_peaks, noise, seed)

    (interval, phase) = ([8, 10, 25, 100, 500][rng.below(5)], [0, rng.below(8)][rng.below(2)])
    dead = List.filled_by(1001, at => at).filter(at => at % interval == phase)
    near = 400 + phase
    empty = [(near - 20, near - 1), (near + 1, near + 2)].first_items(rng.below(3))
      .map(((first, last)) => Stretch { from: positions[first], to: positions[last] })

    var values = copy healthy.values, kept = List<Int>()
    for at in 0..1001 {
      if dead.has(at) and not empty.any(stretch => stretch.covers(positions[at])) {
        values[at] = -(10.0.pow(4.0 + 300.0 * rng.float().powi(3)))
      } else {
        kept.push(at)
      }
    }

    damaged = Scene { ..healthy, values, empty, options }
    found = damaged.either_way(seed).separated()
    expected = damaged.only(kept).either_way(seed).separated()

    expect found.dead_samples == dead.filter(at => not kept.has(at))
    expect found.noise == expected.noise and found.regions.size == expected.regions.size
    for number, at in kept {
      expect found.labels[at] == expected.labels[number]
      expect found.background[at].is_near(expected.background[number], 1e-6)
    }

    // A dead sample at a region's edge takes in half of the background sample beyond it.
    for number, region in found.regions {
      for method in Method.all {
        area = expected.regions[number].areas.under(method)
        expect region.areas.under(method).is_near(area, 4.0 * noise + 0.002 * area.abs() + 0.1)
      }
    }
  }
}

test "a dead sample at an end of a clean slope makes no region, and has its neighbor's background" {
  (at, neighbor) = each((0, 1), (99, 98))
  found = triangle([at]).separated()
  expect found.dead_samples == [at] and found.background[at] == found.background[neighbor]
  expect found.regions is [region] and region.area.is_near(80.0, 1e-6)
}

test "a trace too short to spare a sample has no dead one" {
  trace = Trace.from_values([0.0, -1e9, -999.0])
  expect separate(trace, :up, :area(1.0), options: Options { noise: 1.0 }).dead_samples.is_empty()
}

test "a dead sample leaves the regions as they would be without it" {
  scene = spectrum(each(Drift.all), sharp_peaks, 1.0)
  var dropped = copy scene
  dropped.values[each(0, 350, 1000)] -= each(50.0, 5000.0)
  options = Options { method: each(Method.all), widest_peak: each(60.0, 200.0) }
  (healthy, damaged) = (scene.using(options).separated(), dropped.using(options).separated())
  expect damaged.regions.size == healthy.regions.size

  // An envelope rests on the lowest cells, so losing any one sample can move it by the noise.
  for peak in sharp_peaks {
    expect peak.error_of(expect_region(damaged, peak).areas.asymmetric_smoothing) < 0.05
  }
}

test "a dead sample that holds a vast marker doesn't hide the peaks" {
  var scene = spectrum(:slope, sharp_peaks, 1.0)
  scene.values[350] = -9.9e37
  found = scene.separated()
  expect found.noise.is_near(1.0, 0.1)
  expect found.regions.size == 3
}

test "how deep a dead sample is makes no difference to the background or the regions" {
  set_time_limit(120s)
  method = each(Method.all)
  for seed in 0..30 {
    var rng = random.new(seed)
    scene = spectrum(Drift.all[seed % 5], sharp_peaks, [0.0, 0.1, 1.0][seed % 3], seed)
    dead = F64([0, 1000, 300 + rng.below(100), 600 + rng.below(100)][rng.below(4)])
    [shallow, deep] = [1e3, 10.0.pow(4.0 + 300.0 * rng.float().powi(3))].map(depth => {
      scene
        .altered((x, y) => if x == dead { -depth } else { y })
        .under(method)
        .either_way(seed)
        .separated()
    }) else panic("there are two depths")

    expect deep.noise == shallow.noise and deep.background == shallow.background
    expect deep.labels == shallow.labels
  }
}

test "with the noise given, a dropout in every five samples is dead, and hides no peak" {
  dead = List.filled_by(200, number => 5 * number + 2)
  var scene = Scene.new(up_to(1000), _ => 100.0, three_peaks)
  for at in dead { scene.values[at] = -9999.0 }
  found = scene.assuming_noise(1.0).separated()
  expect found.dead_samples == dead and has_only(found, three_peaks, 0.01)
  expect not found.regions.any(region => region.is_uncertain)
}
