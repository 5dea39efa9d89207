// Traces whose values are counts.

import backdrop { Counts, Direction, Method, Options, Separation, Stretch }
import ./judging { any_area, count_measured, has_only, keeps, other_regions }
import ./scenes { Scene, up_to }
import ./synthetic { Peak }

// The mean counts at the positions 0 to `last`.
fn means_of(
  last: Size,
  floor_at: fn(F64) -> F64,
  peaks: [Peak] = [],
  direction: Direction = :up,
) -> Scene {
  Scene.new(up_to(last), x => floor_at(x), peaks, direction).told(:counted)
}

// The answers for 100 draws of the counts.
fn answers(means: Scene) -> List<Separation> {
  List.filled_by(100, seed => means.counted(seed).separated())
}

fn count_with_nothing_else(all: [Separation], peaks: [Peak]) -> Int {
  all.count(found => other_regions(found, peaks).is_empty())
}

// Says what one count is worth, in place of the usual 1.
fn counting_by(scene: Scene, one_count: F64) -> Scene {
  scene.told(:estimated).using(Options { varying_noise: :counts(Counts { one_count }) })
}

fn continuum(x: F64) -> F64 { 2.0 + 3000.0 * (-x / 400.0).exp() }

const lines = [
  Peak { center: 240.0, width: 3.0, height: 3000.0 },
  Peak { center: 660.0, width: 4.0, height: 1200.0 },
  Peak { center: 1170.0, width: 5.0, height: 300.0 },
  Peak { center: 2600.0, width: 7.0, height: 18.0 },
  Peak { center: 3300.0, width: 8.0, height: 12.0 },
]

test "a gamma spectrum's strong and weak lines are all measured" {
  set_time_limit(120s)
  means = means_of(4095, continuum, lines)
  all = answers(means)
  for number, tolerance in [0.05, 0.05, 0.1, 0.3, 0.3] {
    expect count_measured(all, lines[number], tolerance) >= 90
  }

  expect count_with_nothing_else(all, lines) >= 95
  for line in lines[..3] {
    expect all.count(
      found => found.regions.any(
        region => line.is_measured_by(region, 0.1) and not region.is_uncertain
      )
    ) >= 70
  }
}

test "the envelopes find those lines too" {
  set_time_limit(120s)
  method = each(Method.rolling_minimum, Method.convex_hull)
  all = answers(means_of(4095, continuum, lines).under(method))
  expect all.count(found => has_only(found, lines, any_area)) >= 90
}

test "the continuum alone has no regions" {
  set_time_limit(120s)
  means = means_of(4095, continuum)
  all = answers(means)
  expect count_with_nothing_else(all, []) >= 95
}

test "dips in counts are measured, where they're many and where they're few" {
  set_time_limit(120s)
  dips = [
    Peak { center: 150.0, width: 5.0, height: 3000.0 },
    Peak { center: 850.0, width: 5.0, height: 80.0 },
  ]
  all = answers(means_of(1000, x => 100.0 + 20_000.0 * (-x / 150.0).exp(), dips, :down))
  expect count_measured(all, dips[0], 0.05) >= 90 and count_measured(all, dips[1], 0.25) >= 90
  expect count_with_nothing_else(all, dips) >= 90
}

test "on a low floor, the background is the mean count, and a chance high count isn't a peak" {
  set_time_limit(120s)
  (mean, method, direction) = (each(0.1, 1.0, 5.0), each(Method.all), each(Direction.all))
  all = answers(means_of(1000, _ => mean, [], direction).under(method))
  expect count_with_nothing_else(all, []) >= 95
  expect all.all(found => found.background.all(value => value >= 0.0))
  averages = all.map(found => found.background.sum() / 1001.0).sorted_by(average => average)
  expect averages[50].is_near(mean, 0.05 * mean)
}

test "a peak on a low floor keeps its area, and isn't split by a chance low count" {
  set_time_limit(120s)
  (peak, tolerance) = each(
    (Peak { center: 500.0, width: 4.0, height: 30.0 }, 0.2),
    (Peak { center: 500.0, width: 15.0, height: 10.0 }, 0.3),
  )

  mean = each(0.1, 1.0, 5.0)
  means = means_of(1000, _ => mean, [peak])
  all = answers(means)
  expect count_measured(all, peak, tolerance) >= 90 and count_with_nothing_else(all, [peak]) >= 97
}

test "two peaks with a clear valley between them stay apart" {
  peaks = [485.0, 515.0].map(center => Peak { center, width: 3.0, height: 200.0 })
  expect has_only(means_of(1000, _ => 2.0, peaks).counted(each(0..10)).separated(), peaks, 0.15)
}

test "every method follows a mean that falls from thousands to nothing, or rises slowly from it" {
  set_time_limit(120s)
  direction = each(Direction.all)
  means = if each(true, false) {
    means_of(1000, x => 5000.0 * (-x / 60.0).exp(), [], direction)
  } else {
    means_of(1000, x => x / 500.0, [], direction)
  }

  found = means.counted(each(0..5)).under(each(Method.all)).separated()
  expect found.regions.is_empty()
  for at in 50..950 {
    expect found.background[at] >= 0.0
    expect found.background[at].is_near(means.floor[at], max(means.floor[at], 1.0).sqrt())
  }
}

test "a trace of zeros has a background of 0 and a noise of 1" {
  found = means_of(1000, _ => 0.0, [], each(Direction.all)).under(each(Method.all)).separated()
  expect found.regions.is_empty() and found.background == List.filled(1001, 0.0)
  expect found.noise == 1.0 and found.local_noise == List.filled(1001, 1.0)
}

fn triangle() -> Scene {
  means_of(99, _ => 100.0).altered((x, y) => y + max(0.0, 400.0 - 100.0 * (x - 60.0).abs()))
}

test "a triangle of counts, worked by hand" {
  (one_count, area, error, noise) = each((1.0, 1600.0, 47.958, 10.0), (4.0, 6400.0, 191.83, 40.0))
  scene = counting_by(triangle().altered((_, count) => one_count * count), one_count)
  found = scene.under(each(Method.all)).separated()
  expect found.local_noise.all(local => local.is_near(noise, 1e-6))
    and found.noise.is_near(noise, 1e-6)
  expect found.regions is [region]
    and (region.from, region.to) == (57.0, 63.0)
    and region.area.is_near(area, 1e-3)
    and region.standard_error.is_near(error, 0.01)
}

expect Counts {}.one_count == 1.0

test "counts that make no sense are refused, unless they're declared empty" {
  one_count = each(0.0, -1.0, F64.nan(), F64.infinity())
  expect counting_by(triangle(), one_count).separated() fails :invalid_count
  expect triangle().assuming_noise(1.0).with_margin(:area(1.0)).separated() fails :noise_given_twice

  var scene = triangle()
  for at in [20, 30] { scene.values[at] = -1.0 }
  expect scene.separated() fails :negative_count(20)
  expect scene.declaring([Stretch { from: 18.0, to: 32.0 }]).separated().regions is [region]
    and (region.from, region.to) == (57.0, 63.0)
    and region.area.is_near(1600.0, 16.0)
}

test "a dead channel is judged by the counts around it, and does no harm" {
  peak = Peak { center: 100.0, width: 8.0, height: 1500.0 }
  var scene = means_of(1000, x => 20.0 + 20_000.0 * (-x / 100.0).exp(), [peak]).counted(each(0..5))
  for at in [100, 200, 900] { scene.values[at] = 0.0 }
  found = scene.under(each(Method.all)).separated()
  expect found.dead_samples == [100, 200] and has_only(found, [peak], 0.15)
}

test "counts with dead samples are separated as if those had never been measured" {
  peak = Peak { center: 500.0, width: 5.0, height: 1000.0 }
  var scene =
    means_of(1000, x => 2000.0 + 50_000.0 * (-x / 150.0).exp(), [peak]).counted(each(0..3))
  dead = [0, 120, 503, 800]
  for at in dead { scene.values[at] = 0.0 }

  kept = List.filled_by(1001, at => at).filter(at => not dead.has(at))
  scene.options = Options { method: each(Method.all), widest_peak: 199.7 }
  (found, expected) = (scene.separated(), scene.only(kept).separated())
  expect found.dead_samples == dead
  for number, at in kept {
    expect found.labels[at] == expected.labels[number]
    expect found.background[at].is_near(expected.background[number], 1e-6)
  }
}

test "what one count is worth only scales the answer" {
  set_time_limit(120s)
  (scene, one_count) = (means_of(4095, continuum, lines).counted(0), each(1e-200, 0.37, 1e200))
  plain = scene.separated()
  scaled = counting_by(scene.altered((_, count) => one_count * count), one_count).separated()
  expect scaled.labels == plain.labels
  for at, region in plain.regions {
    expect (scaled.regions[at].area / one_count).is_near(region.area, 0.001 * region.area)
    expect (scaled.regions[at].standard_error / one_count).is_near(region.standard_error, 1e-6)
  }
}

type Content = bare | bump | blank | marker

test "a declared stretch of counts spoils nothing, whatever it holds" {
  set_time_limit(120s)
  (content, low, fall) = (each(Content.all), each(1.0, 3.0), each(0.0, 3000.0))
  peaks = [
    Peak { center: 250.0, width: 5.0, height: 60.0 + fall / 3.0 },
    Peak { center: 750.0, width: 5.0, height: 60.0 },
  ]
  var wrong = 0
  for seed in 0..30 {
    start = [0, 330, 500, 600, 850][seed % 5]
    bump = Peak {
      center: F64(start + 40),
      width: 6.0,
      height: if content == :bump { 5000.0 } else { 0.0 },
    }

    var scene = means_of(1000, x => low + fall * (-x / 150.0).exp(), peaks + [bump]).counted(seed)
    if content is :blank | :marker {
      scene.values[start..start + 80].fill(if content == :blank { 0.0 } else { -1e300 })
    }

    empty = [Stretch { from: F64(start), to: F64(start + 79 + seed % 2 * 10) }]
    found = scene.declaring(empty).under(Method.all[seed % 3]).separated()
    expect keeps(found, peaks, 0.3)
    if not has_only(found, peaks, 0.15) { wrong += 1 }
  }

  expect wrong <= 2
}

test "a peak on a floor of zeros keeps its area, with all of that floor declared" {
  scene = triangle().altered((_, count) => count - 100.0)
  empty = [Stretch { from: 0.0, to: 56.0 }, Stretch { from: 64.0, to: 99.0 }]
  expect scene.declaring(empty).under(each(Method.all)).separated().regions is [region]
    and region.area.is_near(1600.0, 1.0)
}
