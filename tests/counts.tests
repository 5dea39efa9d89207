// Traces whose values are counts.

import backdrop { Counts, Direction, Method, Options, Separation, Stretch, Trace, separate }
import random
import ./synthetic { Peak, draw_count, has_only }

fn separate_counts(
  values: [F64],
  method: Method = :asymmetric_smoothing,
  direction: Direction = :up,
  empty: [Stretch] = [],
  one_count: F64 = 1.0,
) -> Separation {
  options = Options { method, varying_noise: :counts(Counts { one_count }) }
  separate(Trace.from_values(values), direction, :fraction(0.1), empty, options)
}

// The mean count at each of the positions 0 up to `size`.
fn means_of(size: Size, floor: fn(F64) -> F64, peaks: [Peak]) -> List<F64> {
  List.filled_by(size, at => floor(F64(at)) + peaks.sum(peak => peak.at(F64(at))))
}

fn draw(means: [F64], seed: Int) -> List<F64> {
  var rng = random.new(seed)
  means.map(mean => draw_count(edit rng, mean))
}

fn count_measured(all: [Separation], peak: Peak, tolerance: F64) -> Int {
  all.count(found => found.regions.any(region => peak.is_measured_by(region, tolerance)))
}

fn count_with_nothing_else(all: [Separation], peaks: [Peak]) -> Int {
  all.count(
    found => found.regions.all(
      region => peaks.any(peak => peak.is_measured_by(region, F64.infinity()))
    )
  )
}

fn continuum(x: F64) -> F64 { 2.0 + 3000.0 * (-x / 400.0).exp() }

const lines = [
  Peak { center: 240.0, width: 3.0, height: 3000.0 },
  Peak { center: 660.0, width: 4.0, height: 1200.0 },
  Peak { center: 1170.0, width: 5.0, height: 300.0 },
  Peak { center: 2600.0, width: 7.0, height: 18.0 },
  Peak { center: 3300.0, width: 8.0, height: 12.0 },
]

test "a gamma spectrum's strong and weak lines are all measured" {
  set_time_limit(120s)
  means = means_of(4096, continuum, lines)
  all = List.filled_by(100, seed => separate_counts(draw(means, seed)))
  for number, tolerance in [0.05, 0.05, 0.1, 0.3, 0.3] {
    expect count_measured(all, lines[number], tolerance) >= 90
  }

  expect count_with_nothing_else(all, lines) >= 95
  for line in lines[..3] {
    expect all.count(
      found => found.regions.any(
        region => line.is_measured_by(region, 0.1) and not region.is_uncertain
      )
    ) >= 70
  }
}

test "the envelopes find those lines too" {
  set_time_limit(120s)
  (means, method) =
    (means_of(4096, continuum, lines), each(Method.rolling_minimum, Method.convex_hull))
  all = List.filled_by(100, seed => separate_counts(draw(means, seed), method))
  expect all.count(found => has_only(found, lines, F64.infinity())) >= 90
}

test "the continuum alone has no regions" {
  set_time_limit(120s)
  means = means_of(4096, continuum, [])
  all = List.filled_by(100, seed => separate_counts(draw(means, seed)))
  expect count_with_nothing_else(all, []) >= 95
}

test "dips in counts are measured, where they're many and where they're few" {
  set_time_limit(120s)
  dips = [
    Peak { center: 150.0, width: 5.0, height: 3000.0 },
    Peak { center: 850.0, width: 5.0, height: 80.0 },
  ]
  means =
    means_of(1001, x => 100.0 + 20_000.0 * (-x / 150.0).exp() - dips.sum(dip => dip.at(x)), [])
  all = List.filled_by(100, seed => separate_counts(draw(means, seed), direction: :down))
  expect count_measured(all, dips[0], 0.05) >= 90 and count_measured(all, dips[1], 0.25) >= 90
  expect count_with_nothing_else(all, dips) >= 90
}

test "on a low floor, the background is the mean count, and a chance high count isn't a peak" {
  set_time_limit(120s)
  (mean, method, direction) = (each(0.1, 1.0, 5.0), each(Method.all), each(Direction.all))
  all = List.filled_by(
    100,
    seed => separate_counts(draw(List.filled(1001, mean), seed), method, direction),
  )
  expect count_with_nothing_else(all, []) >= 95
  expect all.all(found => found.background.all(value => value >= 0.0))
  averages = all.map(found => found.background.sum() / 1001.0).sorted_by(average => average)
  expect averages[50].is_near(mean, 0.05 * mean)
}

test "a peak on a low floor keeps its area, and isn't split by a chance low count" {
  set_time_limit(120s)
  (peak, tolerance) = each(
    (Peak { center: 500.0, width: 4.0, height: 30.0 }, 0.2),
    (Peak { center: 500.0, width: 15.0, height: 10.0 }, 0.3),
  )

  mean = each(0.1, 1.0, 5.0)
  means = means_of(1001, _ => mean, [peak])
  all = List.filled_by(100, seed => separate_counts(draw(means, seed)))
  expect count_measured(all, peak, tolerance) >= 90 and count_with_nothing_else(all, [peak]) >= 97
}

test "two peaks with a clear valley between them stay apart" {
  peaks = [485.0, 515.0].map(center => Peak { center, width: 3.0, height: 200.0 })
  expect has_only(separate_counts(draw(means_of(1001, _ => 2.0, peaks), each(0..10))), peaks, 0.15)
}

test "every method follows a mean that falls from thousands to nothing, or rises slowly from it" {
  set_time_limit(120s)
  means = if each(true, false) {
    means_of(1001, x => 5000.0 * (-x / 60.0).exp(), [])
  } else {
    means_of(1001, x => x / 500.0, [])
  }

  found = separate_counts(draw(means, each(0..5)), each(Method.all), each(Direction.all))
  expect found.regions.is_empty()
  for at in 50..950 {
    expect found.background[at] >= 0.0
    expect found.background[at].is_near(means[at], max(means[at], 1.0).sqrt())
  }
}

test "a trace of zeros has a background of 0 and a noise of 1" {
  found = separate_counts(List.filled(1001, 0.0), each(Method.all), each(Direction.all))
  expect found.regions.is_empty() and found.background == List.filled(1001, 0.0)
  expect found.noise == 1.0 and found.local_noise == List.filled(1001, 1.0)
}

fn triangle() -> List<F64> {
  List.filled_by(100, at => F64(100 + max(0, 400 - 100 * (at - 60).abs())))
}

test "a triangle of counts, worked by hand" {
  (one_count, area, error, noise) = each((1.0, 1600.0, 47.958, 10.0), (4.0, 6400.0, 191.83, 40.0))
  found = separate_counts(
    triangle().map(count => one_count * count),
    each(Method.all),
    one_count: one_count,
  )
  expect found.local_noise.all(local => local.is_near(noise, 1e-6))
    and found.noise.is_near(noise, 1e-6)
  expect found.regions is [region]
    and (region.from, region.to) == (57.0, 63.0)
    and region.area.is_near(area, 1e-3)
    and region.standard_error.is_near(error, 0.01)
}

expect Counts {}.one_count == 1.0

test "counts that make no sense are refused, unless they're declared empty" {
  one_count = each(0.0, -1.0, F64.nan(), F64.infinity())
  expect separate_counts(triangle(), one_count: one_count) fails :invalid_count

  options = Options { noise: 1.0, varying_noise: :counts(Counts {}) }
  expect separate(
    Trace.from_values(triangle()),
    :up,
    :area(1.0),
    [],
    options,
  ) fails :noise_given_twice

  var values = triangle()
  for at in [20, 30] { values[at] = -1.0 }
  expect separate_counts(values) fails :negative_count(20)
  expect separate_counts(values, empty: [Stretch { from: 18.0, to: 32.0 }]).regions is [region]
    and (region.from, region.to) == (57.0, 63.0)
    and region.area.is_near(1600.0, 16.0)
}

test "a dead channel is judged by the counts around it, and does no harm" {
  peak = Peak { center: 100.0, width: 8.0, height: 1500.0 }
  var values = draw(means_of(1001, x => 20.0 + 20_000.0 * (-x / 100.0).exp(), [peak]), each(0..5))
  for at in [100, 200, 900] { values[at] = 0.0 }
  found = separate_counts(values, each(Method.all))
  expect found.dead_samples == [100, 200] and has_only(found, [peak], 0.15)
}

test "counts with dead samples are separated as if those had never been measured" {
  peak = Peak { center: 500.0, width: 5.0, height: 1000.0 }
  var values = draw(means_of(1001, x => 2000.0 + 50_000.0 * (-x / 150.0).exp(), [peak]), each(0..3))
  dead = [0, 120, 503, 800]
  for at in dead { values[at] = 0.0 }

  kept = List.filled_by(1001, at => at).filter(at => not dead.has(at))
  options = Options {
    method: each(Method.all),
    widest_peak: 199.7,
    varying_noise: :counts(Counts {}),
  }

  found = separate(Trace.from_values(values), :up, :fraction(0.1), [], options)
  without = Trace.new(kept.map(at => F64(at)), kept.map(at => values[at]))
  expected = separate(without, :up, :fraction(0.1), [], options)
  expect found.dead_samples == dead
  for number, at in kept {
    expect found.labels[at] == expected.labels[number]
    expect found.background[at].is_near(expected.background[number], 1e-6)
  }
}

test "what one count is worth only scales the answer" {
  set_time_limit(120s)
  (values, one_count) = (draw(means_of(4096, continuum, lines), 0), each(1e-200, 0.37, 1e200))
  plain = separate_counts(values)
  scaled = separate_counts(values.map(count => one_count * count), one_count: one_count)
  expect scaled.labels == plain.labels
  for at, region in plain.regions {
    expect (scaled.regions[at].area / one_count).is_near(region.area, 0.001 * region.area)
    expect (scaled.regions[at].standard_error / one_count).is_near(region.standard_error, 1e-6)
  }
}

type Content = bare | bump | blank | marker

test "a declared stretch of counts spoils nothing, whatever it holds" {
  set_time_limit(120s)
  (content, low, fall) = (each(Content.all), each(1.0, 3.0), each(0.0, 3000.0))
  peaks = [
    Peak { center: 250.0, width: 5.0, height: 60.0 + fall / 3.0 },
    Peak { center: 750.0, width: 5.0, height: 60.0 },
  ]
  var wrong = 0
  for seed in 0..30 {
    start = [0, 330, 500, 600, 850][seed % 5]
    bump = Peak {
      center: F64(start + 40),
      width: 6.0,
      height: if content == :bump { 5000.0 } else { 0.0 },
    }

    var values = draw(means_of(1001, x => low + fall * (-x / 150.0).exp(), peaks + [bump]), seed)
    if content is :blank | :marker {
      values[start..start + 80].fill(if content == :blank { 0.0 } else { -1e300 })
    }

    empty = [Stretch { from: F64(start), to: F64(start + 79 + seed % 2 * 10) }]
    found = separate_counts(values, Method.all[seed % 3], empty: empty)
    expect peaks.all(peak => found.regions.any(region => peak.is_measured_by(region, 0.3)))
    if not has_only(found, peaks, 0.15) { wrong += 1 }
  }

  expect wrong <= 2
}

test "a peak on a floor of zeros keeps its area, with all of that floor declared" {
  values = triangle().map(count => count - 100.0)
  empty = [Stretch { from: 0.0, to: 56.0 }, Stretch { from: 64.0, to: 99.0 }]
  expect separate_counts(values, each(Method.all), empty: empty).regions is [region]
    and region.area.is_near(1600.0, 1.0)
}
