// The rules that hold for any input at all, checked from the outside on generated traces.

import backdrop {
  Counts, Direction, Label, Margin, Method, Options, Problem, Region, Separation, Stretch, Trace,
  VaryingNoise, separate,
}
import random
import ./scenes { Way }

// The area is what the trapezoid rule gives if the dead samples are replaced, the values outside
// the region are taken as 0, and the breaks are skipped. This returns it, and how far rounding and
// underflow may move it, since the terms are added up in another way.
fn integrate(
  take values: List<F64>,
  positions: [F64],
  found: Separation,
  region: Region,
) -> (F64, F64) {
  for at in found.dead_samples {
    live = [at - 1, at + 1].filter(
      other => 0 <= other < values.size and not found.dead_samples.has(other)
    )
    values[at] = if live is [left, right] {
      share = (positions[at] - positions[left]) / (positions[right] - positions[left])
      values[left] + share * (values[right] - values[left])
    } else {
      live.sum(other => values[other])
    }
  }

  var total = 0.0, bulk = 0.0
  for right in 1..positions.size {
    if (positions[right] - positions[right - 1]).abs() > found.widest_peak { continue }
    for at in [right - 1, right] {
      if not region.start <= at < region.end { continue }
      part = values[at] * ((positions[right] - positions[right - 1]).abs() / 2.0)
      total += part
      bulk += part.abs() + values[at].abs() * 1e-300
    }
  }

  (total, 1e-12 * bulk + 1e-300)
}

fn expect_area(
  area: F64,
  positions: [F64],
  found: Separation,
  region: Region,
  direction: Direction,
) {
  (total, tolerance) = integrate(found.corrected, positions, found, region)
  expect area.is_near(if direction == :up { total } else { -total }, tolerance)
}

// Each reading adds the area that one standard deviation there would have, among zeros.
fn expect_standard_error(deviations: [F64], positions: [F64], found: Separation, region: Region) {
  var error = 0.0, tolerance = 0.0
  for reading in max(region.start - 2, 0)..min(region.end + 2, positions.size) {
    var values = List.filled(positions.size, 0.0)
    values[reading] = deviations[reading]
    (part, rounding) = integrate(values, positions, found, region)
    error = error.hypot(part)
    tolerance += rounding

    // The line to the far side of a dead sample rounds away a weight that's tiny beside its length.
    if found.dead_samples.has(reading + 1) and positions.get(reading + 2) is some(far) {
      tolerance += 1e-15 * deviations[reading] * (far - positions[reading]).abs()
    }
  }

  expect region.standard_error.is_near(error, tolerance)
}

fn is_declared(position: F64, empty: [Stretch]) -> Bool {
  empty.any(gap => gap.from <= position <= gap.to or gap.to <= position <= gap.from)
}

fn expect_rules(
  trace: Trace,
  direction: Direction,
  margin: Margin,
  empty: [Stretch],
  options: Options,
  found: Separation,
) {
  expect found.noise.is_finite() and found.noise >= 0.0
  expect found.noise == found.local_noise.sorted_by(noise => noise)[(trace.values.size - 1) / 2]
  match options.varying_noise {
    none => expect found.local_noise == trace.values.map(_ => found.noise)
    some(:per_sample(figures)) => expect found.local_noise == figures
    some(:counts(given)) => for at, mean in found.background {
      // These are the logarithms of the noise, since the product under its root may not fit a
      // float.
      expected = (given.one_count.ln() + max(mean, given.one_count).ln()) / 2.0
      expect found.local_noise[at].ln().is_near(expected, 1e-9) or found.local_noise[at] < 1e-300
      expect mean >= 0.0 or is_declared(trace.positions[at], empty)
    }
  }

  deviations = if options.varying_noise is some(:counts(given)) {
    trace.values.map(value => if value > 0.0 { value.sqrt() * given.one_count.sqrt() } else { 0.0 })
  } else {
    copy found.local_noise
  }

  expect found.widest_peak.is_finite() and found.widest_peak > 0.0
  expect found.labels.size == trace.values.size and found.background.size == trace.values.size
  for at, label in found.labels {
    var owners = List<Label>()
    for number, region in found.regions {
      if region.start <= at < region.end { owners.push(:region(number)) }
    }

    expect if label == :background { owners.is_empty() } else { owners == [label] }
    if is_declared(trace.positions[at], empty) { expect label == :background }

    expect found.background[at].is_finite() and found.corrected[at].is_finite()
    expect found.corrected[at] == trace.values[at] - found.background[at]
  }

  for region in found.regions {
    areas = Method.all.map(other => region.areas.under(other)).sorted_by(area => area)
    allowed = match margin {
      :area(area) => area
      :fraction(fraction) => fraction * region.areas.under(options.method).abs()
    }

    expect areas.all(area => area.is_finite())
    expect region.is_uncertain == (areas[2] - areas[0] > allowed)
    expect region.from == trace.positions[region.start]
    expect region.to == trace.positions[region.end - 1]
    expect_area(region.area, trace.positions, found, region, direction)
    expect_standard_error(deviations, trace.positions, found, region)
  }
}

// A single figure is left to the tests that draw the other settings too.
const ways = [Way.estimated, Way.listed, Way.counted]

// The figures are up to this many powers of ten from 1. A list changes at every sample, or seldom.
fn draw_varying_noise(edit rng: random.Rng, way: Way, size: Size, powers: F64) -> VaryingNoise? {
  match way {
    :estimated | :given => none
    :counted => :counts(Counts { one_count: scattered(edit rng, powers).abs() })
    :listed => {
      change = [1.0, 0.1, 0.01][rng.below(3)]
      var figure = scattered(edit rng, powers).abs()
      :per_sample(List.filled_by(size, _ => {
        if rng.chance(change) { figure = scattered(edit rng, powers).abs() }
        figure
      }))
    }
  }
}

type Length = Int where 3 <= it <= 300
data Spike { at: u8, length: u8, height: i8 }

test "any trace of ordinary numbers is separated, by the rules" (
  size: Length,
  seed: u8,
  spikes: List<Spike>,
  stretches: List<(u8, u8)>,
  direction: Direction,
  method: Method,
  percent: u8,
) {
  expect_ordinary_trace(size, seed, spikes, stretches, direction, method, percent)
}

test "so is one whose noise varies" {
  set_time_limit(120s)
  way = each(Way.listed, Way.counted)
  for seed in 0..300 {
    var rng = random.new(seed)
    spikes = List.filled_by(rng.below(5), _ => Spike {
      at: u8(rng.below(256)),
      length: u8(rng.below(20)),
      height: i8(rng.below(256) - 128),
    })

    stretches = List.filled_by(rng.below(3), _ => (u8(rng.below(256)), u8(rng.below(30))))
    (size, direction) = (3 + rng.below(298), Direction.all[seed % 2])
    expect_ordinary_trace(
      size,
      u8(seed % 256),
      spikes,
      stretches,
      direction,
      Method.all[seed % 3],
      100,
      way,
    )
  }
}

// Here the slope of a cluster of samples was carried across a break, and made a step of thirty
// times the trace's range.
test "an artifact that spans a break keeps the background near the trace's range" {
  spikes = [Spike { at: 197, length: 104, height: 6 }, Spike { at: 13, length: 51, height: -72 }]
  expect_ordinary_trace(30, 161, spikes, [(14, 158)], :up, each(Method.all), 0)
}

// Here a polynomial swung far out between the clusters of a wildly uneven axis.
test "a dome keeps the background near the trace's range" {
  spikes = [Spike { at: 15, length: 13, height: 1 }]
  expect_ordinary_trace(299, 29, spikes, [], :down, :asymmetric_smoothing, 0)
}

// Here it swung out within the stretch, and made a vast step seem believable.
test "a dome across an empty stretch keeps the background near the trace's range" {
  spikes = [Spike { at: 231, length: 55, height: -1 }]
  expect_ordinary_trace(174, 22, spikes, [(105, 143)], :up, each(Method.all), 0)
}

// Here the floor's last slope was carried far back across an artifact, to a dead sample beyond it.
test "an artifact at an end keeps the background near the trace's range" {
  spikes = [Spike { at: 11, length: 1, height: 3 }, Spike { at: 1, length: 6, height: 1 }]
  expect_ordinary_trace(24, 16, spikes, [(1, 2), (13, 0)], :up, each(Method.all), 0)
}

test "plateaus on axes of every kind keep the background near the trace's range" {
  set_time_limit(120s)
  for seed in 0..2000 {
    var rng = random.new(seed)
    spikes = List.filled_by(1 + rng.below(4), _ => Spike {
      at: u8(rng.below(256)),
      length: u8(rng.below(20)),
      height: i8(rng.below(256) - 128),
    })

    expect_ordinary_trace(
      3 + rng.below(298),
      u8(seed % 256),
      spikes,
      [],
      :up,
      :asymmetric_smoothing,
      0,
    )
  }
}

fn expect_ordinary_trace(
  size: Length,
  seed: u8,
  spikes: [Spike],
  stretches: [(u8, u8)],
  direction: Direction,
  method: Method,
  percent: u8,
  way: Way = :estimated,
) {
  // The gaps range from even to wildly uneven, and the noise from none to more than the spikes.
  var rng = random.new(seed), position = 0.0
  (unevenness, noise) = ([0.0, 1.0, 5.0][rng.below(3)], [0.0, 0.1, 1.0, 200.0][rng.below(4)])
  positions = List.filled_by(size, _ => {
    position += (unevenness * (4.0 * rng.float() - 2.0)).exp()
    position
  })

  var values = List.filled_by(size, _ => noise * rng.normal())
  for spike in spikes {
    start = Int(spike.at) % size
    for at in start..min(start + 1 + Int(spike.length) % 20, size) {
      values[at] += F64(spike.height)
    }
  }

  empty = stretches.first_items(3).map(((from, length)) => Stretch {
    from: positions[Int(from) % size],
    to: positions[min(Int(from) % size + Int(length) % 30, size - 1)],
  })

  if way == :counted { values = values.map(value => value.abs().round()) }
  trace = Trace.new(if rng.chance(0.5) { positions } else { positions.reversed() }, values)
  margin = Margin.fraction(F64(percent) / 1000.0)
  widest_peak = if rng.chance(0.5) { none } else { some(trace.span() * (0.02 + rng.float())) }
  options = Options {
    method,
    widest_peak,
    varying_noise: draw_varying_noise(edit rng, way, size, 2.0),
  }

  found = separate(trace, direction, margin, empty, options) catch :widest_peak_below(least) {
    expect widest_peak is some(width) and width < least
    return
  }

  expect_rules(trace, direction, margin, empty, options, found)

  // Each of a region's areas is the one that its samples would have if that method were chosen.
  for other in Method.all {
    redrawn = separate(trace, direction, margin, empty, Options { ..options, method: other })
    for region in found.regions {
      expect_area(region.areas.under(other), trace.positions, redrawn, region, direction)
    }
  }

  // A background that shot far out of the trace's range would be a sign of unstable arithmetic.
  reach = values.map(value => value.abs()).max() else 0.0
  expect found.background.all(value => value.abs() <= 10.0 * reach)
}

// The first and last positions of the regions that joining should make of these.
fn joined_ends(trace: Trace, empty: [Stretch], apart: [Region], distance: F64) -> List<(F64, F64)> {
  var ends = apart.map(region => (region.from, region.to))
  for later in reverse 1..ends.size {
    (last, first) = (ends[later - 1].1, ends[later].0)
    between = trace.positions.filter(x => min(last, first) < x < max(last, first))
    if (first - last).abs() <= distance and not between.any(x => is_declared(x, empty)) {
      ends[later - 1].1 = ends.remove(later).1
    }
  }

  ends
}

// Joining gives those regions, keeps every rule, and changes nothing else.
fn expect_joining(
  trace: Trace,
  direction: Direction,
  empty: [Stretch],
  options: Options,
  apart: Separation,
) {
  found = separate(trace, direction, :fraction(0.01), empty, options)
  expect found.regions.map(region => (region.from, region.to))
    == joined_ends(trace, empty, apart.regions, options.joining_distance)
  expect_rules(trace, direction, :fraction(0.01), empty, options, found)
  expect Separation { ..found, regions: apart.regions, labels: apart.labels } == apart

  for region in found.regions {
    same = apart.regions.first_where(part => (part.start, part.end) == (region.start, region.end))
    if same is some(part) { expect region == part }
  }

  for other in Method.all {
    redrawn = separate(trace, direction, :area(1.0), empty, Options { ..options, method: other })
    for region in found.regions {
      expect_area(region.areas.under(other), trace.positions, redrawn, region, direction)
    }
  }
}

test "lines are joined by the rules, among dead samples, empty stretches and breaks" {
  set_time_limit(120s)
  (way, method) = (each(ways), each(Method.all))
  var tried = 0
  for seed in 0..40 {
    var rng = random.new(seed), position = -50.0
    (direction, sign) = if rng.chance(0.5) { (Direction.up, 1.0) } else { (Direction.down, -1.0) }
    var positions = List.filled_by(200, _ => {
      position += if rng.chance(0.005) { 300.0 } else { 0.5 + rng.float() }
      position
    })

    if rng.chance(0.5) { positions.reverse() }
    var values = positions.map(_ => 10_000.0 + 100.0 * rng.normal())
    for _ in 0..8 {
      start = rng.below(197)
      for at in start..=start + rng.below(4) { values[at] = 10_000.0 + sign * 3000.0 }
    }

    for _ in 0..rng.below(4) { values[rng.below(200)] = 10_000.0 - sign * 10_000.0 }
    empty = List.filled_by(rng.below(4), _ => {
      from = positions[rng.below(200)] + rng.float()
      Stretch { from, to: from + 3.0 * rng.normal() }
    })

    varying_noise: VaryingNoise? = match way {
      :estimated | :given => none
      :listed => :per_sample(positions.map(_ => 100.0 + 150.0 * rng.float()))
      :counted => :counts(Counts {})
    }

    (trace, options) = (Trace.new(positions, values), Options { method, varying_noise })
    apart = separate(trace, direction, :fraction(0.01), empty, options)
    if apart.regions.size < 2 { continue }

    // One distance is exactly that between two regions, and one is just short of it.
    later = 1 + rng.below(apart.regions.size - 1)
    gap = (apart.regions[later].from - apart.regions[later - 1].to).abs()
    for joining_distance in [gap, gap * (1.0 - F64.epsilon()), F64.max_value()] {
      expect_joining(trace, direction, empty, Options { ..options, joining_distance }, apart)
    }

    tried += 1
  }

  expect tried >= 35
}

// Each reason that there is to refuse these settings.
fn faults(trace: Trace, margin: Margin, empty: [Stretch], options: Options) -> List<Problem> {
  var found = List<Problem>()
  amount = match margin {
    :area(given) | :fraction(given) => given
  }

  if not 0.0 <= amount < F64.infinity() { found.push(:invalid_margin) }
  if not 1.0 <= options.threshold < F64.infinity() { found.push(:invalid_threshold) }
  if not 0.0 <= options.joining_distance < F64.infinity() { found.push(:invalid_joining_distance) }
  if not 0.0 <= (options.noise else 0.0) < F64.infinity() { found.push(:invalid_noise) }
  if options.noise is not none and options.varying_noise is not none {
    found.push(:noise_given_twice)
  }

  if options.varying_noise is some(:per_sample(figures)) {
    if figures.size != trace.values.size {
      found.push(:noise_sizes_differ(figures.size, trace.values.size))
    }

    if figures.find_where(figure => not 0.0 < figure < F64.infinity()) is some(at) {
      found.push(:invalid_noise_at(at))
    }
  }

  if options.varying_noise is some(:counts(given)) {
    if not 0.0 < given.one_count < F64.infinity() { found.push(:invalid_count) }
    negative = List.filled_by(
      trace.values.size,
      at => trace.values[at] < 0.0 and not is_declared(trace.positions[at], empty),
    )
    if negative.find(true) is some(at) { found.push(:negative_count(at)) }
  }

  for at, stretch in empty {
    if stretch.from.is_nan() or stretch.to.is_nan() { found.push(:stretch_not_a_number(at)) }
  }

  rising = trace.positions.sorted_by(x => x)
  gaps = List.filled_by(rising.size - 1, at => rising[at + 1] - rising[at]).sorted_by(gap => gap)
  span = rising[rising.size - 1] - rising[0]
  least = min(max(2.0 * gaps[gaps.size / 2], span * 1e-12), span)
  if options.widest_peak is some(width) and not width >= least {
    found.push(:widest_peak_below(least))
  }

  found
}

// Whether a value, a position or an area could come anywhere near the largest float.
fn is_vast(trace: Trace) -> Bool {
  (trace.values.map(y => y.abs() + 1.0).max() else 1.0)
      * (trace.positions.map(x => x.abs() + 1.0).max() else 1.0)
    > 1e305
}

fn expect_answer_or_reason(
  trace: Trace,
  direction: Direction,
  margin: Margin,
  empty: [Stretch],
  options: Options,
) {
  reasons = faults(trace, margin, empty, options)
  found = separate(trace, direction, margin, empty, options) catch problem {
    expect reasons.has(problem) or (problem == :overflow and is_vast(trace))
    return
  }

  expect reasons.is_empty()
  expect_rules(trace, direction, margin, empty, options, found)
}

test "any floats at all are separated by the rules, or refused for a true reason" (
  points: List<(F64, F64)>,
  direction: Direction,
  margin: Margin,
  empty: List<Stretch>,
  options: Options,
) {
  var usable =
    points.filter(((x, y)) => x.is_finite() and y.is_finite()).sorted_by(point => point.0)
  usable.dedup_by(point => point.0)
  if usable.size < 3 { return }
  trace = Trace.new(usable.map(point => point.0), usable.map(point => point.1))
  for settings in [options, Options { method: options.method }] {
    expect_answer_or_reason(trace, direction, margin, empty, settings)
  }

  // Most generated settings have some fault, so the trace is also tried with none.
  sound = empty.filter(stretch => not stretch.from.is_nan() and not stretch.to.is_nan())
  expect_answer_or_reason(trace, direction, :area(1.0), sound, Options { method: options.method })

  joining = Options { method: options.method, joining_distance: options.joining_distance }
  expect_answer_or_reason(trace, direction, :area(1.0), sound, joining)
}

// A number of either sign, whose size is up to this many powers of ten from 1.
fn scattered(edit rng: random.Rng, powers: F64) -> F64 {
  (if rng.chance(0.5) { 1.0 } else { -1.0 }) * 10.0.pow(powers * (2.0 * rng.float() - 1.0))
}

test "numbers of wildly different sizes aren't taken for an overflow" {
  set_time_limit(120s)
  (position_powers, value_powers) = each((20.0, 1.0), (300.0, 1.0), (1.0, 300.0), (150.0, 150.0))
  way = each(ways)
  for seed in 0..500 {
    var rng = random.new(seed)
    var positions = List.filled_by(3 + rng.below(30), _ => scattered(edit rng, position_powers))
    positions.sort_by(x => x)
    if rng.chance(0.5) { positions.reverse() }
    values =
      positions.map(_ => if rng.chance(0.3) { 0.0 } else { scattered(edit rng, value_powers) })
    empty = List.filled_by(rng.below(3), _ => Stretch {
      from: positions[rng.below(positions.size)],
      to: positions[rng.below(positions.size)],
    })

    trace = Trace.new(positions, if way == :counted { values.map(y => y.abs()) } else { values })
    var options = Options {
      method: Method.all[seed % 3],
      noise: [none, some(0.0), some(scattered(edit rng, 300.0).abs())][rng.below(3)],
      widest_peak: if rng.chance(0.5) { none } else { some(trace.span() * rng.float().powi(8)) },
    }

    if way != :estimated {
      options.noise = none
      options.varying_noise = draw_varying_noise(edit rng, way, positions.size, value_powers)
    }

    expect not is_vast(trace)
    expect_answer_or_reason(
      trace,
      if seed % 2 == 0 { :up } else { :down },
      :area(1.0),
      empty,
      options,
    )
  }
}

// A generated trace like this one had its first sample left out as dead, and its floor was then
// extended across the gap, far beyond any of its values.
test "a lone sample before a gap keeps the background near the trace's range" {
  positions = [each(-0.98, -4.5), 0.0, 0.001, 0.002, 0.003, 0.06, 0.07, 0.08]
  trace = Trace.new(positions, [0.0, 1.0, 1.0, 1.0, 1.0, 0.0, 0.0, 0.0])
  options = Options { method: each(Method.all), widest_peak: 1.0, noise: 0.01 }
  expect separate(trace, :up, :area(1.0), [], options).background.all(value => value.abs() < 2.0)
}

test "a steep edge beside a break keeps the background near the trace's range" {
  positions = [
    0.0006, 0.2887, 0.3136, 0.3137, 0.31371, 7.1464, 7.1467, 7.147, 7.14701, 7.4684,
    11.699, 11.69901, 11.7099, 11.70991, 11.7104, 11.71041, 11.7404, 11.74041, 11.74042, 11.74043,
  ]
  values = [
    0.1, 0.0, 0.1, 0.2, 0.1, 0.0, -3.1, 0.1, 0.0, 0.0,
    0.0, 0.2, 0.1, -0.1, -2.9, -3.0, -3.0, -3.1, 0.1, 0.0,
  ]
  empty = [Stretch { from: 11.7404, to: 11.7404 }]
  found =
    separate(Trace.new(positions, values), :down, :area(1.0), empty, Options { widest_peak: 1.0 })
  expect found.background.all(value => value.abs() < 7.0)
}

test "an empty sample just before a cluster keeps the background near the trace's range" {
  positions = [0.0001, 0.0309, 0.0335, 0.0336, 0.0337, 0.7644, 0.7645, 0.7988, 1.2513]
  trace = Trace.new(positions, [0.0, -1.1, 0.0, -0.2, 0.1, -0.3, -0.1, 0.0, 0.1])
  options = Options { method: each(Method.all), widest_peak: 1.0, noise: 0.3 }
  found = separate(trace, :down, :area(1.0), [Stretch { from: 0.0309, to: 0.0309 }], options)
  expect found.background.all(value => value.abs() < 3.0)
}

// Such a trace was once refused as too large, since the floor across its artifact came out as NaN.
test "samples whose distances from the first round to the same float are separated" {
  trace = Trace.new([1e17, 2.0, 1.0, 0.0], [0.0, 0.0, 9.0, 0.0])
  empty = [Stretch { from: 1.0, to: 1.0 }]
  options = Options { method: each(Method.all), noise: 0.1 }
  found = separate(trace, :up, :area(1.0), empty, options)
  expect_rules(trace, :up, :area(1.0), empty, options, found)
  expect found.regions.is_empty() and found.corrected.all(value => value.abs() < 0.1)
}

// The floor's slope between the first two samples was infinite, and was carried into the stretch.
test "two samples that are next to no distance apart are separated" {
  trace = Trace.new([-1e-301, 0.0, 1e8], [1.0, 0.0, -1.0])
  empty = [Stretch { from: 0.1, to: 1e8 }]
  expect_answer_or_reason(trace, :up, :area(1.0), empty, Options { method: each(Method.all) })
}
