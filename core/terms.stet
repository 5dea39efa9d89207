// The terms that the claims on `separate` are written in. They restate README.md, and are kept
// apart from the code on purpose, so that one slip can't change both. All that they share with it
// is a trace's typical spacing, which is tested against a sorted list.

import ./answers { Label, Region, Separation }
import ./areas { Areas, Margin }
import ./frame { Direction }
import ./problem { Problem }
import ./samples { Trace }
import ./settings { Options, Stretch }
import ./varying { VaryingNoise }

// No region is empty, and a sample is inside a region exactly when its label names that region. So
// it's in just one, or else it's background and in none.
pub spec fn labels_match_regions(labels: [Label], regions: [Region]) -> Bool {
  (every region in regions { region.start < region.end <= labels.size })
    and every at, label in labels {
      (if label is :region(number) { number < regions.size }) and every number, region in regions {
        (region.start <= at < region.end) == (label is :region(named) and named == number)
      }
    }
}

// Whether two neighbors are to be joined.
pub spec fn are_close(
  earlier: Region,
  later: Region,
  trace: Trace,
  empty: [Stretch],
  distance: F64,
) -> Bool {
  (later.from - earlier.to).abs() <= distance
    and later.start <= trace.positions.size
    and every at in earlier.end..later.start { not is_declared(trace.positions[at], empty) }
}

pub spec fn allowed_difference(margin: Margin, area: F64) -> F64 {
  match margin {
    :area(allowed) => allowed
    :fraction(fraction) => fraction * area.abs()
  }
}

pub spec fn differ_by_more(areas: Areas, allowed: F64) -> Bool {
  (areas.asymmetric_smoothing - areas.rolling_minimum).abs() > allowed
    or (areas.asymmetric_smoothing - areas.convex_hull).abs() > allowed
    or (areas.rolling_minimum - areas.convex_hull).abs() > allowed
}

// The sum of the values start..end, each times the axis from halfway to one neighbor to halfway to
// the other.
pub spec fn integral(
  positions: [F64],
  widest: F64,
  values: [F64],
  is_dead: [Bool],
  start: Int,
  end: Int,
) -> F64 {
  require values.size == positions.size, is_dead.size == positions.size

  if not 0 <= start < end <= positions.size { return 0.0 }
  last = end - 1
  before = neighbor(positions, widest, last, last - 1)
  after = neighbor(positions, widest, last, end)
  integral(positions, widest, values, is_dead, start, last)
    + counted(positions, values, is_dead, last) * ((after - before).abs() / 2.0)
}

// A dead sample counts as lying on the line between its neighbors. If one of those is missing or
// dead too, it counts as level with the other, and if both are, as 0.
spec fn counted(positions: [F64], values: [F64], is_dead: [Bool], at: Int) -> F64 {
  require 0 <= at < positions.size, values.size == positions.size, is_dead.size == positions.size

  if not is_dead[at] { return values[at] }
  has_before = at > 0 and not is_dead[at - 1]
  has_after = at + 1 < positions.size and not is_dead[at + 1]
  if has_before and has_after {
    share = (positions[at] - positions[at - 1]) / (positions[at + 1] - positions[at - 1])
    return values[at - 1] + share * (values[at + 1] - values[at - 1])
  }

  if has_before { values[at - 1] } else if has_after { values[at + 1] } else { 0.0 }
}

// Each reading's standard deviation, for a standard error.
pub spec fn deviations_of(trace: Trace, options: Options, local_noise: [F64]) -> [F64] {
  some(:counts(given)) = options.varying_noise else return local_noise
  trace.values.map(reading => root_of_product(given.one_count, reading))
}

// This is 0 for a negative value. The product itself might overflow.
pub spec fn root_of_product(one_count: F64, value: F64) -> F64 {
  one_count.sqrt() * max(value, 0.0).sqrt()
}

// The root of the sum of (weight × deviation)² for the area of start..end, over the readings from
// the one before `start` up to `limit`.
pub spec fn combined_error(
  positions: [F64],
  widest: F64,
  deviations: [F64],
  is_dead: [Bool],
  start: Int,
  end: Int,
  limit: Int,
) -> F64 {
  require deviations.size == positions.size, is_dead.size == positions.size

  if not max(start - 1, 0) < limit <= positions.size { return 0.0 }
  reading = limit - 1
  weight = weight_of(positions, widest, is_dead, reading, start, min(reading + 2, end))
  combined_error(positions, widest, deviations, is_dead, start, end, reading)
    .hypot(weight * deviations[reading])
}

// A reading's weight in the area of start..end. Samples before its left neighbor add nothing.
pub spec fn weight_of(
  positions: [F64],
  widest: F64,
  is_dead: [Bool],
  reading: Int,
  start: Int,
  end: Int,
) -> F64 {
  require 0 <= reading < positions.size, is_dead.size == positions.size

  if not max(max(start, reading - 1), 0) < end <= positions.size { return 0.0 }
  last = end - 1
  before = neighbor(positions, widest, last, last - 1)
  after = neighbor(positions, widest, last, end)
  weight_of(positions, widest, is_dead, reading, start, last)
    + part_of(positions, is_dead, reading, last) * ((after - before).abs() / 2.0)
}

// How much of a reading goes into what the sample `at` is counted as.
spec fn part_of(positions: [F64], is_dead: [Bool], reading: Int, at: Int) -> F64 {
  require 0 <= reading < positions.size, 0 <= at < positions.size, is_dead.size == positions.size

  if is_dead[reading] { return 0.0 }
  if reading == at { return 1.0 }
  if not is_dead[at] or (reading - at).abs() > 1 { return 0.0 }
  other = if reading < at { at + 1 } else { at - 1 }
  if not 0 <= other < positions.size or is_dead[other] { return 1.0 }
  (positions[at] - positions[other]) / (positions[reading] - positions[other])
}

// For each of `size` samples, whether it's listed.
pub spec fn marked(listed: [Size], size: Size) -> [Bool] {
  range_list(0, size).map(at => listed.any(sample => sample == at))
}

// A sample has no neighbor past an end of the trace, or across a break that's wider than any peak.
// Its own position then takes the neighbor's place.
spec fn neighbor(positions: [F64], widest: F64, at: Int, other: Int) -> F64 {
  require 0 <= at < positions.size

  is_there = 0 <= other < positions.size and (positions[other] - positions[at]).abs() <= widest
  positions[if is_there { other } else { at }]
}

pub spec fn sign_of(direction: Direction) -> F64 {
  if direction == :up { 1.0 } else { -1.0 }
}

pub spec fn has_only_finite_numbers(found: Separation) -> Bool {
  found.noise.is_finite()
    and found.widest_peak.is_finite()
    and (every value in found.background { value.is_finite() })
    and (every value in found.corrected { value.is_finite() })
    and (every value in found.local_noise { value.is_finite() })
    and every region in found.regions {
      region.from.is_finite()
        and region.to.is_finite()
        and region.area.is_finite()
        and region.standard_error.is_finite()
        and region.areas.asymmetric_smoothing.is_finite()
        and region.areas.rolling_minimum.is_finite()
        and region.areas.convex_hull.is_finite()
    }
}

pub spec fn settings_make_sense(
  trace: Trace,
  margin: Margin,
  empty: [Stretch],
  options: Options,
) -> Bool {
  is_finite_from(0.0, amount_of(margin))
    and is_finite_from(1.0, options.threshold)
    and is_finite_from(0.0, options.joining_distance)
    and (if options.noise is some(noise) { is_finite_from(0.0, noise) })
    and (if options.varying_noise is some(given) {
      options.noise is none and suits(given, trace, empty)
    })
    and (if options.widest_peak is some(width) { width >= narrowest(trace) })
    and every stretch in empty { not has_nan(stretch) }
}

spec fn suits(given: VaryingNoise, trace: Trace, empty: [Stretch]) -> Bool {
  match given {
    :counts(counted) => is_positive(counted.one_count)
      and every at in 0..trace.values.size { may_be_count(trace, empty, at) }
    :per_sample(figures) => figures.size == trace.values.size
      and every figure in figures { is_positive(figure) }
  }
}

spec fn may_be_count(trace: Trace, empty: [Stretch], at: Int) -> Bool {
  require 0 <= at < trace.values.size

  not trace.values[at] < 0.0 or is_declared(trace.positions[at], empty)
}

pub spec fn is_declared(position: F64, empty: [Stretch]) -> Bool {
  any stretch in empty {
    stretch.from <= position <= stretch.to or stretch.to <= position <= stretch.from
  }
}

pub spec fn is_true_of(
  problem: Problem,
  trace: Trace,
  margin: Margin,
  empty: [Stretch],
  options: Options,
) -> Bool {
  match problem {
    :invalid_margin => not is_finite_from(0.0, amount_of(margin))
    :invalid_threshold => not is_finite_from(1.0, options.threshold)
    :invalid_joining_distance => not is_finite_from(0.0, options.joining_distance)
    :invalid_noise => options.noise is some(noise) and not is_finite_from(0.0, noise)
    :noise_given_twice => options.noise is not none and options.varying_noise is not none
    :noise_sizes_differ(given, needed) => options.varying_noise is some(:per_sample(figures))
      and given == figures.size
      and needed == trace.values.size
      and given != needed
    :invalid_noise_at(at) => options.varying_noise is some(:per_sample(figures))
      and 0 <= at < figures.size
      and not is_positive(figures[at])
      and every earlier in 0..at { is_positive(figures[earlier]) }
    :invalid_count =>
      options.varying_noise is some(:counts(given)) and not is_positive(given.one_count)
    :negative_count(at) => options.varying_noise is some(:counts(_))
      and 0 <= at < trace.values.size
      and not may_be_count(trace, empty, at)
      and every earlier in 0..at { may_be_count(trace, empty, earlier) }
    :stretch_not_a_number(at) => 0 <= at < empty.size and has_nan(empty[at])
    :widest_peak_below(least) => identical(least, narrowest(trace))
      and options.widest_peak is some(width)
      and not width >= least

    // When this may happen is only tested.
    :overflow => true
    else => false
  }
}

// Two typical spacings or a trillionth of the trace, but never more than the whole of it.
spec fn narrowest(trace: Trace) -> F64 {
  span = span_of(trace)
  min(max(2.0 * trace.typical_spacing(), span * 1e-12), span)
}

pub spec fn span_of(trace: Trace) -> F64 {
  (trace.positions[trace.positions.size - 1] - trace.positions[0]).abs()
}

spec fn is_finite_from(least: F64, number: F64) -> Bool { least <= number < F64.infinity() }
spec fn is_positive(number: F64) -> Bool { 0.0 < number < F64.infinity() }
spec fn has_nan(stretch: Stretch) -> Bool { stretch.from.is_nan() or stretch.to.is_nan() }

spec fn amount_of(margin: Margin) -> F64 {
  match margin {
    :area(amount) | :fraction(amount) => amount
  }
}
