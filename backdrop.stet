// Separates a slowly varying background from the peaks that ride on it.
//
// Make a Trace, and pass it to `separate`. That fits a floor by each of three methods, and returns
// the background, the corrected trace, and each raised region's area under all three.

pub module
must only panic explicitly

import ./core/areas
import ./core/counts
import ./core/dead
import ./core/frame { Frame }
import ./core/joining
import ./core/methods { ByMethod }
import ./core/outcomes { Outcome }
import ./core/problem
import ./core/runs { Run }
import ./core/samples
import ./core/settings { Settings }
import ./core/statistics
import ./core/varying

pub type Areas = areas.Areas
pub type Counts = varying.Counts
pub type Direction = frame.Direction
pub type Margin = areas.Margin
pub type Method = methods.Method
pub type Options = settings.Options
pub type Problem = problem.Problem
pub type Stretch = settings.Stretch
pub type Trace = samples.Trace
pub type VaryingNoise = varying.VaryingNoise

// The number is an index into the separation's regions.
pub type Label = background | region(Size)

// Consecutive samples that stand out from the background. It may hold several overlapping peaks.
// If regions were joined to make it, it has the samples between them too.
pub data Region {
  // The indexes of its samples are start..end, which leaves out `end`.
  start: Size,
  end: Size,

  // The positions of its first and last samples.
  from: F64,
  to: F64,

  // Its area under the chosen method, and under each.
  area: F64,
  areas: Areas,

  // The standard deviation that the readings' noise gives `area`, if the background is exact.
  standard_error: F64,

  // Whether two methods' areas differ by more than the margin.
  is_uncertain: Bool,
}

pub data Separation {
  // These have an item for each sample, in the trace's order. Corrected peaks keep their direction.
  background: List<F64>,
  corrected: List<F64>,
  labels: List<Label>,

  // The standard deviation of the noise at each sample.
  local_noise: List<F64>,

  // These are in the trace's order too.
  regions: List<Region>,

  // The indexes of the dead samples outside the empty stretches, rising. In an area, each counts as
  // lying on the line between its neighbors' corrected values.
  dead_samples: List<Size>,

  // What was used, whether it was given or worked out. If the noise varies, this is its median.
  noise: F64,
  widest_peak: F64,
}

// `empty` lists the stretches that are known to have no peaks.
pub fn separate(
  trace: Trace,
  direction: Direction,
  margin: Margin,
  empty: [Stretch] = [],
  options: Options = Options {},
) -> Separation fails Problem {
  claim terminates
  claim if succeeds { labels_match_regions(result.labels, result.regions) }

  // A sample in an empty stretch is background.
  claim if succeeds {
    result.labels.size == trace.positions.size and every at, position in trace.positions {
      every stretch in empty {
        if stretch.from <= position <= stretch.to or stretch.to <= position <= stretch.from {
          result.labels[at] == :background
        }
      }
    }
  }

  // A region is flagged exactly when some two methods differ by more than the margin.
  claim if succeeds {
    every region in result.regions {
      region.is_uncertain == differ_by_more(region.areas, allowed_difference(margin, region.area))
        and identical(region.area, region.areas.under(options.method))
    }
  }

  claim if succeeds {
    result.background.size == trace.values.size
      and result.corrected.size == trace.values.size
      and every at, value in trace.values {
        identical(result.corrected[at], value - result.background[at])
      }
  }

  // A region's ends are the positions of its first and last samples.
  claim if succeeds {
    every region in result.regions {
      region.start < region.end <= trace.positions.size
        and identical(region.from, trace.positions[region.start])
        and identical(region.to, trace.positions[region.end - 1])
    }
  }

  // The regions are in order. Two neighbors are further apart than the joining distance, unless a
  // sample between them is in an empty stretch.
  claim if succeeds {
    every later in 1..result.regions.size {
      result.regions[later - 1].end < result.regions[later].start
        and not are_close(
          result.regions[later - 1],
          result.regions[later],
          trace,
          empty,
          options.joining_distance,
        )
    }
  }

  // A region's area is that of the corrected trace with the dead samples replaced, and counts as
  // positive in the direction of the peaks.
  claim if succeeds {
    every region in result.regions {
      identical(
        region.area,
        integral(
          trace.positions,
          result.widest_peak,
          result.corrected,
          marked(result.dead_samples, trace.positions.size),
          region.start,
          region.end,
        ) * sign_of(direction),
      )
    }
  }

  // Its standard error combines the noise of each reading that has a weight in that area.
  claim if succeeds {
    result.local_noise.size == trace.values.size and every region in result.regions {
      identical(
        region.standard_error,
        combined_error(
          trace.positions,
          result.widest_peak,
          deviations_of(trace, options, result.local_noise),
          marked(result.dead_samples, trace.positions.size),
          region.start,
          region.end,
          min(region.end + 1, trace.positions.size),
        ),
      )
    }
  }

  // The noise at each sample is what was given for it, or else it's the same throughout.
  claim if succeeds {
    every at, noise in result.local_noise {
      match options.varying_noise {
        some(:counts(given)) => identical(
          noise,
          max(root_of_product(given.one_count, result.background[at]), given.one_count),
        )
        some(:per_sample(figures)) => identical(noise, figures[at])
        none => identical(noise, options.noise else result.local_noise[0])
      }
    }
  }

  // The background of counts is never negative outside the empty stretches.
  claim if succeeds and options.varying_noise is some(:counts(_)) {
    every at, position in trace.positions {
      result.background[at] >= 0.0 or is_declared(position, empty)
    }
  }

  // The dead samples are listed in order, and none is in an empty stretch.
  claim if succeeds {
    every number, at in result.dead_samples {
      at < trace.positions.size
        and (if number > 0 { result.dead_samples[number - 1] < at })
        and every stretch in empty {
          not (stretch.from <= trace.positions[at] <= stretch.to
            or stretch.to <= trace.positions[at] <= stretch.from)
        }
    }
  }

  // That depends on the widest peak, which is the one that was asked for, up to the whole trace.
  claim if succeeds and options.widest_peak is some(asked) {
    result.widest_peak == min(asked, span_of(trace))
  }

  // No number in an answer is a NaN or an infinity.
  claim if succeeds { has_only_finite_numbers(result) }

  // Bad settings are refused. Nothing else is, short of an overflow, and the reason is a true one.
  claim if succeeds { settings_make_sense(trace, margin, empty, options) }
  claim if fails problem { is_true_of(problem, trace, margin, empty, options) }

  frame = Frame.new(trace, direction, Settings.new(trace, margin, empty, options))
  prove every at, position in trace.positions { frame.is_empty[at] == is_declared(position, empty) }
  fits = outcomes.fit_all(trace, frame, options.threshold)
  chosen = fits.under(options.method)
  prove every at, is_raised in chosen.is_raised { not (is_raised and frame.is_empty[at]) }
  parts = runs.find(chosen.is_raised)
  raised = joining.join(parts, trace.positions, frame.is_empty, options.joining_distance)
  local_noise = match options.varying_noise {
    some(:counts(given)) => chosen.background.map(mean => counts.noise_on(mean, given.one_count))
    some(:per_sample(figures)) => copy figures
    none => List.filled(frame.places.size, options.noise else (frame.noise * frame.unit.abs()))
  }

  deviations = reading_deviations(trace, options, local_noise)
  separation = Separation {
    background: chosen.background,
    corrected: chosen.corrected,
    labels: label_samples(chosen.is_raised.size, raised),
    regions: raised.map(
      run => measure(trace, frame, fits, deviations, run, options.method, margin)
    ),
    noise: statistics.lower_median(local_noise),
    local_noise,
    dead_samples: runs.marked(frame.is_dead),
    widest_peak: frame.widest_peak,
  }

  prove every at, label in separation.labels {
    if frame.is_empty[at] { label == :background }
  }

  prove every number, region in separation.regions {
    region.start == raised[number].start
      and region.end == raised[number].end
      and identical(region.from, trace.positions[region.start])
      and identical(region.to, trace.positions[region.end - 1])
  }

  prove every later in 1..raised.size {
    not joining.belong_together(
      raised[later - 1],
      raised[later],
      trace.positions,
      frame.is_empty,
      options.joining_distance,
    )
  }

  prove every later in 1..separation.regions.size {
    if are_close(
      separation.regions[later - 1],
      separation.regions[later],
      trace,
      empty,
      options.joining_distance,
    ) {
      joining.belong_together(
        raised[later - 1],
        raised[later],
        trace.positions,
        frame.is_empty,
        options.joining_distance,
      )
    }
  }

  prove marked(separation.dead_samples, trace.positions.size) == frame.is_dead
  if not separation.is_finite() { fail :overflow }
  separation
}

// A reading of counts has its own noise, which is more in a peak than on the background beneath.
fn reading_deviations(trace: Trace, options: Options, local_noise: [F64]) -> List<F64> {
  claim identical(result, deviations_of(trace, options, local_noise))

  some(:counts(given)) = options.varying_noise else return copy local_noise
  trace.values.map(reading => counts.deviation_of(reading, given.one_count))
}

fn measure(
  trace: Trace,
  frame: Frame,
  fits: ByMethod<Outcome>,
  deviations: [F64],
  run: Run,
  chosen: Method,
  margin: Margin,
) -> Region {
  require run.end <= trace.values.size
  require fits.asymmetric_smoothing.corrected.size == trace.values.size
  require fits.rolling_minimum.corrected.size == trace.values.size
  require fits.convex_hull.corrected.size == trace.values.size
  require frame.is_dead.size == trace.values.size, deviations.size == trace.values.size
  claim result.start == run.start and result.end == run.end
  claim identical(result.from, trace.positions[run.start])
  claim identical(result.to, trace.positions[run.end - 1])
  claim identical(result.area, result.areas.under(chosen))
  claim every method: Method {
    identical(result.areas.under(method), area_of(trace, frame, fits.under(method).corrected, run))
  }

  claim identical(result.standard_error, standard_error_of(trace, frame, deviations, run))
  claim if result.areas.is_finite() {
    result.is_uncertain == differ_by_more(result.areas, allowed_difference(margin, result.area))
  }

  measured = Areas {
    asymmetric_smoothing: area_of(trace, frame, fits.asymmetric_smoothing.corrected, run),
    rolling_minimum: area_of(trace, frame, fits.rolling_minimum.corrected, run),
    convex_hull: area_of(trace, frame, fits.convex_hull.corrected, run),
  }

  Region {
    start: run.start,
    end: run.end,
    from: trace.positions[run.start],
    to: trace.positions[run.end - 1],
    area: measured.under(chosen),
    areas: measured,
    standard_error: standard_error_of(trace, frame, deviations, run),
    is_uncertain: measured.is_uncertain(chosen, margin),
  }
}

fn area_of(trace: Trace, frame: Frame, corrected: [F64], run: Run) -> F64 {
  require run.end <= trace.values.size, corrected.size == trace.values.size
  require frame.is_dead.size == trace.values.size
  claim identical(
    result,
    integral(trace.positions, frame.widest_peak, corrected, frame.is_dead, run.start, run.end)
      * frame.unit.sign(),
  )

  var area = 0.0
  for at in run.start..run.end {
    invariant identical(
      area,
      integral(trace.positions, frame.widest_peak, corrected, frame.is_dead, run.start, at),
    )

    area += dead.bridged(trace.positions, corrected, frame.is_dead, at)
      * trace.share_of_axis(at, frame.widest_peak)
  }

  area * frame.unit.sign()
}

// `deviations` has each reading's standard deviation.
fn standard_error_of(trace: Trace, frame: Frame, deviations: [F64], run: Run) -> F64 {
  require run.end <= trace.values.size, deviations.size == trace.values.size
  require frame.is_dead.size == trace.values.size
  claim identical(
    result,
    combined_error(
      trace.positions,
      frame.widest_peak,
      deviations,
      frame.is_dead,
      run.start,
      run.end,
      min(run.end + 1, deviations.size),
    ),
  )

  // A reading just outside the run may stand in for a dead one at its edge.
  var error = 0.0
  for at in max(run.start - 1, 0)..min(run.end + 1, deviations.size) {
    var weight = 0.0
    for sample in max(at - 1, run.start)..min(at + 2, run.end) {
      invariant identical(
        weight,
        weight_of(trace.positions, frame.widest_peak, frame.is_dead, at, run.start, sample),
      )

      weight += dead.part_in(trace.positions, frame.is_dead, at, sample)
        * trace.share_of_axis(sample, frame.widest_peak)
    }

    error = error.hypot(weight * deviations[at])
  }

  error
}

fn label_samples(size: Size, raised: [Run]) -> List<Label> {
  proved require raised.all(run => run.end <= size)
  proved require every later in 0..raised.size {
    every earlier in 0..later { raised[earlier].end < raised[later].start }
  }

  claim result.size == size
  claim every at, label in result {
    (if label is :region(number) { number < raised.size }) and every number, run in raised {
      (run.start <= at < run.end) == (label is :region(named) and named == number)
    }
  }

  var labels = List.filled(size, Label.background)
  for number, run in raised {
    for at in run.start..run.end { labels[at] = :region(number) }
  }

  labels
}

fn Separation.is_finite(self) -> Bool {
  @noise.is_finite()
    and @widest_peak.is_finite()
    and @background.all(value => value.is_finite())
    and @corrected.all(value => value.is_finite())
    and @local_noise.all(value => value.is_finite())
    and @regions.all(region => region.areas.is_finite() and region.standard_error.is_finite())
}

// The claims above are written in these terms. All that they share with the code is a trace's
// typical spacing, which is tested against a sorted list.

// No region is empty, and a sample is inside a region exactly when its label names that region. So
// it's in just one, or else it's background and in none.
spec fn labels_match_regions(labels: [Label], regions: [Region]) -> Bool {
  (every region in regions { region.start < region.end <= labels.size })
    and every at, label in labels {
      (if label is :region(number) { number < regions.size }) and every number, region in regions {
        (region.start <= at < region.end) == (label is :region(named) and named == number)
      }
    }
}

// Whether two neighbors are to be joined.
spec fn are_close(
  earlier: Region,
  later: Region,
  trace: Trace,
  empty: [Stretch],
  distance: F64,
) -> Bool {
  (later.from - earlier.to).abs() <= distance
    and later.start <= trace.positions.size
    and every at in earlier.end..later.start { not is_declared(trace.positions[at], empty) }
}

spec fn allowed_difference(margin: Margin, area: F64) -> F64 {
  match margin {
    :area(allowed) => allowed
    :fraction(fraction) => fraction * area.abs()
  }
}

spec fn differ_by_more(areas: Areas, allowed: F64) -> Bool {
  (areas.asymmetric_smoothing - areas.rolling_minimum).abs() > allowed
    or (areas.asymmetric_smoothing - areas.convex_hull).abs() > allowed
    or (areas.rolling_minimum - areas.convex_hull).abs() > allowed
}

// The sum of the values start..end, each times the axis from halfway to one neighbor to halfway to
// the other.
spec fn integral(
  positions: [F64],
  widest: F64,
  values: [F64],
  is_dead: [Bool],
  start: Int,
  end: Int,
) -> F64 {
  require values.size == positions.size, is_dead.size == positions.size

  if not 0 <= start < end <= positions.size { return 0.0 }
  last = end - 1
  before = neighbor(positions, widest, last, last - 1)
  after = neighbor(positions, widest, last, end)
  integral(positions, widest, values, is_dead, start, last)
    + counted(positions, values, is_dead, last) * ((after - before).abs() / 2.0)
}

// A dead sample counts as lying on the line between its neighbors. If one of those is missing or
// dead too, it counts as level with the other, and if both are, as 0.
spec fn counted(positions: [F64], values: [F64], is_dead: [Bool], at: Int) -> F64 {
  require 0 <= at < positions.size, values.size == positions.size, is_dead.size == positions.size

  if not is_dead[at] { return values[at] }
  has_before = at > 0 and not is_dead[at - 1]
  has_after = at + 1 < positions.size and not is_dead[at + 1]
  if has_before and has_after {
    share = (positions[at] - positions[at - 1]) / (positions[at + 1] - positions[at - 1])
    return values[at - 1] + share * (values[at + 1] - values[at - 1])
  }

  if has_before { values[at - 1] } else if has_after { values[at + 1] } else { 0.0 }
}

// Each reading's standard deviation, for a standard error.
spec fn deviations_of(trace: Trace, options: Options, local_noise: [F64]) -> [F64] {
  some(:counts(given)) = options.varying_noise else return local_noise
  trace.values.map(reading => root_of_product(given.one_count, reading))
}

// This is 0 for a negative value. The product itself might overflow.
spec fn root_of_product(one_count: F64, value: F64) -> F64 {
  one_count.sqrt() * max(value, 0.0).sqrt()
}

// The root of the sum of (weight × deviation)² for the area of start..end, over the readings from
// the one before `start` up to `limit`.
spec fn combined_error(
  positions: [F64],
  widest: F64,
  deviations: [F64],
  is_dead: [Bool],
  start: Int,
  end: Int,
  limit: Int,
) -> F64 {
  require deviations.size == positions.size, is_dead.size == positions.size

  if not max(start - 1, 0) < limit <= positions.size { return 0.0 }
  reading = limit - 1
  weight = weight_of(positions, widest, is_dead, reading, start, min(reading + 2, end))
  combined_error(positions, widest, deviations, is_dead, start, end, reading)
    .hypot(weight * deviations[reading])
}

// A reading's weight in the area of start..end. Samples before its left neighbor add nothing.
spec fn weight_of(
  positions: [F64],
  widest: F64,
  is_dead: [Bool],
  reading: Int,
  start: Int,
  end: Int,
) -> F64 {
  require 0 <= reading < positions.size, is_dead.size == positions.size

  if not max(max(start, reading - 1), 0) < end <= positions.size { return 0.0 }
  last = end - 1
  before = neighbor(positions, widest, last, last - 1)
  after = neighbor(positions, widest, last, end)
  weight_of(positions, widest, is_dead, reading, start, last)
    + part_of(positions, is_dead, reading, last) * ((after - before).abs() / 2.0)
}

// How much of a reading goes into what the sample `at` is counted as.
spec fn part_of(positions: [F64], is_dead: [Bool], reading: Int, at: Int) -> F64 {
  require 0 <= reading < positions.size, 0 <= at < positions.size, is_dead.size == positions.size

  if is_dead[reading] { return 0.0 }
  if reading == at { return 1.0 }
  if not is_dead[at] or (reading - at).abs() > 1 { return 0.0 }
  other = if reading < at { at + 1 } else { at - 1 }
  if not 0 <= other < positions.size or is_dead[other] { return 1.0 }
  (positions[at] - positions[other]) / (positions[reading] - positions[other])
}

// For each of `size` samples, whether it's listed.
spec fn marked(listed: [Size], size: Size) -> [Bool] {
  range_list(0, size).map(at => listed.any(sample => sample == at))
}

// A sample has no neighbor past an end of the trace, or across a break that's wider than any peak.
// Its own position then takes the neighbor's place.
spec fn neighbor(positions: [F64], widest: F64, at: Int, other: Int) -> F64 {
  require 0 <= at < positions.size

  is_there = 0 <= other < positions.size and (positions[other] - positions[at]).abs() <= widest
  positions[if is_there { other } else { at }]
}

spec fn sign_of(direction: Direction) -> F64 {
  if direction == :up { 1.0 } else { -1.0 }
}

spec fn has_only_finite_numbers(found: Separation) -> Bool {
  found.noise.is_finite()
    and found.widest_peak.is_finite()
    and (every value in found.background { value.is_finite() })
    and (every value in found.corrected { value.is_finite() })
    and (every value in found.local_noise { value.is_finite() })
    and every region in found.regions {
      region.from.is_finite()
        and region.to.is_finite()
        and region.area.is_finite()
        and region.standard_error.is_finite()
        and region.areas.asymmetric_smoothing.is_finite()
        and region.areas.rolling_minimum.is_finite()
        and region.areas.convex_hull.is_finite()
    }
}

spec fn settings_make_sense(
  trace: Trace,
  margin: Margin,
  empty: [Stretch],
  options: Options,
) -> Bool {
  is_finite_from(0.0, amount_of(margin))
    and is_finite_from(1.0, options.threshold)
    and is_finite_from(0.0, options.joining_distance)
    and (if options.noise is some(noise) { is_finite_from(0.0, noise) })
    and (if options.varying_noise is some(given) {
      options.noise is none and suits(given, trace, empty)
    })
    and (if options.widest_peak is some(width) { width >= narrowest(trace) })
    and every stretch in empty { not has_nan(stretch) }
}

spec fn suits(given: VaryingNoise, trace: Trace, empty: [Stretch]) -> Bool {
  match given {
    :counts(counted) => is_positive(counted.one_count)
      and every at in 0..trace.values.size { may_be_count(trace, empty, at) }
    :per_sample(figures) => figures.size == trace.values.size
      and every figure in figures { is_positive(figure) }
  }
}

spec fn may_be_count(trace: Trace, empty: [Stretch], at: Int) -> Bool {
  require 0 <= at < trace.values.size

  not trace.values[at] < 0.0 or is_declared(trace.positions[at], empty)
}

spec fn is_declared(position: F64, empty: [Stretch]) -> Bool {
  any stretch in empty {
    stretch.from <= position <= stretch.to or stretch.to <= position <= stretch.from
  }
}

spec fn is_true_of(
  problem: Problem,
  trace: Trace,
  margin: Margin,
  empty: [Stretch],
  options: Options,
) -> Bool {
  match problem {
    :invalid_margin => not is_finite_from(0.0, amount_of(margin))
    :invalid_threshold => not is_finite_from(1.0, options.threshold)
    :invalid_joining_distance => not is_finite_from(0.0, options.joining_distance)
    :invalid_noise => options.noise is some(noise) and not is_finite_from(0.0, noise)
    :noise_given_twice => options.noise is not none and options.varying_noise is not none
    :noise_sizes_differ(given, needed) => options.varying_noise is some(:per_sample(figures))
      and given == figures.size
      and needed == trace.values.size
      and given != needed
    :invalid_noise_at(at) => options.varying_noise is some(:per_sample(figures))
      and 0 <= at < figures.size
      and not is_positive(figures[at])
      and every earlier in 0..at { is_positive(figures[earlier]) }
    :invalid_count =>
      options.varying_noise is some(:counts(given)) and not is_positive(given.one_count)
    :negative_count(at) => options.varying_noise is some(:counts(_))
      and 0 <= at < trace.values.size
      and not may_be_count(trace, empty, at)
      and every earlier in 0..at { may_be_count(trace, empty, earlier) }
    :stretch_not_a_number(at) => 0 <= at < empty.size and has_nan(empty[at])
    :widest_peak_below(least) => identical(least, narrowest(trace))
      and options.widest_peak is some(width)
      and not width >= least

    // When this may happen is only tested.
    :overflow => true
    else => false
  }
}

// Two typical spacings or a trillionth of the trace, but never more than the whole of it.
spec fn narrowest(trace: Trace) -> F64 {
  span = span_of(trace)
  min(max(2.0 * trace.typical_spacing(), span * 1e-12), span)
}

spec fn span_of(trace: Trace) -> F64 {
  (trace.positions[trace.positions.size - 1] - trace.positions[0]).abs()
}

spec fn is_finite_from(least: F64, number: F64) -> Bool { least <= number < F64.infinity() }
spec fn is_positive(number: F64) -> Bool { 0.0 < number < F64.infinity() }
spec fn has_nan(stretch: Stretch) -> Bool { stretch.from.is_nan() or stretch.to.is_nan() }

spec fn amount_of(margin: Margin) -> F64 {
  match margin {
    :area(amount) | :fraction(amount) => amount
  }
}
