// Separates a slowly varying background from the peaks that ride on it.
//
// Make a Trace, and pass it to `separate`. That fits a floor by each of three methods, and returns
// the background, the corrected trace, and each raised region's area under all three.

pub module
must only panic explicitly

import ./core/answers
import ./core/areas
import ./core/counts
import ./core/dead
import ./core/frame { Frame }
import ./core/joining
import ./core/methods { ByMethod }
import ./core/outcomes { Outcome }
import ./core/problem
import ./core/runs { Run }
import ./core/samples
import ./core/settings { Settings }
import ./core/statistics
import ./core/terms {
  allowed_difference, are_close, combined_error, deviations_of, differ_by_more,
  has_only_finite_numbers, integral, is_declared, is_true_of, labels_match_regions, marked,
  root_of_product, settings_make_sense, sign_of, span_of, weight_of,
}
import ./core/varying

pub type Areas = areas.Areas
pub type Counts = varying.Counts
pub type Direction = frame.Direction
pub type Label = answers.Label
pub type Margin = areas.Margin
pub type Method = methods.Method
pub type Options = settings.Options
pub type Problem = problem.Problem
pub type Region = answers.Region
pub type Separation = answers.Separation
pub type Stretch = settings.Stretch
pub type Trace = samples.Trace
pub type VaryingNoise = varying.VaryingNoise

// `empty` lists the stretches that are known to have no peaks.
pub fn separate(
  trace: Trace,
  direction: Direction,
  margin: Margin,
  empty: [Stretch] = [],
  options: Options = Options {},
) -> Separation fails Problem {
  claim terminates
  claim if succeeds { labels_match_regions(result.labels, result.regions) }

  // A sample in an empty stretch is background.
  claim if succeeds {
    result.labels.size == trace.positions.size and every at, position in trace.positions {
      if is_declared(position, empty) { result.labels[at] == :background }
    }
  }

  // A region is flagged exactly when some two methods differ by more than the margin.
  claim if succeeds {
    every region in result.regions {
      region.is_uncertain == differ_by_more(region.areas, allowed_difference(margin, region.area))
        and identical(region.area, region.areas.under(options.method))
    }
  }

  claim if succeeds {
    result.background.size == trace.values.size
      and result.corrected.size == trace.values.size
      and every at, value in trace.values {
        identical(result.corrected[at], value - result.background[at])
      }
  }

  // A region's ends are the positions of its first and last samples.
  claim if succeeds {
    every region in result.regions {
      region.start < region.end <= trace.positions.size
        and identical(region.from, trace.positions[region.start])
        and identical(region.to, trace.positions[region.end - 1])
    }
  }

  // The regions are in order. Two neighbors are further apart than the joining distance, unless a
  // sample between them is in an empty stretch.
  claim if succeeds {
    every later in 1..result.regions.size {
      result.regions[later - 1].end < result.regions[later].start
        and not are_close(
          result.regions[later - 1],
          result.regions[later],
          trace,
          empty,
          options.joining_distance,
        )
    }
  }

  // A region's area is that of the corrected trace with the dead samples replaced, and counts as
  // positive in the direction of the peaks.
  claim if succeeds {
    every region in result.regions {
      identical(
        region.area,
        integral(
          trace.positions,
          result.widest_peak,
          result.corrected,
          marked(result.dead_samples, trace.positions.size),
          region.start,
          region.end,
        ) * sign_of(direction),
      )
    }
  }

  // That depends on the widest peak, which is the one that was asked for, up to the whole trace.
  claim if succeeds and options.widest_peak is some(asked) {
    result.widest_peak == min(asked, span_of(trace))
  }

  // A region's standard error combines the noise of each reading that has a weight in its area.
  claim if succeeds {
    result.local_noise.size == trace.values.size and every region in result.regions {
      identical(
        region.standard_error,
        combined_error(
          trace.positions,
          result.widest_peak,
          deviations_of(trace, options, result.local_noise),
          marked(result.dead_samples, trace.positions.size),
          region.start,
          region.end,
          min(region.end + 1, trace.positions.size),
        ),
      )
    }
  }

  // The noise at each sample is what was given for it, or else it's the same throughout.
  claim if succeeds {
    every at, noise in result.local_noise {
      match options.varying_noise {
        some(:counts(given)) => identical(
          noise,
          max(root_of_product(given.one_count, result.background[at]), given.one_count),
        )
        some(:per_sample(figures)) => identical(noise, figures[at])
        none => identical(noise, options.noise else result.local_noise[0])
      }
    }
  }

  // The background of counts is never negative outside the empty stretches.
  claim if succeeds and options.varying_noise is some(:counts(_)) {
    every at, position in trace.positions {
      result.background[at] >= 0.0 or is_declared(position, empty)
    }
  }

  // The dead samples are listed in order, and none is in an empty stretch.
  claim if succeeds {
    every number, at in result.dead_samples {
      at < trace.positions.size
        and (if number > 0 { result.dead_samples[number - 1] < at })
        and not is_declared(trace.positions[at], empty)
    }
  }

  // No number in an answer is a NaN or an infinity.
  claim if succeeds { has_only_finite_numbers(result) }

  // Bad settings are refused. Nothing else is, short of an overflow, and the reason is a true one.
  claim if succeeds { settings_make_sense(trace, margin, empty, options) }
  claim if fails problem { is_true_of(problem, trace, margin, empty, options) }

  frame = Frame.new(trace, direction, Settings.new(trace, margin, empty, options))
  prove every at, position in trace.positions { frame.is_empty[at] == is_declared(position, empty) }
  fits = outcomes.fit_all(trace, frame, options.threshold)
  chosen = fits.under(options.method)
  prove every at, is_raised in chosen.is_raised { not (is_raised and frame.is_empty[at]) }
  parts = runs.find(chosen.is_raised)
  raised = joining.join(parts, trace.positions, frame.is_empty, options.joining_distance)
  local_noise = match options.varying_noise {
    some(:counts(given)) => chosen.background.map(mean => counts.noise_on(mean, given.one_count))
    some(:per_sample(figures)) => copy figures
    none => List.filled(frame.places.size, options.noise else (frame.noise * frame.unit.abs()))
  }

  deviations = reading_deviations(trace, options, local_noise)
  separation = Separation {
    background: chosen.background,
    corrected: chosen.corrected,
    labels: label_samples(chosen.is_raised.size, raised),
    regions: raised.map(
      run => measure(trace, frame, fits, deviations, run, options.method, margin)
    ),
    noise: statistics.lower_median(local_noise),
    local_noise,
    dead_samples: runs.marked(frame.is_dead),
    widest_peak: frame.widest_peak,
  }

  prove every at, label in separation.labels {
    if frame.is_empty[at] { label == :background }
  }

  prove every number, region in separation.regions {
    region.start == raised[number].start
      and region.end == raised[number].end
      and identical(region.from, trace.positions[region.start])
      and identical(region.to, trace.positions[region.end - 1])
  }

  prove every later in 1..raised.size {
    not joining.belong_together(
      raised[later - 1],
      raised[later],
      trace.positions,
      frame.is_empty,
      options.joining_distance,
    )
  }

  prove every later in 1..separation.regions.size {
    if are_close(
      separation.regions[later - 1],
      separation.regions[later],
      trace,
      empty,
      options.joining_distance,
    ) {
      joining.belong_together(
        raised[later - 1],
        raised[later],
        trace.positions,
        frame.is_empty,
        options.joining_distance,
      )
    }
  }

  prove marked(separation.dead_samples, trace.positions.size) == frame.is_dead
  if not answers.is_finite(separation) { fail :overflow }
  separation
}

// A reading of counts has its own noise, which is more in a peak than on the background beneath.
fn reading_deviations(trace: Trace, options: Options, local_noise: [F64]) -> List<F64> {
  claim identical(result, deviations_of(trace, options, local_noise))

  some(:counts(given)) = options.varying_noise else return copy local_noise
  trace.values.map(reading => counts.deviation_of(reading, given.one_count))
}

fn measure(
  trace: Trace,
  frame: Frame,
  fits: ByMethod<Outcome>,
  deviations: [F64],
  run: Run,
  chosen: Method,
  margin: Margin,
) -> Region {
  require run.end <= trace.values.size
  require fits.asymmetric_smoothing.corrected.size == trace.values.size
  require fits.rolling_minimum.corrected.size == trace.values.size
  require fits.convex_hull.corrected.size == trace.values.size
  require frame.is_dead.size == trace.values.size, deviations.size == trace.values.size
  claim result.start == run.start and result.end == run.end
  claim identical(result.from, trace.positions[run.start])
  claim identical(result.to, trace.positions[run.end - 1])
  claim identical(result.area, result.areas.under(chosen))
  claim every method: Method {
    identical(result.areas.under(method), area_of(trace, frame, fits.under(method).corrected, run))
  }

  claim identical(result.standard_error, standard_error_of(trace, frame, deviations, run))
  claim if result.areas.is_finite() {
    result.is_uncertain == differ_by_more(result.areas, allowed_difference(margin, result.area))
  }

  measured = Areas {
    asymmetric_smoothing: area_of(trace, frame, fits.asymmetric_smoothing.corrected, run),
    rolling_minimum: area_of(trace, frame, fits.rolling_minimum.corrected, run),
    convex_hull: area_of(trace, frame, fits.convex_hull.corrected, run),
  }

  Region {
    start: run.start,
    end: run.end,
    from: trace.positions[run.start],
    to: trace.positions[run.end - 1],
    area: measured.under(chosen),
    areas: measured,
    standard_error: standard_error_of(trace, frame, deviations, run),
    is_uncertain: measured.is_uncertain(chosen, margin),
  }
}

fn area_of(trace: Trace, frame: Frame, corrected: [F64], run: Run) -> F64 {
  require run.end <= trace.values.size, corrected.size == trace.values.size
  require frame.is_dead.size == trace.values.size
  claim identical(
    result,
    integral(trace.positions, frame.widest_peak, corrected, frame.is_dead, run.start, run.end)
      * frame.unit.sign(),
  )

  var area = 0.0
  for at in run.start..run.end {
    invariant identical(
      area,
      integral(trace.positions, frame.widest_peak, corrected, frame.is_dead, run.start, at),
    )

    area += dead.bridged(trace.positions, corrected, frame.is_dead, at)
      * trace.share_of_axis(at, frame.widest_peak)
  }

  area * frame.unit.sign()
}

// `deviations` has each reading's standard deviation.
fn standard_error_of(trace: Trace, frame: Frame, deviations: [F64], run: Run) -> F64 {
  require run.end <= trace.values.size, deviations.size == trace.values.size
  require frame.is_dead.size == trace.values.size
  claim identical(
    result,
    combined_error(
      trace.positions,
      frame.widest_peak,
      deviations,
      frame.is_dead,
      run.start,
      run.end,
      min(run.end + 1, deviations.size),
    ),
  )

  // A reading just outside the run may stand in for a dead one at its edge.
  var error = 0.0
  for at in max(run.start - 1, 0)..min(run.end + 1, deviations.size) {
    var weight = 0.0
    for sample in max(at - 1, run.start)..min(at + 2, run.end) {
      invariant identical(
        weight,
        weight_of(trace.positions, frame.widest_peak, frame.is_dead, at, run.start, sample),
      )

      weight += dead.part_in(trace.positions, frame.is_dead, at, sample)
        * trace.share_of_axis(sample, frame.widest_peak)
    }

    error = error.hypot(weight * deviations[at])
  }

  error
}

fn label_samples(size: Size, raised: [Run]) -> List<Label> {
  proved require raised.all(run => run.end <= size)
  proved require every later in 0..raised.size {
    every earlier in 0..later { raised[earlier].end < raised[later].start }
  }

  claim result.size == size
  claim every at, label in result {
    (if label is :region(number) { number < raised.size }) and every number, run in raised {
      (run.start <= at < run.end) == (label is :region(named) and named == number)
    }
  }

  var labels = List.filled(size, Label.background)
  for number, run in raised {
    for at in run.start..run.end { labels[at] = :region(number) }
  }

  labels
}
