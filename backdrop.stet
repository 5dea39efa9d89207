// Separates a slowly varying background from the peaks that ride on it.
//
// Make a Trace, and pass it to `separate`. That fits a floor by each of three methods, and returns
// the background, the corrected trace, and each raised region's area under all three.
//
// The work is done in core/, in this order. settings.stet refuses bad input, frame.stet scales the
// trace, outcomes.stet runs the three methods, joining.stet joins close regions, and regions.stet
// measures them. fitting.stet says how a floor is fitted, and terms.stet defines the claims' terms.

pub module
must only panic explicitly

import ./core/answers
import ./core/areas
import ./core/counts
import ./core/frame { Frame }
import ./core/joining
import ./core/methods
import ./core/outcomes
import ./core/problem
import ./core/regions
import ./core/runs
import ./core/samples
import ./core/settings { Settings }
import ./core/statistics
import ./core/terms {
  allowed_difference, are_close, combined_error, deviations_of, differ_by_more,
  has_only_finite_numbers, integral, is_declared, is_true_of, labels_match_regions, marked,
  root_of_product, settings_make_sense, sign_of, span_of,
}
import ./core/varying

pub type Areas = areas.Areas
pub type Counts = varying.Counts
pub type Direction = frame.Direction
pub type Label = answers.Label
pub type Margin = areas.Margin
pub type Method = methods.Method
pub type Options = settings.Options
pub type Problem = problem.Problem
pub type Region = answers.Region
pub type Separation = answers.Separation
pub type Stretch = settings.Stretch
pub type Trace = samples.Trace
pub type VaryingNoise = varying.VaryingNoise

// `empty` lists the stretches that are known to have no peaks.
pub fn separate(
  trace: Trace,
  direction: Direction,
  margin: Margin,
  empty: [Stretch] = [],
  options: Options = Options {},
) -> Separation fails Problem {
  claim terminates
  claim if succeeds { labels_match_regions(result.labels, result.regions) }

  // A sample in an empty stretch is background.
  claim if succeeds {
    result.labels.size == trace.positions.size and every at, position in trace.positions {
      if is_declared(position, empty) { result.labels[at] == :background }
    }
  }

  // A region is flagged exactly when some two methods differ by more than the margin.
  claim if succeeds {
    every region in result.regions {
      region.is_uncertain == differ_by_more(region.areas, allowed_difference(margin, region.area))
        and identical(region.area, region.areas.under(options.method))
    }
  }

  claim if succeeds {
    result.background.size == trace.values.size
      and result.corrected.size == trace.values.size
      and every at, value in trace.values {
        identical(result.corrected[at], value - result.background[at])
      }
  }

  // A region's ends are the positions of its first and last samples.
  claim if succeeds {
    every region in result.regions {
      region.start < region.end <= trace.positions.size
        and identical(region.from, trace.positions[region.start])
        and identical(region.to, trace.positions[region.end - 1])
    }
  }

  // The regions are in order. Two neighbors are further apart than the joining distance, unless a
  // sample between them is in an empty stretch.
  claim if succeeds {
    every later in 1..result.regions.size {
      result.regions[later - 1].end < result.regions[later].start
        and not are_close(
          result.regions[later - 1],
          result.regions[later],
          trace,
          empty,
          options.joining_distance,
        )
    }
  }

  // A region's area is that of the corrected trace with the dead samples replaced, and counts as
  // positive in the direction of the peaks.
  claim if succeeds {
    every region in result.regions {
      identical(
        region.area,
        integral(
          trace.positions,
          result.widest_peak,
          result.corrected,
          marked(result.dead_samples, trace.positions.size),
          region.start,
          region.end,
        ) * sign_of(direction),
      )
    }
  }

  // That depends on the widest peak, which is the one that was asked for, up to the whole trace.
  claim if succeeds and options.widest_peak is some(asked) {
    result.widest_peak == min(asked, span_of(trace))
  }

  // A region's standard error combines the noise of each reading that has a weight in its area.
  claim if succeeds {
    result.local_noise.size == trace.values.size and every region in result.regions {
      identical(
        region.standard_error,
        combined_error(
          trace.positions,
          result.widest_peak,
          deviations_of(trace, options, result.local_noise),
          marked(result.dead_samples, trace.positions.size),
          region.start,
          region.end,
          min(region.end + 1, trace.positions.size),
        ),
      )
    }
  }

  // The noise at each sample is what was given for it, or else it's the same throughout.
  claim if succeeds {
    every at, noise in result.local_noise {
      match options.varying_noise {
        some(:counts(given)) => identical(
          noise,
          max(root_of_product(given.one_count, result.background[at]), given.one_count),
        )
        some(:per_sample(figures)) => identical(noise, figures[at])
        none => identical(noise, options.noise else result.local_noise[0])
      }
    }
  }

  // The background of counts is never negative outside the empty stretches.
  claim if succeeds and options.varying_noise is some(:counts(_)) {
    every at, position in trace.positions {
      result.background[at] >= 0.0 or is_declared(position, empty)
    }
  }

  // The dead samples are listed in order, and none is in an empty stretch.
  claim if succeeds {
    every number, at in result.dead_samples {
      at < trace.positions.size
        and (if number > 0 { result.dead_samples[number - 1] < at })
        and not is_declared(trace.positions[at], empty)
    }
  }

  // No number in an answer is a NaN or an infinity.
  claim if succeeds { has_only_finite_numbers(result) }

  // Bad settings are refused. Nothing else is, short of an overflow, and the reason is a true one.
  claim if succeeds { settings_make_sense(trace, margin, empty, options) }
  claim if fails problem { is_true_of(problem, trace, margin, empty, options) }

  frame = Frame.new(trace, direction, Settings.new(trace, margin, empty, options))
  prove every at, position in trace.positions { frame.is_empty[at] == is_declared(position, empty) }
  fits = outcomes.fit_all(trace, frame, options.threshold)
  chosen = fits.under(options.method)
  prove every at, is_raised in chosen.is_raised { not (is_raised and frame.is_empty[at]) }
  parts = runs.find(chosen.is_raised)
  raised = joining.join(parts, trace.positions, frame.is_empty, options.joining_distance)
  prove every run in raised {
    every at in run.start..run.end { not frame.is_empty[at] }
  }

  local_noise = match options.varying_noise {
    some(:counts(given)) => chosen.background.map(mean => counts.noise_on(mean, given.one_count))
    some(:per_sample(figures)) => copy figures
    none => List.filled(frame.places.size, options.noise else (frame.noise * frame.unit.abs()))
  }

  deviations = regions.reading_deviations(trace, options, local_noise)
  separation = Separation {
    background: chosen.background,
    corrected: chosen.corrected,
    labels: regions.label_samples(chosen.is_raised.size, raised),
    regions: raised.map(
      run => regions.measure(trace, frame, fits, deviations, run, options.method, margin)
    ),
    noise: statistics.lower_median(local_noise),
    local_noise,
    dead_samples: runs.marked(frame.is_dead),
    widest_peak: frame.widest_peak,
  }

  prove every at, label in separation.labels {
    if frame.is_empty[at] { label == :background }
  }

  prove every number, region in separation.regions {
    region.start == raised[number].start
      and region.end == raised[number].end
      and identical(region.from, trace.positions[region.start])
      and identical(region.to, trace.positions[region.end - 1])
  }

  prove every later in 1..raised.size {
    not joining.belong_together(
      raised[later - 1],
      raised[later],
      trace.positions,
      frame.is_empty,
      options.joining_distance,
    )
  }

  prove every later in 1..separation.regions.size {
    if are_close(
      separation.regions[later - 1],
      separation.regions[later],
      trace,
      empty,
      options.joining_distance,
    ) {
      joining.belong_together(
        raised[later - 1],
        raised[later],
        trace.positions,
        frame.is_empty,
        options.joining_distance,
      )
    }
  }

  prove marked(separation.dead_samples, trace.positions.size) == frame.is_dead
  if not answers.is_finite(separation) { fail :overflow }
  separation
}
