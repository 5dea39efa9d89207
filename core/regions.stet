// Measures a region's areas and its standard error, and labels its samples.

import ./answers { Label, Region }
import ./areas { Areas, Margin }
import ./counts
import ./dead
import ./frame { Frame }
import ./methods { ByMethod, Method }
import ./outcomes { Outcome }
import ./runs { Run }
import ./samples { Trace }
import ./settings { Options }
import ./terms {
  allowed_difference, combined_error, deviations_of, differ_by_more, integral, weight_of,
}

// A reading of counts has its own noise, which is more in a peak than on the background beneath.
pub fn reading_deviations(trace: Trace, options: Options, local_noise: [F64]) -> List<F64> {
  claim identical(result, deviations_of(trace, options, local_noise))

  some(:counts(given)) = options.varying_noise else return copy local_noise
  trace.values.map(reading => counts.deviation_of(reading, given.one_count))
}

pub fn measure(
  trace: Trace,
  frame: Frame,
  fits: ByMethod<Outcome>,
  deviations: [F64],
  run: Run,
  chosen: Method,
  margin: Margin,
) -> Region {
  require run.end <= trace.values.size
  require fits.asymmetric_smoothing.corrected.size == trace.values.size
  require fits.rolling_minimum.corrected.size == trace.values.size
  require fits.convex_hull.corrected.size == trace.values.size
  require frame.is_dead.size == trace.values.size, deviations.size == trace.values.size
  claim result.start == run.start and result.end == run.end
  claim identical(result.from, trace.positions[run.start])
  claim identical(result.to, trace.positions[run.end - 1])
  claim identical(result.area, result.areas.under(chosen))
  claim every method: Method {
    identical(result.areas.under(method), area_of(trace, frame, fits.under(method).corrected, run))
  }

  claim identical(result.standard_error, standard_error_of(trace, frame, deviations, run))
  claim if result.areas.is_finite() {
    result.is_uncertain == differ_by_more(result.areas, allowed_difference(margin, result.area))
  }

  measured = Areas {
    asymmetric_smoothing: area_of(trace, frame, fits.asymmetric_smoothing.corrected, run),
    rolling_minimum: area_of(trace, frame, fits.rolling_minimum.corrected, run),
    convex_hull: area_of(trace, frame, fits.convex_hull.corrected, run),
  }

  Region {
    start: run.start,
    end: run.end,
    from: trace.positions[run.start],
    to: trace.positions[run.end - 1],
    area: measured.under(chosen),
    areas: measured,
    standard_error: standard_error_of(trace, frame, deviations, run),
    is_uncertain: measured.is_uncertain(chosen, margin),
  }
}

fn area_of(trace: Trace, frame: Frame, corrected: [F64], run: Run) -> F64 {
  require run.end <= trace.values.size, corrected.size == trace.values.size
  require frame.is_dead.size == trace.values.size
  claim identical(
    result,
    integral(trace.positions, frame.widest_peak, corrected, frame.is_dead, run.start, run.end)
      * frame.unit.sign(),
  )

  var area = 0.0
  for at in run.start..run.end {
    invariant identical(
      area,
      integral(trace.positions, frame.widest_peak, corrected, frame.is_dead, run.start, at),
    )

    area += dead.bridged(trace.positions, corrected, frame.is_dead, at)
      * trace.share_of_axis(at, frame.widest_peak)
  }

  area * frame.unit.sign()
}

// `deviations` has each reading's standard deviation.
fn standard_error_of(trace: Trace, frame: Frame, deviations: [F64], run: Run) -> F64 {
  require run.end <= trace.values.size, deviations.size == trace.values.size
  require frame.is_dead.size == trace.values.size
  claim identical(
    result,
    combined_error(
      trace.positions,
      frame.widest_peak,
      deviations,
      frame.is_dead,
      run.start,
      run.end,
      min(run.end + 1, deviations.size),
    ),
  )

  // A reading just outside the run may stand in for a dead one at its edge.
  var error = 0.0
  for at in max(run.start - 1, 0)..min(run.end + 1, deviations.size) {
    var weight = 0.0
    for sample in max(at - 1, run.start)..min(at + 2, run.end) {
      invariant identical(
        weight,
        weight_of(trace.positions, frame.widest_peak, frame.is_dead, at, run.start, sample),
      )

      weight += dead.part_in(trace.positions, frame.is_dead, at, sample)
        * trace.share_of_axis(sample, frame.widest_peak)
    }

    error = error.hypot(weight * deviations[at])
  }

  error
}

pub fn label_samples(size: Size, raised: [Run]) -> List<Label> {
  proved require raised.all(run => run.end <= size)
  proved require every later in 0..raised.size {
    every earlier in 0..later { raised[earlier].end < raised[later].start }
  }

  claim result.size == size
  claim every at, label in result {
    (if label is :region(number) { number < raised.size }) and every number, run in raised {
      (run.start <= at < run.end) == (label is :region(named) and named == number)
    }
  }

  var labels = List.filled(size, Label.background)
  for number, run in raised {
    for at in run.start..run.end { labels[at] = :region(number) }
  }

  labels
}
