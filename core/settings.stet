// What a caller may set, every reason to refuse it, and the defaults for what's left out.

import ./areas { Margin }
import ./methods { Method }
import ./problem { Problem }
import ./samples { Trace }
import ./varying { VaryingNoise }

pub data Options {
  // The method that gives the background and draws the regions. All three give areas.
  method: Method = :asymmetric_smoothing,

  // The width, from foot to foot, of the broadest feature to keep out of the background. By default
  // it's a fifth of the trace without its breaks, or 16 samples if that's more.
  widest_peak: F64? = none,

  // The standard deviation of the noise. By default it's estimated.
  noise: F64? = none,

  // How many standard deviations above the floor count as raised.
  threshold: F64 = 5.0,

  // How the noise varies along the trace, if it does. This takes the place of `noise`.
  varying_noise: VaryingNoise? = none,

  // Neighboring regions are reported as one if their nearest samples are no further apart than
  // this, in the units of the positions, and no sample between them is in an empty stretch.
  joining_distance: F64 = 0.0,
}

// A range of positions. It includes both ends, which may come in either order and may be infinite.
pub data Stretch { from: F64, to: F64 }

pub fn Stretch.covers(self, position: F64) -> Bool {
  @from <= position <= @to or @to <= position <= @from
}

// What a frame is made by, once the caller's settings have been accepted.
pub data Settings {
  // Whether each sample is in a stretch that was declared empty.
  is_empty: List<Bool>,
  widest_peak: F64,

  // At most one of these was given.
  noise: F64?,
  varying_noise: read VaryingNoise?,
}

pub spec fn Settings.are_for(self, trace: Trace) -> Bool {
  @is_empty.size == trace.values.size
    and (if @varying_noise is some(:per_sample(figures)) { figures.size == trace.values.size })
}

// Of several faults, the first one here is the reason that's given. After this a trace is refused
// only with `:overflow`, if its range or its answer doesn't fit in a float.
pub fn Settings.new(trace: Trace, margin: Margin, empty: [Stretch], options: Options) -> Settings
    fails Problem {
  claim if succeeds {
    result.are_for(trace) and every at, position in trace.positions {
      result.is_empty[at] == empty.any(stretch => stretch.covers(position))
    }
  }

  claim if succeeds {
    identical(result.widest_peak, choose_width(trace, options.widest_peak))
      and identical(result.noise, options.noise)
      and identical(result.varying_noise, options.varying_noise)
  }

  if not margin.is_valid() { fail :invalid_margin }
  if not is_at_least(options.threshold, 1.0) { fail :invalid_threshold }
  if not is_at_least(options.joining_distance, 0.0) { fail :invalid_joining_distance }
  if empty.find_where(stretch => stretch.from.is_nan() or stretch.to.is_nan()) is some(at) {
    fail :stretch_not_a_number(at)
  }

  if options.noise is some(given) and not is_at_least(given, 0.0) { fail :invalid_noise }
  if options.noise is not none and options.varying_noise is not none { fail :noise_given_twice }

  is_empty = mark_empty(trace, empty)
  if options.varying_noise is some(:counts(given)) {
    if not is_above_zero(given.one_count) { fail :invalid_count }
    for at, value in trace.values {
      if value < 0.0 and not is_empty[at] { fail :negative_count(at) }
    }
  }

  if options.varying_noise is some(:per_sample(figures)) {
    if figures.size != is_empty.size { fail :noise_sizes_differ(figures.size, is_empty.size) }
    if figures.find_where(figure => not is_above_zero(figure)) is some(at) {
      fail :invalid_noise_at(at)
    }
  }

  if not trace.span().is_finite() { fail :overflow }
  if options.widest_peak is some(width) {
    least = least_width(trace)
    if not width >= least { fail :widest_peak_below(least) }
  }

  widest_peak = choose_width(trace, options.widest_peak)
  Settings { is_empty, widest_peak, noise: options.noise, varying_noise: options.varying_noise }
}

// Both of these ask for a finite number too.
fn is_at_least(number: F64, least: F64) -> Bool { number.is_finite() and number >= least }
fn is_above_zero(number: F64) -> Bool { number.is_finite() and number > 0.0 }

// Whether each sample is in one of the stretches. There may be nearly as many of them as samples.
fn mark_empty(trace: Trace, empty: [Stretch]) -> List<Bool> {
  require empty.all(stretch => not stretch.from.is_nan() and not stretch.to.is_nan())
  claim result.size == trace.positions.size and every at, position in trace.positions {
    result[at] == empty.any(stretch => stretch.covers(position))
  }

  var is_empty = List.filled(trace.positions.size, false)
  for stretch in empty {
    (start, end) = if stretch.from <= stretch.to {
      trace.samples_between(stretch.from, stretch.to)
    } else {
      trace.samples_between(stretch.to, stretch.from)
    }

    for at in start..end { is_empty[at] = true }
  }

  is_empty
}

// Even a peak of one sample is two spacings wide, so a smaller width would silently hide every
// peak. The other bound keeps the width far above the rounding errors of the positions.
fn least_width(trace: Trace) -> F64 {
  min(max(2.0 * trace.typical_spacing(), trace.span() * 1e-12), trace.span())
}

// No peak is wider than the trace, whatever was asked for.
fn choose_width(trace: Trace, asked: F64?) -> F64 {
  width = asked else return default_width(trace)
  min(width, trace.span())
}

// The narrowest width that's at least 16 typical spacings, and at least a fifth of the axis that
// it doesn't make into breaks.
fn default_width(trace: Trace) -> F64 {
  least = 16.0 * trace.typical_spacing()
  var measured = 0.0
  for gap in trace.gaps().sorted_by(gap => gap) {
    width = max(least, measured / 5.0)
    if gap > width { return width }
    measured += gap
  }

  // There's no break. The span is the sum of the gaps, without its rounding errors.
  min(max(least, trace.span() / 5.0), trace.span())
}
