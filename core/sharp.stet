// Measures the clear, sharp peaks by the samples close to each, so that nothing far off can hide
// one. A polynomial is fitted to the floor on both sides, as far out as it fits to within the
// noise.

import ./counts
import ./frame { Frame }
import ./polynomial { Fitter }
import ./runs { Run }
import ./spots { Spot }

// A clear peak is this many times as high as the noise, and as its floor may be wrong.
const clear_height = 8.0

// A spot's rough height may be only this share of the true one.
const rough_share = 0.85

// The first of these that fits is used. The shorter ones are for a peak that's close to a tall
// feature, and the last two will do with a rough floor.
const trials = [
  Trial { before: 5.0, after: 5.0 },
  Trial { before: 2.5, after: 2.5 },
  Trial { before: 1.2, after: 1.2 },
  Trial { before: 0.2, after: 1.5 },
  Trial { before: 1.5, after: 0.2 },
  Trial { before: 0.6, after: 0.6 },
  Trial { before: 0.6, after: 0.6, slack: 0.04 },
  Trial { before: 0.3, after: 0.3, slack: 0.04 },
]

// Each trial has this many more samples on each side.
const spare_samples = 3

// On a clean trace, a peak's feet are where it sinks to this share of its height.
const lowest_foot = 1e-4

// A degree costs `degree_price` variances, and the next `spare_degrees` mustn't be worth theirs.
const highest_degree = 5
const spare_degrees = 2
const degree_price = 7.0
const points_per_degree = 3
const fewest_points = 10
const fewest_on_flank = 2

// From this many points on, a parabola is free. A bend that's too slight to be worth its price
// could still add to the area.
const points_for_bend = 40

// A floor fits if its mean squared miss is at most this many variances.
const largest_variance = 2.0

// A sample that's over this many standard deviations from a sharp peak's own floor is on a peak or
// in a dip, and isn't just noise.
pub const beyond_noise = 5.0

// The other peaks are taken out in rounds, until a floor fits and at most `settled_share` of its
// samples have changed. Until it fits, each round has to cut its variance to `least_gain` of
// itself.
const most_rounds = 6
const least_gain = 0.5
const settled_share = 1.0 / 16.0

// How much floor to fit on each side, in widths of the peak, and the share of the peak's height
// that counts as noise if there's less than that.
data Trial { before: F64, after: F64, slack: F64 = 0.003 }

// The peak has the samples of `run`, and `core` is the part of its spot that's clear. `floor` has a
// height for each sample of `span`, and `doubt` is its standard deviation under the peak.
pub data Peak { spot: Spot, core: Run, run: Run, span: Run, floor: List<F64>, doubt: F64 }
  where floor.size == span.end - span.start
    and span.start < run.start
    and run.start <= core.start
    and core.end <= run.end
    and run.end < span.end
    and spot.top.end <= span.end

pub fn Peak.floor_at(self, at: Size) -> F64 {
  require @span.start <= at < @span.end

  @floor[at - @span.start]
}

// The samples of one trial, which are those of `span`. Runs within it count from the first of them.
data Excerpt {
  spot: Spot,
  span: Run,
  places: [F64],
  heights: [F64],
  is_bare: [Bool],
  noises: List<F64>,
}
  where span.start <= spot.top.start
    and spot.top.end <= span.end
    and places.size == span.end - span.start
    and heights.size == places.size
    and is_bare.size == places.size
    and noises.size == places.size

// A polynomial through the samples that are floor, and how far each sample is above it. `variance`
// is its mean squared miss, over the noise's.
data LocalFloor {
  is_floor: List<Bool>,
  misses: List<F64>,
  doubt: F64 = 0.0,
  variance: F64 = 0.0,
  is_close: Bool = false,
} where misses.size == is_floor.size

// `is_bare` marks the samples that have to count as floor.
pub fn find(frame: Frame, is_bare: [Bool], threshold: F64) -> List<Peak> {
  require is_bare.size == frame.places.size
  claim result.all(peak => peak.span.end <= frame.places.size)

  (size, least) = (frame.places.size, max(clear_height, threshold))
  spotted = spots.find(frame, rough_share * least)

  // For each sample, the length of the shortest top whose peak may reach it.
  var reached_by = List.filled(size, Int.max_value())
  for spot in spotted {
    feet = feet_of(frame, spot)
    for at in feet.start..feet.end { reached_by[at] = min(reached_by[at], spot.top.size()) }
  }

  measured = spotted.filter_map(spot => measure(frame, is_bare, spot, reached_by, least))
  if measured.is_empty() { return [] }

  var is_peak = List.filled(size, false)
  for peak in measured { is_peak[peak.run.start..peak.run.end].fill(true) }
  if not spots.has_smoothed_noise(frame, is_peak) { return measured }
  measured.filter(peak => peak.spot.stands_out(frame, is_peak))
}

fn feet_of(frame: Frame, spot: Spot) -> Run {
  require spot.top.end <= frame.places.size
  claim result.start <= spot.top.start and spot.top.end <= result.end <= frame.places.size

  spot.feet(max(frame.noise_at(spot.top.start), lowest_foot * spot.height), frame.places.size)
}

fn measure(frame: Frame, is_bare: [Bool], spot: Spot, reached_by: [Int], least: F64) -> Peak? {
  require is_bare.size == frame.places.size
  require spot.top.end <= frame.places.size, reached_by.size == frame.places.size
  claim if result is some(peak) { peak.span.end <= frame.places.size }

  // Peaks that overlap have to be bridged together.
  (size, feet) = (frame.places.size, feet_of(frame, spot))
  group = feet.grown(
    feet.widened(min(2 * feet.size(), size), size),
    (_, next) => not spot.is_dwarfed_by(reached_by[next]),
  )

  // The floor beyond a gap that's much wider than the peak says nothing about it.
  bridged_gap = min(2.0 * (frame.places[feet.end - 1] - frame.places[max(feet.start - 1, 0)]), 1.0)
  for trial in trials {
    (before, after) = (trial.before * F64(feet.size()), trial.after * F64(feet.size()))
    span = spot.top.grown(
      Run {
        start: max(group.start - spare_samples - before.to_int_clamped(0, size), 0),
        end: min(group.end + spare_samples + after.to_int_clamped(0, size), size),
      },
      (edge, next) => (frame.places[next] - frame.places[edge]).abs() <= bridged_gap,
    )

    excerpt = Excerpt.new(frame, is_bare, span, spot, trial.slack)
    is_spotted = reached_by[span.start..span.end].map(other => not spot.is_dwarfed_by(other))
    fit = excerpt.fit_floor(is_spotted) else continue
    peak = excerpt.peak_above(fit, least) else continue

    // A polynomial that has cut under a hump would make all of that a part of the peak.
    tails = reached_by[peak.run.start..peak.run.end].count(other => spot.is_dwarfed_by(other))
    if tails / 2 <= feet.size() + 1 and is_beyond_chance(frame, peak, least) { return peak }
  }

  none
}

fn is_beyond_chance(frame: Frame, peak: Peak, least: F64) -> Bool {
  require peak.span.end <= frame.places.size

  core = peak.core.samples()
  excess = core.map(at => frame.heights[at] - peak.floor_at(at))
  counts.is_beyond_chance(frame.select(core), excess, runs.indexes(core.size), least)
}

fn Excerpt.new(frame: Frame, is_bare: [Bool], span: Run, spot: Spot, slack: F64) -> Excerpt {
  require is_bare.size == frame.places.size
  require span.start <= spot.top.start, spot.top.end <= span.end <= frame.places.size
  claim result.span == span

  Excerpt {
    spot,
    span,
    places: frame.places[span.start..span.end],
    heights: frame.heights[span.start..span.end],
    is_bare: is_bare[span.start..span.end],
    noises: List.filled_by(
      span.size(),
      at => max(frame.least_noise_at(span.start + at), slack * spot.height),
    ),
  }
}

fn Excerpt.top(self) -> Run {
  Run { start: @spot.top.start - @span.start, end: @spot.top.end - @span.start }
}

// Returns none if no polynomial fits what's left without the peaks.
fn Excerpt.fit_floor(self, is_spotted: [Bool]) -> LocalFloor? {
  require is_spotted.size == @places.size
  claim if result is some(fit) { fit.misses.size == @places.size }

  unspotted = List.filled_by(@places.size, at => @is_bare[at] or not is_spotted[at])
  var fit = try @fit_to(unspotted)
  for _ in 1..most_rounds {
    var is_floor = copy unspotted
    for run in @runs_above(fit.misses) {
      if @clear_part(fit.misses, run, beyond_noise) is none { continue }
      flanked = run.widened(1 + run.size() / 8, @places.size)
      for at in flanked.start..flanked.end { is_floor[at] = @is_bare[at] }
    }

    changed =
      List.filled_by(@places.size, at => is_floor[at] != fit.is_floor[at]).count(is_so => is_so)
    settled = if fit.is_close { settled_share * F64(is_floor.count(is_so => is_so)) } else { 0.0 }
    if F64(changed) <= settled { break }
    before = fit.variance
    fit = @fit_to(is_floor) else break
    if not (fit.is_close or fit.variance < least_gain * before) { break }
  }

  if fit.is_close { fit } else { none }
}

// The polynomial whose degrees are worth their price.
fn Excerpt.fit_to(self, take is_floor: List<Bool>) -> LocalFloor? {
  require is_floor.size == @places.size
  claim if result is some(fit) { fit.misses.size == @places.size }

  count = is_floor.count(is_so => is_so)
  if count < fewest_points { return none }
  most = min(highest_degree + spare_degrees, count / points_per_degree)
  weights =
    List.filled_by(@places.size, at => if is_floor[at] { @noises[at].powi(-2) } else { 0.0 })
  free = if count >= points_for_bend { 2 } else { 0 }
  var fitter = Fitter.new(@places, @heights, weights)
  var best = LocalFloor { is_floor, misses: copy @heights }
  var best_degree = 0, best_cost = F64.infinity()
  for degree in 0..=most {
    fitter.add_term()
    squares = fitter.squares()
    cost = squares + degree_price * F64(max(degree, free))
    if cost < best_cost {
      best.misses.copy_from(fitter.misses)
      best.variance = squares / F64(count)
      best.is_close = degree + spare_degrees <= most and best.variance <= largest_variance
      best_degree = degree
      best_cost = cost
    }

    if degree > best_degree + spare_degrees { break }

    // The spare degrees count, since the floor could hide that much of them.
    under_top = fitter.last_term[@top().start..@top().end].sum() / F64(@top().size())
    best.doubt = best.doubt.hypot(under_top / fitter.last_norm.sqrt())
  }

  best
}

// The runs that are over one standard deviation above a floor.
fn Excerpt.runs_above(self, misses: [F64]) -> List<Run> {
  require misses.size == @places.size
  claim result.all(run => run.end <= misses.size)

  runs.find(List.filled_by(misses.size, at => misses[at] > @noises[at] and not @is_bare[at]))
}

// From the first to the last of the run's samples that are `least` standard deviations high.
fn Excerpt.clear_part(self, misses: [F64], run: Run, least: F64) -> Run? {
  require misses.size == @places.size, run.end <= misses.size
  claim if result is some(part) { run.start <= part.start and part.end <= run.end }

  clear = run.samples_where(at => misses[at] > least * @noises[at])
  Run { start: try clear.first(), end: (try clear.last()) + 1 }
}

// Returns the peak at the spot, if it's clear, is no wider than a peak may be, and has floor on
// both sides.
fn Excerpt.peak_above(self, fit: LocalFloor, least: F64) -> Peak? {
  require fit.misses.size == @places.size
  claim if result is some(peak) { peak.span == @span }

  (misses, top) = (fit.misses, @top())
  for at, miss in misses {
    if miss < -beyond_noise * @noises[at] { return none }
  }

  tip = top.start
    + (misses[top.start..top.end].find_max_by(miss => miss) else panic("a run has samples"))
  if not misses[tip] > max(least * @noises[tip], clear_height * fit.doubt) { return none }
  run = try @runs_above(misses).first_where(run => run.start <= tip < run.end)
  is_flanked = fit.is_floor[..run.start].count(is_so => is_so) >= fewest_on_flank
    and fit.is_floor[run.end..].count(is_so => is_so) >= fewest_on_flank
  if not is_flanked or @places[run.end - 1] - @places[run.start] > 1.0 { return none }

  middle = Run { start: max(run.start, top.start), end: min(run.end, top.end) }
  Peak {
    spot: @spot,
    core: (try @clear_part(misses, middle, least)).moved(@span.start),
    run: run.moved(@span.start),
    span: @span,
    floor: List.filled_by(misses.size, at => @heights[at] - misses[at]),
    doubt: fit.doubt,
  }
}
