// Takes a tall, smooth dome out of the background, so that a floor can be fitted to what's left.
// A smoothing spline straightens at its ends, so it cuts under a dome there by a share of the
// dome's height. A polynomial keeps its bend to the end, and is too stiff to follow a peak.

import ./cells { cells_per_peak }
import ./envelope
import ./frame { Frame }
import ./grades { Error, Graded }
import ./misfit
import ./polynomial { Fitter }
import ./runs { Run }
import ./statistics { median }

// With more degrees for each width of the widest peak, a polynomial could pass for such a peak.
const degrees_per_width = 4.1
const highest_degree = 24
const points_per_degree = 4

// The search for a better degree ends after this many in a row that are no better.
const patience = 6

// A gentler background is left to the spline. A dome has to stray from a line by this many times a
// sample's noise, or else bow at an end by this many times a cell's.
const least_stray = 10.0
const least_end_bow = 4.0

// A polynomial gains fast if the later half of its degrees cut the squared misses by this factor.
const fast_gain = 30.0

// Of this many cells in a row, the lowest is usually floor, even among crowded peaks.
const cells_per_low = 5

// What it takes to count as a dome. Its squared misses have to be `gain` times smaller than a
// straight line's, and each degree has to lower their logarithm by `price`. A degree also has to
// make up for multiplying the polynomial's variance by more than `freedom`, as it can across a gap.
pub data Bar { gain: F64, price: F64, freedom: F64 }

// What a polynomial leaves of a window. The part of the dome that it misses is a ripple, whose
// crests would pass for peaks. `ripple` is its standard deviation, apart from the `scatter` that
// the noise could explain. That averages away under a broad peak, and so only adds to the noise.
data Remainder { heights: List<F64>, ripple: Graded, scatter: F64 }

// The polynomial of the best degree. `misses` has how far each sample is above it, and `means` has
// the same for a cell's worth at a time. `squares` sums those up, as `line_squares` does for a
// straight line. `freedom` is the factor by which the gaps in its floor multiply its variance.
data Candidate {
  misses: List<F64>,
  means: List<Miss>,
  squares: F64,
  line_squares: F64,
  freedom: F64,

  // Whether it was still gaining fast when the degrees ran out. One that was only following a peak
  // gains more slowly.
  is_cut_short: Bool,
}

// The mean of how far some samples are above a polynomial, over their loudness.
data Miss { height: F64, weight: F64, loudness: F64 }

// Returns the frame with the dome of each wide window leveled, or none if it has no dome.
pub fn remove(frame: Frame, weights: [F64], bar: Bar) -> Frame? {
  require weights.size == frame.places.size
  claim if result is some(flat) {
    flat.places.size == frame.places.size and flat.is_empty == frame.is_empty
  }

  var flat: Frame? = none
  for window in frame.wide_windows() {
    left = without_dome(frame, window, weights[window.start..window.end], bar) else continue
    var leveled = flat.take() else copy frame
    for at, height in left.heights { leveled.heights[window.start + at] = height }
    leveled.ripple = leveled.ripple.max(left.ripple)
    leveled.noise = max(leveled.noise, frame.noise.hypot(left.scatter))
    flat = leveled
  }

  flat
}

// The highest degree that a dome may have over this many widths, if it's fitted to this many
// points.
pub fn most_degrees(length: F64, points: Size) -> Size {
  min((degrees_per_width * length).to_int_clamped(0, highest_degree), points / points_per_degree)
}

// The window's heights less the best polynomial, moved to the middle of the frame's range.
fn without_dome(frame: Frame, window: Run, weights: [F64], bar: Bar) -> Remainder? {
  require window.end <= frame.places.size, weights.size == window.end - window.start
  claim if result is some(left) { left.heights.size == weights.size }

  best = try best_polynomial(frame, window, weights, bar)

  // What's left of a steep tail may be low, and still bend too sharply for the spline.
  if not (is_dome(frame, window, weights, best, bar) or frame.is_on_tail(window.start)) {
    return none
  }

  lows = lows_of(best.means)
  Remainder {
    ripple: ripple_of(frame, best, lows),
    scatter: min(spread_of(lows.map(low => low.height)), cell_noise(frame)),
    heights: best.misses.map(miss => miss + 0.5),
  }
}

// Returns none if the window is too short for a bend, or has too little floor.
fn best_polynomial(frame: Frame, window: Run, weights: [F64], bar: Bar) -> Candidate? {
  require window.end <= frame.places.size, weights.size == window.end - window.start
  claim if result is some(best) { best.misses.size == weights.size }

  (places, heights) =
    (frame.places[window.start..window.end], frame.heights[window.start..window.end])
  most = most_degrees(places[places.size - 1] - places[0], weights.count(weight => weight >= 1.0))
  if most < 2 { return none }
  var fitter = Fitter.new(
    List.filled_by(places.size, at => frame.dome_place(window.start + at)),
    heights,
    weights,
  )
  for at in 0..places.size {
    fitter.set_loudness(at, frame.loudness_at(window.start + at))
  }

  var best = copy fitter.misses, best_degree = 0, best_score = F64.infinity(), best_squares = 0.0
  var best_freedom = 1.0, line_squares = 0.0, halfway_squares = 0.0
  fitter.add_term()
  for degree in 1..=most {
    fitter.add_term()
    squares = average(frame, window, fitter.misses, weights)
      .sum(miss => miss.weight * (miss.height.powi(2) + (frame.rounding / miss.loudness).powi(2)))
    if degree == 1 { line_squares = squares }
    if degree == most / 2 { halfway_squares = squares }

    freedom = fitter.variance / F64(degree + 1)
    score = (squares * max(freedom / bar.freedom, 1.0)).ln() + bar.price * F64(degree)
    if score < best_score {
      best.copy_from(fitter.misses)
      best_degree = degree
      best_freedom = min(freedom, bar.freedom)
      best_score = score
      best_squares = squares
    }

    if degree - best_degree >= patience { break }
  }

  means = average(frame, window, best, weights)
  for at in 0..best.size { best[at] *= frame.loudness_at(window.start + at) }
  Candidate {
    misses: best,
    means,
    squares: best_squares,
    line_squares,
    freedom: best_freedom,
    is_cut_short: best_degree + 1 >= most and halfway_squares > fast_gain * best_squares,
  }
}

// Whether the polynomial fits far better than a line, and bends too much to be left to the spline.
fn is_dome(frame: Frame, window: Run, weights: [F64], best: Candidate, bar: Bar) -> Bool {
  require window.end <= frame.places.size, best.misses.size == window.end - window.start

  // A dome may show only where the trace is quiet, and the loud parts mustn't water it down.
  line_squares = best.line_squares / quiet_share(best.means)
  is_tall = line_squares > (least_stray * frame.noise).powi(2) * weights.sum()
  curve = List.filled_by(best.misses.size, at => frame.heights[window.start + at] - best.misses[at])
  line_squares > bar.gain * best.squares
    and (is_tall or end_bow(frame, window, curve) > least_end_bow * cell_noise(frame))
}

// The ripple is measured away from the peaks, and grows beside them as the polynomial is freer.
fn ripple_of(frame: Frame, best: Candidate, lows: [Miss]) -> Graded {
  errors = lows.map(low => Error {
    size: low.height * low.loudness,
    noise: cell_noise(frame) * low.loudness,
    loudness: low.loudness,
  })

  ripple = grades.estimate(errors, peers => {
    spread = spread_of(peers.sizes())
    scatter = min(spread, peers.noises().max() else panic("there are peers"))
    ((spread * spread - scatter * scatter) * best.freedom).sqrt()
  })

  // A polynomial that was cut short leaves an uneven ripple, with crests far above its usual
  // height.
  ripple.map(figure => figure * if best.is_cut_short { 3.0 } else { 1.0 })
}

// The noise of a cell's mean, where the trace is loudest.
fn cell_noise(frame: Frame) -> F64 { frame.noise / (frame.density / cells_per_peak).sqrt() }

// How far a curve rises above its chord within one width of an end, over the loudness there. It's
// for the end of the window where that's more.
fn end_bow(frame: Frame, window: Run, curve: [F64]) -> F64 {
  require window.end <= frame.places.size, curve.size == window.end - window.start

  places = frame.places[window.start..window.end]

  // A sample is often exactly one width from an end, and rounding mustn't decide whether it counts.
  (last, reach) = (places.size - 1, 1.0 + 1e-6)
  first_end = places[1..].partition_point(place => place - places[0] <= reach)
  last_start = places[..last].partition_point(place => places[last] - place > reach)
  var bow = 0.0
  for (left, right) in [(0, first_end), (last_start, last)] {
    middle = (left + right) / 2
    rise = curve[middle] - envelope.on_chord(places, curve, left, right, middle)
    bow = bow.max_ignoring_nan(rise / frame.loudness_at(window.start + middle))
  }

  bow
}

// Takes the means of about a cell's worth of samples at a time, apart from the discounted ones.
fn average(frame: Frame, window: Run, misses: [F64], weights: [F64]) -> List<Miss> {
  require window.end <= frame.places.size, misses.size == window.end - window.start
  require weights.size == misses.size

  size = (frame.density / cells_per_peak).to_int_clamped(1, frame.places.size)
  var means = List<Miss>()
  for start in 0..misses.size by size {
    var total = 0.0, weight = 0.0, worth = 0.0
    for at in start..min(start + size, misses.size) {
      total += weights[at] * misses[at] / frame.loudness_at(window.start + at)
      weight += weights[at]
      worth += weights[at] * frame.worth_at(window.start + at)
    }

    loudness = (weight / worth).sqrt()
    if weight >= 1.0 {
      means.push(Miss { height: total / worth / loudness, weight, loudness })
    }
  }

  means
}

// The share of the means that are quiet enough to have much say in a fit.
fn quiet_share(means: [Miss]) -> F64 {
  worths = means.map(mean => 1.0 / mean.loudness.powi(2))
  worths.sum().powi(2) / (F64(worths.size) * worths.sum(worth => worth * worth))
}

// Samples the floor that's left. Peaks don't get into this unless they're broad.
fn lows_of(misses: [Miss]) -> List<Miss> {
  misses.chunks(cells_per_low).filter_map(group => group.min_by(miss => miss.height))
}

// The standard deviation of some heights.
fn spread_of(heights: [F64]) -> F64 {
  if heights.is_empty() { return 0.0 }
  middle = median(heights)
  misfit.mean_square(heights.map(height => (height - middle).abs())).sqrt()
}
