// Takes a tall, smooth dome out of the background, so that a floor can be fitted to what's left.
// A smoothing spline straightens at its ends, so it cuts under a dome there by a share of the
// dome's height. A polynomial keeps its bend to the end, and is too stiff to follow a peak.

import ./cells { cells_per_peak }
import ./frame { Frame }
import ./misfit
import ./polynomial { Fitter }
import ./runs { Run }
import ./statistics { median }

// With more degrees for each width of the widest peak, a polynomial could pass for such a peak.
const degrees_per_width = 4.0
const highest_degree = 24
const samples_per_degree = 4

// The search for a better degree ends after this many in a row that are no better.
const patience = 6

// A polynomial gains fast if the later half of its degrees cut the squared misses by this factor.
const fast_gain = 30.0

// Of this many cells in a row, the lowest is usually floor, even among crowded peaks.
const cells_per_low = 5

// What it takes to count as a dome. Its squared misses have to be `gain` times smaller than a
// straight line's, and each degree has to lower their logarithm by `price`.
pub data Bar { gain: F64, price: F64 }

// What a polynomial leaves of a window. The part of the dome that it misses is a ripple, whose
// crests would pass for peaks. `ripple` is its standard deviation.
data Remainder { heights: List<F64>, ripple: F64 }

// The mean of how far some samples are above a polynomial.
data Miss { height: F64, weight: F64 }

// Returns the frame with the dome of each unbroken window leveled, or none if it has no dome.
pub fn remove(frame: Frame, weights: [F64], bar: Bar) -> Frame? {
  require weights.size == frame.places.size
  claim if result is some(flat) {
    flat.places.size == frame.places.size and flat.is_empty == frame.is_empty
  }

  var flat: Frame? = none, start = 0
  for end in 1..=weights.size {
    if end < weights.size and frame.places[end] - frame.places[end - 1] <= 1.0 { continue }
    window = Run { start, end }
    start = end

    left = without_dome(frame, window, weights[window.start..end], bar) else continue
    var leveled = flat.take() else copy frame
    for at, height in left.heights { leveled.heights[window.start + at] = height }
    leveled.rounding = max(leveled.rounding, left.ripple)
    flat = leveled
  }

  flat
}

// The window's heights less the best polynomial, moved to the middle of the frame's range.
fn without_dome(frame: Frame, window: Run, weights: [F64], bar: Bar) -> Remainder? {
  require window.end <= frame.places.size, weights.size == window.end - window.start
  claim if result is some(left) { left.heights.size == weights.size }

  (places, heights) =
    (frame.places[window.start..window.end], frame.heights[window.start..window.end])
  most = min(
    (degrees_per_width * (places[places.size - 1] - places[0])).to_int_clamped(0, highest_degree),
    weights.count(weight => weight >= 1.0) / samples_per_degree,
  )

  if most < 2 { return none }
  var fitter = Fitter.new(places, heights, weights)
  var best = copy heights, best_degree = 0, best_score = F64.infinity(), best_squares = 0.0
  var line_squares = 0.0, halfway_squares = 0.0
  fitter.add_term()
  for degree in 1..=most {
    fitter.add_term()
    squares = average(frame, fitter.misses, weights)
      .sum(miss => miss.weight * (miss.height.powi(2) + frame.rounding.powi(2)))
    if degree == 1 { line_squares = squares }
    if degree == most / 2 { halfway_squares = squares }

    // A higher degree also has to make up for being freer to swing under the discounted peaks.
    score = (squares * fitter.variance / F64(degree + 1)).ln() + bar.price * F64(degree)
    if score < best_score {
      best.copy_from(fitter.misses)
      best_degree = degree
      best_score = score
      best_squares = squares
    }

    if degree - best_degree >= patience { break }
  }

  if not line_squares > bar.gain * best_squares { return none }

  // A polynomial that was still gaining fast when the degrees ran out leaves an uneven ripple, with
  // crests far above its usual height. One that was only following a peak gains more slowly.
  is_cut_short = best_degree + 1 >= most and halfway_squares > fast_gain * best_squares
  Remainder {
    ripple: ripple_of(average(frame, best, weights)) * if is_cut_short { 3.0 } else { 1.0 },
    heights: best.map(miss => miss + 0.5),
  }
}

// Takes the means of about a cell's worth of samples at a time, apart from the discounted ones.
fn average(frame: Frame, misses: [F64], weights: [F64]) -> List<Miss> {
  require weights.size == misses.size

  size = (frame.density / cells_per_peak).to_int_clamped(1, frame.places.size)
  var means = List<Miss>()
  for start in 0..misses.size by size {
    var total = 0.0, weight = 0.0
    for at in start..min(start + size, misses.size) {
      total += weights[at] * misses[at]
      weight += weights[at]
    }

    if weight >= 1.0 { means.push(Miss { height: total / weight, weight }) }
  }

  means
}

// The standard deviation of the floor that's left. Peaks don't add to it unless they're broad.
fn ripple_of(misses: [Miss]) -> F64 {
  var lows = List<F64>()
  for group in misses.chunks(cells_per_low) {
    if group.map(miss => miss.height).min() is some(low) { lows.push(low) }
  }

  if lows.is_empty() { return 0.0 }
  middle = median(lows)
  misfit.mean_square(lows.map(low => (low - middle).abs())).sqrt()
}
