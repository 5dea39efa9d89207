// Fits a floor to a trace that was recorded in narrow windows. Each is too short to settle a floor
// of its own, but one curve that had to climb from one level to the next would tilt within them.
// So they're brought to one level for the fit, and then put back. This is the second of the layers
// in fitting.stet.

import ./floor { Floor, is_floor_of }
import ./frame { Frame }
import ./polynomial { Fitter }
import ./runs { Run }

// If no narrow window has this many samples, the axis is only sparse.
const fewest_samples = 8

// A window's floor is the samples that are less than this many standard deviations above its line.
const highest_floor = 2.0
const fewest_on_floor = 3
const most_trimmings = 10

// The line is level, unless a slope lowers its squared misses by this many variances.
const slope_price = 9.0

// Normal noise alone gives a floor a misfit of about 0.12.
const close_misfit = 0.2

// A trace is clean if its noise is under `clean_share` of its tallest peak. No floor then fits the
// peaks' far tails, and a miss of `harmless_share` of that peak is let off.
const clean_share = 1e-6
const harmless_share = 1e-3

// `fit` is given the trace at one level, or as it is, or each in turn.
pub fn fit_at_one_level(take frame: Frame, fit: fn(take Frame) -> Floor) -> Floor {
  claim is_floor_of(result, old frame)

  all = frame.windows()
  narrow = all.filter(window => not frame.is_wide(window))
  has_levels = all.size > 1 and narrow.any(window => window.size() >= fewest_samples)
  if not has_levels { return fit(frame) }

  (lowest, highest) = frame.floor_limits()
  var level = copy frame
  for window in narrow {
    misses = above_line(frame, window)

    // On an uneven axis, a few samples that are close together can give any slope at all.
    if misses.all(miss => miss.abs() <= highest - lowest) {
      level.heights[window.start..window.end].copy_from(misses)
    }
  }

  var leveled = fit(level)
  for at, height in frame.heights { leveled.heights[at] += height - level.heights[at] }
  bare = runs.unmarked(leveled.is_raised)
  is_near = floor.is_near_trace(frame, leveled)
  tallest = List.filled_by(frame.places.size, at => frame.heights[at] - leveled.heights[at]).max()
    else panic("a frame has samples")
  harmless = if frame.noise < clean_share * tallest { harmless_share * tallest } else { 0.0 }
  own = misfit(frame, leveled, bare, harmless)
  if is_near and harmless == 0.0 and own <= close_misfit { return leveled }

  // If the windows lie on one clean curve, only a floor that runs on through them is close enough.
  shared = fit(frame)
  if is_near and own < misfit(frame, shared, bare, harmless) { leveled } else { shared }
}

// The mean logarithm of how many times the noise a floor is from these samples, where that's more
// than once, and more than `harmless`. So what one window holds can't outweigh all the others.
fn misfit(frame: Frame, fitted: Floor, samples: [Size], harmless: F64) -> F64 {
  require fitted.heights.size == frame.places.size, samples.all(at => at < frame.places.size)

  samples.sum(at => {
    miss = (frame.heights[at] - fitted.heights[at]).abs()
    max(miss / max(frame.least_noise_at(at), harmless), 1.0).ln()
  }) / F64(samples.size)
}

// How far each of the window's samples is above the line through its floor.
fn above_line(frame: Frame, window: Run) -> List<F64> {
  require window.end <= frame.places.size
  claim result.size == window.end - window.start

  (places, heights) =
    (frame.places[window.start..window.end], frame.heights[window.start..window.end])
  if places.size < fewest_on_floor { return heights.map(height => height - heights[0]) }
  noises = List.filled_by(places.size, at => frame.least_noise_at(window.start + at))
  var weights = noises.map(noise => noise.powi(-2))
  for _ in 0..most_trimmings {
    misses = polynomial.misses(places, heights, weights, 1)
    next = List.filled_by(places.size, at => {
      if misses[at] < highest_floor * noises[at] { noises[at].powi(-2) } else { 0.0 }
    })

    if next == weights or next.count(weight => weight > 0.0) < fewest_on_floor { break }
    weights = next
  }

  var fitter = Fitter.new(places, heights, weights)
  fitter.add_term()
  (above_level, level_squares) = (copy fitter.misses, fitter.squares())
  fitter.add_term()
  if level_squares - fitter.squares() > slope_price { fitter.misses } else { above_level }
}
