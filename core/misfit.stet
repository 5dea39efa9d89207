// Estimates how far a floor may be from the true background, so that its own errors aren't taken
// for peaks.

import ./cells { Cell, cells_per_peak }
import ./grades { Error, Graded }
import ./methods { Method }
import ./spline { Spline }
import ./statistics { median }

// An envelope's roughness is what smoothing over this length takes out, in widths of a peak.
const roughness_length = 1.0 / 14.0

// No miss counts for more than this many times the median one. Otherwise a single dip in the trace
// would hide every peak that's smaller than it.
const largest_miss = 10.0

// The figures are standard deviations.
pub fn estimate(method: Method, averaged: [Cell], curve: Spline) -> Graded {
  require not averaged.is_empty()

  heights = curve.heights_at(averaged.map(cell => cell.place))
  match method {
    :asymmetric_smoothing => overshoot(averaged, heights)
    :rolling_minimum | :convex_hull =>
      overshoot(averaged, heights).combine(wander(averaged, heights), (a, b) => a.hypot(b))
  }
}

// How far the floor is above the cells, beyond what the noise explains. Only the cells below it can
// tell, since those above may hold peaks. This also takes in slow, correlated noise.
fn overshoot(averaged: [Cell], floor: [F64]) -> Graded {
  require floor.size == averaged.size

  var depths = List<Error>()
  for at, cell in averaged {
    if cell.height < floor[at] and cell.weight >= 1.0 {
      depths.push(Error {
        size: floor[at] - cell.height,
        noise: cell.noise,
        loudness: cell.loudness,
      })
    }
  }

  grades.estimate(depths, peers => {
    variance = peers.noises().sum(noise => noise * noise) / F64(peers.errors.size)
    max(mean_square(peers.sizes()) - variance, 0.0).sqrt()
  })
}

// An envelope is hardly ever above the cells, so its overshoot says little. But it jumps from one
// low cell to the next, and the background is smooth.
fn wander(averaged: [Cell], floor: [F64]) -> Graded {
  require not averaged.is_empty(), floor.size == averaged.size

  weights = List.filled(averaged.size, 1.0)
  stiffness = cells_per_peak * roughness_length.powi(4)
  smoothed = cells.fit_spline(averaged, floor, weights, stiffness)
  jumps = List.filled_by(floor.size, at => Error {
    size: (floor[at] - smoothed.knots[at].height).abs(),
    noise: averaged[at].noise,
    loudness: averaged[at].loudness,
  })

  // Both factors were chosen by trying made-up traces. The second is about how much the lowest of a
  // peak's width of cells varies by chance.
  grades.estimate(jumps, peers => {
    typical_jump = mean_square(peers.sizes()).sqrt()
    (3.0 * typical_jump).hypot(0.4 * median(peers.noises()))
  })
}

// The misses have to be distances.
pub fn mean_square(misses: [F64]) -> F64 {
  require not misses.is_empty()

  limit = largest_miss * median(misses)
  misses.sum(miss => min(miss, limit).powi(2)) / F64(misses.size)
}
