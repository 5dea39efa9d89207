// A window of a trace, reduced to so few points that many polynomials can be tried on it.

import ./frame { Frame }
import ./polynomial { Fitter }
import ./runs { Run }
import ./statistics

// This is just off a round number, where rounding would decide which block a sample is in.
const blocks = 100.0001

const highest_degree = 12
const points_per_degree = 4

// The peaks are taken out in rounds. A stiff polynomial goes first, since it can't follow them.
const trimming_degrees: List<Size> = [2, 4, 6, 8, 10, 12]

// A point may be part of a peak if it's above the polynomial by this many standard deviations, plus
// `depth_factor` times as much as the points below it are below.
const least_rise = 2.0
const depth_factor = 1.5

// A polynomial passes through the last few points before a gap, even if they're on a peak's flank.
// So where a fit begins inside the window, its floor has to begin with this many.
const shortest_edge = 3

// One of the samples. Its place is its share of the way across the window.
pub data Point { sample: Size, place: F64, height: F64, noise: F64 }

// What a polynomial makes of the points. `leverages` has its variance at each, if their noise is
// all that it misses.
pub data Polynomial { misses: List<F64>, leverages: List<F64>, squares: F64 }
  where leverages.size == misses.size

// The polynomials through some points' floor, by degree. A point's weight is 0 if it isn't floor.
pub data Polynomials { weights: List<F64>, by_degree: List<Polynomial> }
  where by_degree.all(fit => fit.misses.size == weights.size)

pub fn Polynomials.floor_count(self) -> F64 { F64(@weights.count(weight => weight > 0.0)) }

// The window's end samples, and the median one of each block between them. A block's mean wouldn't
// lie on a tall dome.
pub fn of(frame: Frame, window: Run) -> List<Point> {
  require window.end <= frame.places.size
  claim not result.is_empty()
  claim result.all(point => window.start <= point.sample < window.end)

  (places, last) = (frame.places, window.end - 1)
  length = places[last] - places[window.start]
  var chosen: List<Size> = [window.start], start = window.start + 1
  while start < last {
    limit = places[start] + length / blocks
    end = start + 1 + places[start + 1..last].partition_point(place => place < limit)
    chosen.push(median_sample(frame.heights, Run { start, end }))
    start = end
  }

  chosen.push(last)
  chosen.map(sample => Point {
    sample,
    place: (places[sample] - places[window.start]) / length,
    height: frame.heights[sample],
    noise: frame.least_noise_at(sample),
  })
}

fn median_sample(heights: [F64], block: Run) -> Size {
  require block.end <= heights.size
  claim block.start <= result < block.end

  inside = heights[block.start..block.end]
  middle = statistics.median(copy inside)
  block.start + (inside.find(middle) else panic("a median is one of the values"))
}

// Fits the points that are wanted, apart from those on peaks. `axis` has their places for the fit.
pub fn fit_floor(points: [Point], axis: [F64], is_wanted: [Bool]) -> Polynomials {
  require not points.is_empty(), axis.size == points.size, is_wanted.size == points.size
  claim result.weights.size == points.size

  (heights, weights) = (points.map(point => point.height), floor_weights(points, axis, is_wanted))
  var fitter = Fitter.new(axis, heights, weights), by_degree = List<Polynomial>()
  var leverages = List.filled(points.size, 0.0)
  for _ in 0..=allowed_degree(highest_degree, weights) {
    fitter.add_term()
    for at, term in fitter.last_term { leverages[at] += term * term / fitter.last_norm }
    by_degree.push(Polynomial { misses: fitter.misses, leverages, squares: fitter.squares() })
  }

  Polynomials { weights, by_degree }
}

fn floor_weights(points: [Point], axis: [F64], is_wanted: [Bool]) -> List<F64> {
  require not points.is_empty(), axis.size == points.size, is_wanted.size == points.size
  claim result.size == points.size

  heights = points.map(point => point.height)
  var weights = weigh(points, at => is_wanted[at])
  for degree in trimming_degrees {
    misses = polynomial.misses(axis, heights, weights, allowed_degree(degree, weights))
    rises = List.filled_by(points.size, at => misses[at] / points[at].noise)
    var squares = 0.0, count = 0.0
    for at, rise in rises {
      if not (is_wanted[at] and rise < 0.0) { continue }
      squares += rise * rise
      count += 1.0
    }

    limit = least_rise + depth_factor * (squares / max(count, 1.0)).sqrt()
    var is_floor = List.filled_by(points.size, at => is_wanted[at] and rises[at] < limit)
    found = runs.find(is_floor)
    for run in found.first_items(1) + found.last_items(1) {
      if run.size() < shortest_edge and 0 < run.start and run.end < points.size {
        is_floor[run.start..run.end].fill(false)
      }
    }

    weights = weigh(points, at => is_floor[at])
  }

  weights
}

inline fn weigh(points: [Point], is_floor: fn(Size) -> Bool) -> List<F64> {
  List.filled_by(points.size, at => if is_floor(at) { 1.0 / points[at].noise.powi(2) } else { 0.0 })
}

fn allowed_degree(degree: Size, weights: [F64]) -> Size {
  min(degree, weights.count(weight => weight > 0.0) / points_per_degree)
}
