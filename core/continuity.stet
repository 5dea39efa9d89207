// Tests whether some parts of a trace lie on one smooth floor.

import ./cells { Cell, cells_per_peak }
import ./envelope
import ./floor
import ./frame { Frame }
import ./grades { Error, Graded }
import ./methods
import ./runs { Run }
import ./spline { Spline }
import ./statistics

// The lengths over which the floor is smoothed, in cells. The supple curve shows up what's sharp on
// a bent background, and the stiff one what's low and broad on a straight background.
const supple_lag = 2
const stiff_lag = 5

// Fewer cells than this lie on a smooth curve whatever they hold.
pub const fewest_cells = 4.0

// A stretch isn't bare if even one sample misses the curve through it by more than this many
// standard deviations, of the noise and the floor's roughness together.
const largest_bare_miss = 6.0

// A step has to lower the sum of the squared misses, in variances, by at least this much.
const least_gain = 6.0

// A length of smoothing, and how far a cell of this trace's floor may be from such a curve.
data Gauge { length: F64, roughness: Graded }

// What a first fit has shown about a trace.
pub type Survey {
  // Each sample's weight, with the peaks discounted.
  pub readonly weights: List<F64>,
  noise: F64,
  density: F64,
  supple: Gauge,
  stiff: Gauge,
}

pub fn Survey.new(frame: Frame, is_raised: [Bool]) -> Survey {
  require is_raised.size == frame.places.size
  claim result.weights.size == frame.places.size

  weights = floor.weigh(frame, is_raised)
  level = level_cells(frame, weights, frame.whole().samples())
  undeclared = level_cells(frame, weights, runs.unmarked(frame.is_empty))
  Survey {
    weights,
    noise: frame.noise,
    density: frame.density,
    supple: Gauge.new(frame, level, undeclared, supple_lag),
    stiff: Gauge.new(frame, level, undeclared, stiff_lag),
  }
}

// The cells of these samples that aren't mostly peak.
fn level_cells(frame: Frame, weights: [F64], samples: [Size]) -> List<Cell> {
  require weights.size == frame.places.size, samples.all(at => at < weights.size)

  if samples.is_empty() { return [] }
  averaged = cells.average(frame.select(samples), samples.map(at => weights[at]))
  averaged.filter(cell => cell.weight >= 1.0)
}

// Artifacts add to the roughness of the empty stretches, but those may be nearly all the floor that
// there is. So it's measured with and without them.
fn Gauge.new(frame: Frame, level: [Cell], undeclared: [Cell], lag: u8) -> Gauge {
  overall = roughness(level, lag) else Graded.even(0.0)
  outside = roughness(undeclared, lag) else copy overall
  least = frame.ripple.map(ripple => max(ripple, frame.rounding))
  Gauge {
    length: F64(lag) / cells_per_peak,
    roughness: overall.combine(outside, (a, b) => min(a, b)).max(least),
  }
}

// How far a cell typically is from the line through those `lag` away. That takes in the
// background's own bend and any filtered noise, which the trace's noise leaves out.
fn roughness(level: [Cell], lag: u8) -> Graded? {
  (places, heights) = (level.map(cell => cell.place), level.map(cell => cell.height))
  var misses = List<Error>()
  for at in Int(lag)..level.size - Int(lag) {
    misses.push(Error {
      size: (heights[at] - envelope.on_chord(places, heights, at - lag, at + lag, at)).abs(),
      noise: level[at].noise,
      loudness: max(level[at].loudness, max(level[at - lag].loudness, level[at + lag].loudness)),
    })
  }

  if misses.is_empty() { return none }

  // The line carries some of its ends' noise too.
  grades.estimate(misses, peers => statistics.standard_deviation(peers.sizes()) / 1.5.sqrt())
}

// The cells of the samples start..end, without the peaks.
pub fn Survey.cells_in(self, frame: Frame, start: Size, end: Size) -> List<Cell> {
  require end <= frame.places.size, @weights.size == frame.places.size

  if start >= end { return [] }
  samples = Run { start, end }.samples_where(at => @weights[at] > cells.discounted_weight)
  if samples.is_empty() { return [] }
  cells.average(frame.select(samples), samples.map(at => @weights[at]))
}

// The same, but with any peaks left in.
pub fn all_cells_in(frame: Frame, start: Size, end: Size) -> List<Cell> {
  require end <= frame.places.size

  if start >= end { return [] }
  samples = Run { start, end }.samples()
  cells.average(frame.select(samples), List.filled(samples.size, 1.0))
}

// Whether the floor runs on from `before`, through every sample of the run, to `after`.
pub fn Survey.runs_through(self, frame: Frame, before: [Cell], run: Run, after: [Cell]) -> Bool {
  require run.end <= frame.places.size

  between = all_cells_in(frame, run.start, run.end)
  if between.is_empty() or not @joins(before, between, after) { return false }

  // A curve can run through a few cells wherever they are, but floor is within the trace's range.
  is_in_range = frame.heights[run.start..run.end].all(height => 0.0 <= height <= 1.0)
  if F64(before.size + between.size + after.size) < fewest_cells and not is_in_range {
    return false
  }

  // A cell's mean can hide a spike or a burst of noise.
  curve = @smooth(before + between + after, @supple)
  for at, height in curve.heights_at(frame.places[run.start..run.end]) {
    miss = (frame.heights[run.start + at] - height).abs()
    loudness = frame.loudness_at(run.start + at)
    if not miss <= largest_bare_miss * (@noise * loudness).hypot(@supple.roughness.at(loudness)) {
      return false
    }
  }

  true
}

// Whether one curve fits all the cells about as well as two fit the outer ones. So whatever else is
// wrong on either side doesn't count.
pub fn Survey.joins(self, before: [Cell], between: [Cell], after: [Cell]) -> Bool {
  all = before + between + after
  [@supple, @stiff].all(gauge => {
    is_chance(@misses(all, gauge) - @misses(before, gauge) - @misses(after, gauge), between.size)
  })
}

pub fn Survey.is_smooth(self, averaged: [Cell]) -> Bool {
  is_chance(@misses(averaged, @supple), averaged.size)
}

// The step that lets one curve fit both sides best, or 0 if that's hardly better than no step.
// `tries` is how many places are being tested for one, since each is a chance for noise to pass.
pub fn Survey.best_step(self, before: [Cell], after: [Cell], tries: Size) -> F64 {
  require not after.is_empty()

  // Smoothing is linear, so the trace's pull can be compared with that of a step of 1.
  unit = before.map(cell => Cell { ..cell, height: 0.0 })
    + after.map(cell => Cell { ..cell, height: 1.0 })
  step = @pull(before + after, before.size) / @pull(unit, before.size)

  // The two fits bend alike, so the roughness is no reason to doubt the difference between them.
  exact = Gauge { ..@supple, roughness: Graded.even(0.0) }
  (unstepped, stepped) = (before + after, before + lowered(after, step))
  least = least_gain + 2.0 * F64(tries).ln()
  if @misses(unstepped, exact) - @misses(stepped, exact) < least { return 0.0 }

  // A curve is straight at its ends, so a step that's close to one can stand in for a bend.
  gain = @misses_with_bend(unstepped, exact) - @misses_with_bend(stepped, exact)
  if gain < least { 0.0 } else { step }
}

// The least that the misses come to once a parabola is taken out of the cells. They're a parabola
// in its size too, so three sizes show where that is.
fn Survey.misses_with_bend(self, averaged: [Cell], gauge: Gauge) -> F64 {
  rise = @noise * (averaged.map(cell => cell.loudness).min() else 1.0)
  down = @misses(bent(averaged, -rise, gauge.length), gauge)
  level = @misses(averaged, gauge)
  up = @misses(bent(averaged, rise, gauge.length), gauge)
  level - (up - down).powi(2) / (8.0 * (up + down - 2.0 * level))
}

// Adds a parabola that rises by `rise` over the first `length`.
fn bent(averaged: [Cell], rise: F64, length: F64) -> List<Cell> {
  first = averaged.first() else return []
  averaged.map(cell => Cell {
    ..cell,
    height: cell.height + rise * ((cell.place - first.place) / length).powi(2),
  })
}

pub fn lowered(averaged: [Cell], step: F64) -> List<Cell> {
  averaged.map(cell => Cell { ..cell, height: cell.height - step })
}

// How hard the cells from `start` on pull the curve upward.
fn Survey.pull(self, averaged: [Cell], start: Size) -> F64 {
  require not averaged.is_empty()

  curve = @smooth(averaged, @supple)
  var total = 0.0
  for at in start..averaged.size {
    cell = averaged[at]
    total += cell.weight * cell.worth() * (cell.height - curve.knots[at].height)
  }

  total
}

// The sum of the cells' squared misses from a smooth curve, each in units of its variance.
fn Survey.misses(self, averaged: [Cell], gauge: Gauge) -> F64 {
  if averaged.is_empty() { return 0.0 }

  curve = @smooth(averaged, gauge)
  var squares = 0.0
  for at, cell in averaged {
    shortage = max(@density / cells_per_peak / cell.weight, 1.0)
    variance = max(
      (@noise * cell.loudness).powi(2) / cell.weight,
      gauge.roughness.at(cell.loudness).powi(2) * shortage,
    )
    squares += (cell.height - curve.knots[at].height).powi(2) / variance
  }

  squares
}

fn Survey.smooth(self, averaged: [Cell], gauge: Gauge) -> Spline {
  require not averaged.is_empty()
  claim result.knots.size == averaged.size

  methods.smooth(averaged, averaged.map(cell => cell.weight), @density, gauge.length)
}

// A chi-squared test that noise fails about once in a thousand times. Joining two curves costs
// them about three degrees of freedom.
fn is_chance(squares: F64, cell_count: Size) -> Bool {
  freedom = F64(cell_count) + 3.0
  squares <= freedom + 3.0 * (2.0 * freedom).sqrt() + 6.0
}
