// The three ways of drawing a floor under a trace's cells.

import ./cells { Cell, cells_per_peak, fit_spline }
import ./envelope
import ./grades { Error }
import ./loud_cells
import ./spline { Spline }
import ./statistics { median }

pub type Method = asymmetric_smoothing | rolling_minimum | convex_hull

// One item for each method.
pub data ByMethod<Item: Owned> {
  asymmetric_smoothing: Item,
  rolling_minimum: Item,
  convex_hull: Item,
}

pub inline fn ByMethod.of(item_for: fn(Method) -> Item) -> ByMethod<Item> {
  ByMethod {
    asymmetric_smoothing: item_for(:asymmetric_smoothing),
    rolling_minimum: item_for(:rolling_minimum),
    convex_hull: item_for(:convex_hull),
  }
}

pub fn ByMethod.under(self, method: Method) -> read Item {
  match method {
    :asymmetric_smoothing => @asymmetric_smoothing
    :rolling_minimum => @rolling_minimum
    :convex_hull => @convex_hull
  }
}

// The lengths over which curves are smoothed, in widths of the widest peak. A longer one keeps a
// floor out of broad peaks, and a shorter one lets it follow the background more closely.
const searching_length = 1.0 / 7.0
const following_lengths = [1.0 / 3.0, 1.0 / 5.0, 1.0 / 8.0]
const closest_length = 1.0 / 14.0
const trend_length = 1.0 / 4.0
const mean_length = 1.0 / 2.0

// The share of its weight that a cell keeps while it's above the curve.
const asymmetry = 0.01
const most_reweightings = 20

// How many times an envelope's trend is refined.
const trend_rounds = 4

// An envelope runs about this many standard deviations below the middle of the noise. It has missed
// an anchor if it's twice as far below.
const envelope_depth = 3.0

// `has_peaks` is true until the peaks have been discounted from the cells. `density` is the number
// of samples in a peak's width.
pub fn draw(method: Method, averaged: [Cell], density: F64, has_peaks: Bool) -> Spline {
  require not averaged.is_empty()

  // An envelope has to stay below the discounted cells. Smoothing just bridges them.
  var cells = copy averaged
  if method == :asymmetric_smoothing and cells.any(cell => not cell.is_discounted()) {
    cells.retain(cell => not cell.is_discounted())
  }

  if method == :asymmetric_smoothing {
    return if has_peaks {
      smooth_from_below(cells, density)
    } else {
      smooth_within_noise(cells, density)
    }
  }

  level = List.filled(cells.size, 0.0)
  follow_envelope(cells, level, has_peaks, (places, heights) => lower(method, places, heights))
}

// An envelope can cut under an arch, and so pass well below an empty stretch. This redraws such a
// floor to pass through the anchors, and returns none for any other.
pub fn pin(method: Method, cells: [Cell], curve: Spline) -> Spline? {
  require not cells.is_empty()

  if method == :asymmetric_smoothing { return none }
  floor = curve.heights_at(cells.map(cell => cell.place))
  is_missed = List.filled_by(cells.size, at => {
    cells[at].is_anchor and cells[at].height - floor[at] > 2.0 * envelope_depth * cells[at].noise
  })

  if not is_missed.has(true) { return none }
  follow_envelope(
    cells,
    floor,
    false,
    (places, heights) => lower_with_pins(method, cells, places, heights),
  )
}

pub fn smooth(cells: [Cell], weights: [F64], density: F64, length: F64) -> Spline {
  require not cells.is_empty(), weights.size == cells.size
  claim result.knots.size == cells.size

  // Over less than a sample's spacing, the curve would pass through every sample.
  stiffness = density * max(length, 1.0 / density).powi(4)
  fit_spline(cells, cells.map(cell => cell.height), weights, stiffness)
}

// Asymmetric least squares: smooths again and again, giving little weight to the cells that were
// above the last curve, until they're the same ones twice.
fn smooth_from_below(cells: [Cell], density: F64) -> Spline {
  require not cells.is_empty()

  var weights = cells.map(cell => cell.weight)
  var curve = smooth(cells, weights, density, searching_length)
  for _ in 0..most_reweightings {
    next = List.filled_by(cells.size, at => {
      cell = cells[at]
      is_above = cell.height - curve.knots[at].height > cell.noise and not cell.is_anchor
      if is_above { cell.weight * asymmetry } else { cell.weight }
    })

    if next == weights { break }
    weights = next
    curve = smooth(cells, weights, density, searching_length)
  }

  curve
}

// Returns the stiffest curve that the cells allow. One that bent more than it had to would climb
// the hidden tails of a low peak, and swallow a little more of it on each pass.
fn smooth_within_noise(cells: [Cell], density: F64) -> Spline {
  require not cells.is_empty()

  weights = cells.map(cell => cell.weight)
  for length in following_lengths {
    curve = smooth(cells, weights, density, length)
    if is_within_noise(cells, curve) { return curve }
  }

  smooth(cells, weights, density, closest_length)
}

// A chi-squared test, at two standard deviations.
fn is_within_noise(cells: [Cell], curve: Spline) -> Bool {
  require curve.knots.size == cells.size

  var squares = 0.0
  for at, cell in cells {
    squares += ((cell.height - curve.knots[at].height) / cell.noise).powi(2)
  }

  squares <= F64(cells.size) + 2.0 * (2.0 * F64(cells.size)).sqrt()
}

// An envelope alone would shave the top off every arch in the background. So it's taken of what's
// left after a stiff trend, which is fitted to the previous round's floor, or at first to `guess`.
fn follow_envelope(
  cells: [Cell],
  guess: [F64],
  has_peaks: Bool,
  under: fn([F64], [F64]) -> List<F64>,
) -> Spline {
  require not cells.is_empty(), guess.size == cells.size

  places = cells.map(cell => cell.place)
  weights = loud_cells.trend_weights(cells)
  var floor = spline.fit(places, guess, weights, 0.0)
  var depth = 0.0
  for _ in 0..trend_rounds {
    floor = fit_spline(cells, floor.heights(), weights, cells_per_peak * trend_length.powi(4))
    detrended = List.filled_by(cells.size, at => cells[at].height - floor.knots[at].height)

    // Raising the knots, and leaving their bends, adds the envelope as straight lines between them.
    for at, height in loud_cells.envelope(
      cells,
      detrended,
      edit depth,
      (along, heights) => under(along, heights),
    ) {
      floor.knots[at].height += height
    }
  }

  if not has_peaks { center_in_noise(cells, edit floor) }
  floor
}

fn lower(method: Method, places: [F64], heights: [F64]) -> List<F64> {
  require heights.size == places.size
  claim result.size == places.size

  if method == :convex_hull {
    envelope.convex_hulls(places, heights)
  } else {
    envelope.rolling_minimum(places, heights)
  }
}

// Either kind of envelope touches its first and last points. So it's pinned to the anchors that it
// would miss by drawing it again from each of those to the next.
fn lower_with_pins(method: Method, cells: [Cell], places: [F64], heights: [F64]) -> List<F64> {
  require places.size == cells.size, heights.size == cells.size
  claim result.size == cells.size

  var lowest = lower(method, places, heights), pinned = copy heights, start = 0
  for end, cell in cells {
    least = heights[end] - envelope_depth * cell.noise
    if cell.is_anchor and lowest[end] < least {
      pinned[end] = least
    } else if end + 1 < cells.size {
      continue
    }

    for at, height in lower(method, places[start..end + 1], pinned[start..end + 1]) {
      lowest[start + at] = max(lowest[start + at], height)
    }

    start = end
  }

  lowest
}

// An envelope runs along the bottom of the noise, which would add to every area.
fn center_in_noise(cells: [Cell], edit floor: Spline) {
  require floor.knots.size == cells.size

  var gaps = List<Error>()
  for at, cell in cells {
    if cell.is_discounted() { continue }
    gaps.push(Error {
      size: cell.height - floor.knots[at].height,
      noise: cell.noise,
      loudness: cell.loudness,
    })
  }

  // The louder cells were already lifted to match the quietest.
  lift = grades.estimate(gaps, peers => median(peers.sizes())).quietest()
  for at in 0..cells.size { floor.knots[at].height += lift }
}

// Low counts are lopsided, and an envelope lies at 0 wherever a few cells have none. So this lifts
// it to their mean, by as much as each part of it needs.
pub fn center_on_mean(cells: [Cell], density: F64, edit floor: Spline) {
  heights = floor.heights_at(cells.map(cell => cell.place))
  gaps = List
    .filled_by(cells.size, at => Cell { ..cells[at], height: cells[at].height - heights[at] })
    .filter(cell => not cell.is_discounted())
  if gaps.is_empty() { return }

  lifts = smooth(gaps, gaps.map(cell => cell.weight), density, mean_length)
  for at, lift in lifts.heights_at(floor.knots.map(knot => knot.place)) {
    floor.knots[at].height += lift
  }
}
