// Averages the samples in short cells. A floor is fitted to the cells, which have less noise than
// the samples, and are equally many for a peak's width however finely the trace was sampled.

import ./envelope
import ./frame { Frame }
import ./spline { Spline }

pub const cells_per_peak = 32.0

// A sample with this weight makes no difference to a cell that has any other kind.
pub const discounted_weight = 1e-12

// A curve is as stiff across a loud patch as beside it, if that's shorter than this many widths.
const shortest_patch = 0.25

// No cell is worth less than this share of those around it, or the arithmetic would lose them.
const least_worth = 1e-8

pub data Cell {
  place: F64,
  height: F64,
  weight: F64,

  // The standard deviation of `height`.
  noise: F64,

  // The loudness that its samples would all have, if they were alike and gave as good a mean.
  loudness: F64 = 1.0,

  // Whether it has a sample that was declared empty, so that it mustn't be taken for a peak.
  is_anchor: Bool,
}

// Whether it has only discounted samples. It then says just that the floor is somewhere below.
pub fn Cell.is_discounted(self) -> Bool { @weight < 1e9 * discounted_weight }

// How many of the loudest samples each of its samples is worth.
pub fn Cell.worth(self) -> F64 { 1.0 / @loudness.powi(2) }

// Takes weighted means, in which a quiet sample counts for more. The weights have to be positive.
pub fn average(frame: Frame, weights: [F64]) -> List<Cell> {
  require weights.size == frame.places.size
  claim not result.is_empty()

  var cells = List<Cell>(), at = 0
  while at < weights.size {
    start = frame.places[at]
    var offsets = 0.0, heights = 0.0, total = 0.0, squares = 0.0, is_anchor = false
    var plain_total = 0.0
    loop {
      weight = weights[at] * frame.worth_at(at)
      offsets += weight * (frame.places[at] - start)
      heights += weight * frame.heights[at]
      total += weight
      squares += (weight * frame.loudness_at(at)).powi(2)
      plain_total += weights[at]
      if frame.is_empty[at] { is_anchor = true }
      at += 1
      if at == weights.size { break }

      // A cell goes on until it's well past its own center. Two centers that were very close would
      // give the curve a wild slope.
      length = (frame.places[at] - start) * cells_per_peak
      if length >= 1.0 and length - offsets / total * cells_per_peak >= 0.25 { break }
    }

    cells.push(Cell {
      place: start + offsets / total,
      height: heights / total,
      weight: plain_total,
      noise: frame.noise * squares.sqrt() / total,
      loudness: (plain_total / total).sqrt(),
      is_anchor,
    })
  }

  cells
}

// Fits a spline to a height for each cell. Quiet cells count for more, and the curve is as much
// stiffer among them. So it smooths over the same length everywhere, and where loud cells meet
// quiet ones, it's the loud side that gives way.
pub fn fit_spline(cells: [Cell], heights: [F64], weights: [F64], stiffness: F64) -> Spline {
  require not cells.is_empty(), heights.size == cells.size, weights.size == cells.size
  claim result.knots.size == cells.size

  places = cells.map(cell => cell.place)
  if cells.all(cell => cell.loudness == 1.0) {
    return spline.fit(places, heights, weights, stiffness)
  }

  firmness = envelope.rolling_minimum(
    places.map(place => place / shortest_patch),
    cells.map(cell => cell.loudness),
  ).map(loudness => 1.0 / loudness.powi(2))
  worths = List.filled_by(cells.size, at => {
    around = max(firmness[at], max(firmness[max(at - 1, 0)], firmness[min(at + 1, cells.size - 1)]))
    weights[at] * max(cells[at].worth(), least_worth * around)
  })

  spline.fit(places, heights, worths, stiffness, firmness)
}
