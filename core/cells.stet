// Averages the samples in short cells. A floor is fitted to the cells, which have less noise than
// the samples, and are equally many for a peak's width however finely the trace was sampled.

import ./frame { Frame }

pub const cells_per_peak = 32.0

// A sample with this weight makes no difference to a cell that has any other kind.
pub const discounted_weight = 1e-12

pub data Cell {
  place: F64,
  height: F64,
  weight: F64,

  // The standard deviation of `height`.
  noise: F64,

  // Whether it has a sample that was declared empty, so that it mustn't be taken for a peak.
  is_anchor: Bool,
}

// Whether it has only discounted samples. It then says just that the floor is somewhere below.
pub fn Cell.is_discounted(self) -> Bool { @weight < 1e9 * discounted_weight }

// Takes weighted means. The weights have to be positive.
pub fn average(frame: Frame, weights: [F64]) -> List<Cell> {
  require weights.size == frame.places.size
  claim not result.is_empty()

  var cells = List<Cell>(), at = 0
  while at < weights.size {
    start = frame.places[at]
    var offsets = 0.0, heights = 0.0, total = 0.0, squares = 0.0, is_anchor = false
    loop {
      weight = weights[at]
      offsets += weight * (frame.places[at] - start)
      heights += weight * frame.heights[at]
      total += weight
      squares += weight * weight
      if frame.is_empty[at] { is_anchor = true }
      at += 1
      if at == weights.size { break }

      // A cell goes on until it's well past its own center. Two centers that were very close would
      // give the curve a wild slope.
      length = (frame.places[at] - start) * cells_per_peak
      if length >= 1.0 and length - offsets / total * cells_per_peak >= 0.25 { break }
    }

    cells.push(Cell {
      place: start + offsets / total,
      height: heights / total,
      weight: total,
      noise: frame.noise * squares.sqrt() / total,
      is_anchor,
    })
  }

  cells
}
