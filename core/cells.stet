// Averages the samples in short cells. A floor is fitted to the cells, which have less noise than
// the samples, and are equally many for a peak's width however finely the trace was sampled.

import ./frame { Frame }

pub const cells_per_peak = 32.0

// A sample with this weight makes no difference to a cell that has any other kind.
pub const discounted_weight = 1e-12

pub data Cell {
  place: F64,
  height: F64,
  weight: F64,

  // The standard deviation of `height`.
  noise: F64,

  // Whether it has a sample that was declared empty, so that the floor should pass through it.
  is_anchor: Bool,
}

// Whether it has only discounted samples. It then says just that the floor is somewhere below.
pub fn Cell.is_discounted(self) -> Bool { @weight < 1e9 * discounted_weight }

// Takes weighted means. A sample with no weight at all is left out.
pub fn average(frame: Frame, weights: [F64]) -> List<Cell> {
  require weights.size == frame.places.size

  var cells = List<Cell>(), at = 0
  while at < weights.size {
    if weights[at] == 0.0 {
      at += 1
      continue
    }

    start = frame.places[at]
    var offsets = 0.0, heights = 0.0, total = 0.0, squares = 0.0, is_anchor = false
    loop {
      weight = weights[at]
      offsets += weight * (frame.places[at] - start)
      heights += weight * frame.heights[at]
      total += weight
      squares += weight * weight
      if frame.is_empty[at] { is_anchor = true }
      at += 1
      if at == weights.size or frame.places[at] - start >= 1.0 / cells_per_peak { break }
    }

    // Two cells at almost the same place would make the spline's equations singular.
    place = start + offsets / total
    if cells.last() is some(last) and place - last.place < 1e-4 { continue }

    cells.push(Cell {
      place,
      height: heights / total,
      weight: total,
      noise: frame.noise * squares.sqrt() / total,
      is_anchor,
    })
  }

  cells
}
