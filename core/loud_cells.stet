// Draws a lower envelope under cells whose noise varies. It would run deeper among the loud ones,
// and those would drag it down under the quiet ones beside them.

import ./cells { Cell }
import ./frame { much_louder }
import ./runs
import ./statistics { median }

// A much louder cell is kept out of the way by raising it by this many of its standard deviations.
const clearance = 3.0

// A cell that's further above the envelope than this many standard deviations isn't just noise.
const deepest_noise = 4.0

// This many loud cells in a row part the quiet ones on either side.
const shortest_parting = 8

// They're then moved this many widths apart. No ruler or hull reaches so far, since the longest is
// a width and a quarter.
const parting_length = 2.0

// The weight in a trend of a quiet cell that holds a peak.
const peak_weight = 1e-4

// Returns an envelope of the heights that's everywhere as far below the middle of the noise as it
// is where that's quietest. `depth` is how far it would sink into the loudest noise. That starts at
// 0, and each call improves it.
pub fn envelope(
  cells: [Cell],
  heights: [F64],
  edit depth: F64,
  under: fn([F64], [F64]) -> List<F64>,
) -> List<F64> {
  require not cells.is_empty(), heights.size == cells.size

  if cells.all(cell => cell.loudness == cells[0].loudness) {
    return under(cells.map(cell => cell.place), heights)
  }

  quietest = cells.map(cell => cell.loudness).min() else panic("there are cells")
  lifted = List.filled_by(cells.size, at => heights[at] + depth * (cells[at].loudness - quietest))
  lowest = without_loud_neighbors(cells, lifted, (places, cleared) => under(places, cleared))

  deepest = deepest_noise * median(cells.map(cell => cell.noise / cell.loudness))
  var total = 0.0, weights = 0.0
  for at, cell in cells {
    if cell.is_discounted() { continue }
    weight = 1.0 - quietest / cell.loudness
    total += weight * min((lifted[at] - lowest[at]) / cell.loudness, deepest)
    weights += weight
  }

  if weights > 0.0 { depth = total / weights }
  lowest
}

// An envelope climbs a peak that runs into a much louder part, and its trend mustn't tilt to
// follow.
pub fn trend_weights(cells: [Cell]) -> List<F64> {
  claim result.size == cells.size

  loudest = cells.map(cell => cell.loudness).max() else return []
  cells.map(cell => if cell.is_discounted() and much_louder * cell.loudness < loudest {
    peak_weight
  } else {
    1.0
  })
}

// Draws the envelope once for each level of noise, with the much louder cells out of the way.
fn without_loud_neighbors(
  cells: [Cell],
  heights: [F64],
  under: fn([F64], [F64]) -> List<F64>,
) -> List<F64> {
  require heights.size == cells.size
  claim result.size == cells.size

  var lowest = copy heights, limit = 0.0
  for level in cells.map(cell => cell.loudness).sorted_by(loudness => loudness) {
    if level <= limit { continue }
    limit = much_louder * level
    cleared = List.filled_by(cells.size, at => {
      heights[at] + clearance * cells[at].noise * max(1.0 - limit / cells[at].loudness, 0.0)
    })

    for at, height in under(parted_places(cells, limit), cleared) {
      if level <= cells[at].loudness <= limit { lowest[at] = height }
    }
  }

  // A quiet cell's outer samples lie on the line to the next cell, so that has to be as sure.
  List.filled_by(cells.size, at => {
    quieter = [at - 1, at + 1].first_where(other => {
      0 <= other < cells.size and much_louder * cells[other].loudness < cells[at].loudness
    })

    lowest[quieter else at]
  })
}

// The cells' places, with a break in the middle of each long run that's louder than `limit`. The
// trend doesn't carry across one, so a hull that did could miss both sides.
fn parted_places(cells: [Cell], limit: F64) -> List<F64> {
  claim result.size == cells.size

  var breaks = List.filled(cells.size, 0.0)
  for run in runs.find(cells.map(cell => cell.loudness > limit)) {
    if run.size() >= shortest_parting { breaks[(run.start + run.end) / 2] = parting_length }
  }

  for at in 1..cells.size { breaks[at] += breaks[at - 1] }
  List.filled_by(cells.size, at => cells[at].place + breaks[at])
}
