import random

// Five peak widths of cells, with one sample each.
fn cells_of(height: fn(F64) -> F64, noise: F64 = 0.0) -> List<Cell> {
  var rng = random.new(3)
  List.filled_by(161, at => {
    place = F64(at) / 32.0
    Cell {
      place,
      height: height(place) + noise * rng.normal(),
      weight: 1.0,
      noise,
      is_anchor: false,
    }
  })
}

fn peak(place: F64) -> F64 {
  if 2.3 < place < 2.7 { 1.0 } else { 0.0 }
}

test "every method passes under a peak on a slope" {
  floor = draw(each(Method.all), cells_of(x => 0.1 * x + peak(x)), 32.0, true)
  for knot in floor.knots { expect knot.height.is_near(0.1 * knot.place, 0.1) }
}

fn arch(place: F64) -> F64 { place * (5.0 - place) / 6.25 }

test "every method follows an arch" {
  method = each(Method.all)
  floor = draw(method, cells_of(x => arch(x)), 32.0, true)

  // The trend straightens at its ends, and there a hull has to cut across the arch.
  tolerance = if method == :convex_hull { 0.03 } else { 0.02 }
  for knot in floor.knots { expect knot.height.is_near(arch(knot.place), tolerance) }
}

test "once the peaks are out, every method runs through the middle of the noise" {
  floor = draw(each(Method.all), cells_of(_ => 0.0, 1.0), 32.0, false)
  expect (floor.heights().sum() / 161.0).abs() < 0.25
}

test "an envelope passes through an anchor, even on top of a bump" {
  var cells = cells_of(x => peak(x))
  cells[80].is_anchor = true
  method = each(Method.rolling_minimum, Method.convex_hull)
  pinned = pin(method, cells, draw(method, cells, 32.0, false))

  // The whole floor is then lifted to the middle of the cells.
  expect pinned is some(floor) and 1.0 - 1e-12 <= floor.knots[80].height < 1.1
}

test "an envelope isn't pinned to an anchor that only noise has raised" {
  var cells = cells_of(_ => 0.0, 1.0)
  for edit cell in cells { cell.is_anchor = true }
  method = each(Method.all)
  expect pin(method, cells, draw(method, cells, 32.0, false)) is none
}
