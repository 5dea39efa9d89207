import random

// Five peak widths of cells, with one sample each.
fn cells_of(height: fn(F64) -> F64, noise: F64 = 0.0) -> List<Cell> {
  var rng = random.new(3)
  List.filled_by(161, at => {
    place = F64(at) / 32.0
    Cell {
      place,
      height: height(place) + noise * rng.normal(),
      weight: 1.0,
      noise,
      is_anchor: false,
    }
  })
}

fn peak(place: F64) -> F64 {
  if 2.3 < place < 2.7 { 1.0 } else { 0.0 }
}

test "every method passes under a peak on a slope" {
  floor = draw(each(Method.all), cells_of(x => 0.1 * x + peak(x)), 32.0, true)
  for knot in floor.knots { expect knot.height.is_near(0.1 * knot.place, 0.1) }
}

fn arch(place: F64) -> F64 { place * (5.0 - place) / 6.25 }

test "every method follows an arch" {
  method = each(Method.all)
  floor = draw(method, cells_of(x => arch(x)), 32.0, true)

  // The trend straightens at its ends, and there a hull has to cut across the arch.
  tolerance = if method == :convex_hull { 0.03 } else { 0.02 }
  for knot in floor.knots { expect knot.height.is_near(arch(knot.place), tolerance) }
}

test "once the peaks are out, every method runs through the middle of the noise" {
  floor = draw(each(Method.all), cells_of(_ => 0.0, 1.0), 32.0, false)
  expect (floor.heights().sum() / 161.0).abs() < 0.25
}

// An envelope touches the first cell, and the whole of it is then lifted to the middle of the
// cells. This checks that it was, and returns by how much.
fn lift_of(floor: Spline, cells: [Cell]) -> F64 {
  gaps = List.filled_by(cells.size, at => cells[at].height - floor.knots[at].height)
  expect gaps.sorted_by(gap => gap)[gaps.size / 2].is_near(0.0, 1e-12)
  floor.knots[0].height - cells[0].height
}

test "an envelope passes through an anchor, even on top of a bump" {
  var cells = cells_of(x => peak(x))
  cells[80].is_anchor = true

  // The hull sags on both sides of the pin, so it's lifted a little. The rolling minimum isn't.
  (method, most_lift) = each((Method.rolling_minimum, 0.0), (Method.convex_hull, 0.0521))
  floor = pin(method, cells, draw(method, cells, 32.0, false)) else panic("it wasn't pinned")
  lift = lift_of(floor, cells)
  expect floor.knots[80].height.is_near(1.0 + lift, 1e-12)
  expect -1e-12 <= lift <= most_lift + 1e-12
}

type CellIndex = Int where 0 <= it <= 160

test "before its lift, an envelope meets each anchor to within the depth of the noise" (
  anchors: List<CellIndex>,
  is_noisy: Bool,
) {
  noise = if is_noisy { 0.01 } else { 0.0 }
  var cells = cells_of(x => arch(x) + peak(x), noise)
  for at in anchors + [80] { cells[at].is_anchor = true }

  method = each(Method.rolling_minimum, Method.convex_hull)
  floor = pin(method, cells, draw(method, cells, 32.0, false)) else panic("it wasn't pinned")
  lift = lift_of(floor, cells)
  for at, cell in cells {
    gap = cell.height - (floor.knots[at].height - lift)
    expect gap >= -1e-12
    if cell.is_anchor { expect gap <= 3.0 * noise + 1e-12 }
  }
}

test "an envelope isn't pinned to an anchor that only noise has raised" {
  var cells = cells_of(_ => 0.0, 1.0)
  for edit cell in cells { cell.is_anchor = true }
  method = each(Method.all)
  expect pin(method, cells, draw(method, cells, 32.0, false)) is none
}
