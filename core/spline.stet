// Cubic smoothing splines, fitted by Reinsch's method in time proportional to the number of points.
// Unlike a smoother on an even grid, they stay well conditioned across long gaps.

// `bend` is the second derivative, which is 0 at the first and last knots.
pub data Knot { place: F64, height: F64, bend: F64 = 0.0 }

// A cubic between each pair of knots, and a straight line beyond the ends.
pub data Spline { knots: List<Knot> } where not knots.is_empty()

// One row of a symmetric system with five diagonals: the entries from the diagonal rightward, and
// the right-hand side.
data Row { diagonal: F64, next: F64, after_next: F64, target: F64 }

// Returns the curve that minimizes the weighted squared misses, plus `stiffness` times the integral
// of its squared bend. The places have to rise, and the weights have to be positive. `firmness` may
// give a factor for the stiffness at each place, and between two places the greater one holds.
pub fn fit(
  places: [F64],
  heights: [F64],
  weights: [F64],
  stiffness: F64,
  firmness: [F64] = [],
) -> Spline {
  require not places.is_empty(), heights.size == places.size, weights.size == places.size
  require firmness.is_empty() or firmness.size == places.size
  claim result.knots.size == places.size

  size = places.size
  var knots = List.filled_by(size, at => Knot { place: places[at], height: heights[at] })
  if size < 3 { return Spline { knots } }

  // How readily the curve leaves each point.
  slack = weights.map(weight => stiffness / weight)

  // For each inner knot, the coefficients that give its change of slope from three heights.
  stencils = List.filled_by(size - 2, at => {
    (left, right) = (1.0 / (places[at + 1] - places[at]), 1.0 / (places[at + 2] - places[at + 1]))
    [left, -left - right, right]
  })

  var rows = List<Row>()
  for at, stencil in stencils {
    (left, right) = firmness_beside(firmness, at + 1)
    (before, after) = (places[at + 1] - places[at], places[at + 2] - places[at + 1])
    give = if left == right {
      (places[at + 2] - places[at]) / left
    } else {
      before / left + after / right
    }

    var row = Row { diagonal: give / 3.0, next: 0.0, after_next: 0.0, target: 0.0 }

    for k in 0..3 {
      row.diagonal += stencil[k] * stencil[k] * slack[at + k]
      row.target += stencil[k] * heights[at + k]
    }

    if stencils.get(at + 1) is some(other) {
      row.next = after / right / 6.0
      for k in 1..3 { row.next += stencil[k] * other[k - 1] * slack[at + k] }
    }

    if stencils.get(at + 2) is some(other) {
      row.after_next = stencil[2] * other[0] * slack[at + 2]
    }

    rows.push(row)
  }

  // The bend jumps where the firmness does. A knot has only one, so it takes the firmer side's.
  for at, moment in solve(rows) {
    (left, right) = firmness_beside(firmness, at + 1)
    knots[at + 1].bend = moment / max(left, right)
    for k in 0..3 {
      knots[at + k].height -= slack[at + k] * stencils[at][k] * moment
    }
  }

  Spline { knots }
}

// The firmness on each side of an inner place.
fn firmness_beside(firmness: [F64], at: Size) -> (F64, F64) {
  require at > 0, firmness.is_empty() or at + 1 < firmness.size

  if firmness.is_empty() { return (1.0, 1.0) }
  (max(firmness[at - 1], firmness[at]), max(firmness[at], firmness[at + 1]))
}

// Straight lines from each knot to the next. The places must not fall.
pub fn join(take knots: List<Knot>) -> Spline {
  require not knots.is_empty()

  // Samples that are very close, beside a peak's width or their distance from the first, count as
  // one place. The slope between them could be infinite.
  knots.dedup_by(knot => 1.0 + knot.place)
  Spline { knots }
}

// Gaussian elimination, which needs no pivoting because the system is positive definite.
fn solve(take rows: List<Row>) -> List<F64> {
  claim result.size == old rows.size

  size = rows.size
  for at in 0..size {
    Row { diagonal, next, after_next, target } = rows[at]
    if edit rows.get(at + 1) is some(below) {
      below.diagonal -= next / diagonal * next
      below.next -= next / diagonal * after_next
      below.target -= next / diagonal * target
    }

    if edit rows.get(at + 2) is some(below) {
      below.diagonal -= after_next / diagonal * after_next
      below.target -= after_next / diagonal * target
    }
  }

  var answers = List.filled(size, 0.0), next = 0.0, after_next = 0.0
  for at, row in reverse rows {
    answers[at] = (row.target - row.next * next - row.after_next * after_next) / row.diagonal
    after_next = next
    next = answers[at]
  }

  answers
}

// The curve's height at each of its knots.
pub fn Spline.heights(self) -> List<F64> { @knots.map(knot => knot.height) }

// The curve's height at each of the places, which must not fall.
pub fn Spline.heights_at(self, places: [F64]) -> List<F64> {
  claim result.size == places.size

  if @knots.size == 1 { return List.filled(places.size, @knots[0].height) }
  var heights = List<F64>(), left = 0
  for place in places {
    while left + 2 < @knots.size and @knots[left + 1].place <= place { left += 1 }
    heights.push(height_between(@knots[left], @knots[left + 1], place))
  }

  heights
}

// A place outside the two knots is beyond an end of the curve.
fn height_between(left: Knot, right: Knot, place: F64) -> F64 {
  (width, after, before) = (right.place - left.place, place - left.place, right.place - place)
  on_line = left.height + (right.height - left.height) * (after / width)
  if after < 0.0 { return on_line - after * width * right.bend / 6.0 }
  if before < 0.0 { return on_line - before * width * left.bend / 6.0 }
  bends = (1.0 + after / width) * right.bend + (1.0 + before / width) * left.bend
  on_line - after * before * bends / 6.0
}
