import random

test "with no stiffness it's the natural spline through the points" {
  curve = fit([0.0, 1.0, 2.0], [0.0, 1.0, 0.0], [1.0, 1.0, 1.0], 0.0)
  expect curve.heights_at([-1.0, 0.0, 0.5, 1.0, 1.5, 3.0]) == [-1.5, 0.0, 0.6875, 1.0, 0.6875, -1.5]
}

test "with great stiffness it's the line of least squares" {
  curve = fit([0.0, 1.0, 2.0, 3.0], [0.0, 2.0, 1.0, 3.0], [1.0, 1.0, 1.0, 1.0], 1e9)
  for at, height in curve.heights() { expect height.is_near(0.3 + 0.8 * F64(at), 1e-6) }
}

test "one point gives a level, and two give a line" {
  expect fit([1.0], [5.0], [1.0], 1.0).heights_at([0.0, 9.0]) == [5.0, 5.0]
  expect fit([1.0, 2.0], [5.0, 7.0], [1.0, 1.0], 1.0).heights_at([0.0, 3.0]) == [3.0, 9.0]
}

// These two conditions define the best curve, whatever method found it.
test "its slope is continuous, and each point's pull balances the jump in its third derivative" {
  var rng = random.new(each(0..10)), x = 0.0
  places = List.filled_by(30, _ => {
    x += 0.2 + rng.float()
    x
  })

  heights = List.filled_by(30, _ => rng.normal())
  weights = List.filled_by(30, _ => 0.1 + rng.float())
  curve = fit(places, heights, weights, 3.0)
  for at, knot in curve.knots {
    jump = third_derivative(curve, at) - third_derivative(curve, at - 1)
    expect (weights[at] * (heights[at] - knot.height)).is_near(3.0 * jump, 1e-9)

    near = curve.heights_at([knot.place - 1e-6, knot.place, knot.place + 1e-6])
    expect (near[1] - near[0]).is_near(near[2] - near[1], 1e-10)
  }
}

test "where the weights and the firmness are both far greater, the curve ignores the rest" {
  var rng = random.new(each(0..5))
  places = List.filled_by(40, at => F64(at))
  heights = places.map(x => rng.normal() * if x < 20.0 { 1.0 } else { 100.0 })
  firmness = places.map(x => if x < 20.0 { 1e10 } else { 1.0 })
  whole = fit(places, heights, firmness, 30.0, firmness)
  alone = fit(places[..20], heights[..20], List.filled(20, 1.0), 30.0)
  between = List.filled_by(39, at => 0.5 * F64(at))
  expected = alone.heights_at(between)
  for at, height in whole.heights_at(between) { expect height.is_near(expected[at], 1e-5) }
}

fn third_derivative(curve: Spline, piece: Int) -> F64 {
  left = curve.knots.get(piece) else return 0.0
  right = curve.knots.get(piece + 1) else return 0.0
  (right.bend - left.bend) / (right.place - left.place)
}
