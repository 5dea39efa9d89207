test "three terms give the parabola of least squares" {
  var fitter = Fitter.new([0.0, 1.0, 2.0, 3.0], [0.0, 0.0, 0.0, 20.0], [1.0, 1.0, 1.0, 1.0])
  for _ in 0..3 { fitter.add_term() }
  for at, miss in [-1.0, 3.0, -3.0, 1.0] { expect fitter.misses[at].is_near(miss, 1e-12) }
  expect fitter.variance.is_near(3.0, 1e-12)
}

test "a polynomial is carried through the points that have no weight, but less surely" {
  places = List.filled_by(100, at => F64(at).pow(1.5))
  bumps = List.filled_by(100, at => if at >= 80 { 7.0 } else { 0.0 })
  heights = List.filled_by(100, at => (places[at] / 500.0 - 1.0).powi(5) + bumps[at])
  var fitter = Fitter.new(places, heights, bumps.map(bump => if bump == 0.0 { 1.0 } else { 0.0 }))
  for _ in 0..6 { fitter.add_term() }
  for at, bump in bumps { expect fitter.misses[at].is_near(bump, 1e-9) }
  expect fitter.variance > 100.0
}
