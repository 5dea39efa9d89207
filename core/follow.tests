import random

fn noisy(truth: [F64]) -> List<F64> {
  var rng = random.new(each(0..5))
  truth.map(value => value + rng.normal())
}

test "noise alone leaves the background on the floor" {
  floor = List.filled_by(each(1, 2, 11, 100), at => 3.0 * F64(at))
  for at, value in background(noisy(floor), floor, floor.map(_ => 1.0)) {
    expect value.is_near(floor[at], 1e-9)
  }
}

test "a step of any height is followed, sample for sample" {
  height = each(-1e300, 30.0, 1e4)
  truth = List.filled_by(100, at => if at < 40 { 0.0 } else { height })
  for at, value in background(noisy(truth), List.filled(100, 0.0), List.filled(100, 1.0)) {
    expect value.is_near(truth[at], 4.0)
  }
}

test "a broad bump is followed, though it's no higher than the noise" {
  truth = List.filled_by(4000, at => if 1000 <= at < 3000 { 1.0 } else { 0.0 })
  followed = background(noisy(truth), List.filled(4000, 0.0), List.filled(4000, 1.0))
  expect followed[2000].is_near(1.0, 0.25) and followed[100].is_near(0.0, 0.25)
}

test "a small spike is followed where it's quiet, and louder noise beside it isn't" {
  noise = List.filled_by(200, at => if at < 100 { 0.01 } else { 10.0 })
  unit = noisy(List.filled(200, 0.0))
  values = List.filled_by(200, at => noise[at] * unit[at] + if at == 90 { 1.0 } else { 0.0 })
  followed = background(values, List.filled(200, 0.0), noise)
  for at in 0..100 { expect followed[at].is_near(values[at], 0.05) }
  expect followed[100..].count(value => value.abs() > 5.0) <= 2
}

expect background([1.0, 7.0, 2.0], [0.0, 0.0, 0.0], [0.0, 0.0, 0.0]) == [1.0, 7.0, 2.0]
