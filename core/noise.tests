import random

fn evenly(values: [F64]) -> F64 {
  estimate(List.filled_by(values.size, at => F64(at)), values, List.filled(values.size, false))
}

test "noise is measured through steep drift and tall peaks, at uneven spacing" {
  var rng = random.new(each(0..5)), positions = List<F64>(), values = List<F64>(), x = 0.0
  for at in 0..4000 {
    x += 0.1 + rng.float()
    peak = if at % 200 == 100 { 5000.0 } else { 0.0 }
    positions.push(x)
    values.push(40.0 * x + peak + 2.0 * rng.normal())
  }

  expect estimate(positions, values, List.filled(4000, false)).is_near(2.0, 0.2)
}

test "a crowded trace's noise comes from its empty stretch" {
  var rng = random.new(1)
  values =
    List.filled_by(2000, at => rng.normal() + if at < 600 { 0.0 } else { F64(at % 2) * 50.0 })
  positions = List.filled_by(2000, at => F64(at))
  expect evenly(values) > 10.0
  expect estimate(positions, values, List.filled_by(2000, at => at < 600)).is_near(1.0, 0.2)
}

test "a digitizer that mostly repeats itself still has rounding noise" {
  values = List.filled_by(200, at => if at % 20 == 10 { 101.0 } else { 100.0 })
  expect evenly(values).is_near(0.2887, 0.0001)
}

test "a clean line has no noise, and nor has one clean spike" {
  expect evenly(List.filled_by(50, at => 3.0 * F64(at))) == 0.0
  expect evenly(List.filled_by(50, at => if at == 20 { 5.0 } else { 0.0 })) == 0.0
}

fn declared_until(values: [F64], end: Int) -> F64 {
  estimate(
    List.filled_by(values.size, at => F64(at)),
    values,
    List.filled_by(values.size, at => at < end),
  )
}

test "an empty stretch that's loud or blank doesn't give the noise, however long it is" {
  var rng = random.new(1)
  (gain, end) = (each(0.0, 100.0), each(60, 1700))
  values = List.filled_by(2000, at => rng.normal() * if at < end { gain } else { 1.0 })
  expect declared_until(values, end).is_near(1.0, 0.2)
}

test "a crowded trace's noise comes from the quiet part of its empty stretch" {
  var rng = random.new(1)
  values =
    List.filled_by(2000, at => rng.normal() + if at < 200 { 0.0 } else { F64(at % 2) * 50.0 })
  expect declared_until(values, 600).is_near(1.0, 0.2)
}

test "a clean stretch beside clean, crowded peaks has no noise" {
  values = List.filled_by(1000, at => if at < 100 { 0.0 } else { 1.0 - (F64(at) / 2.0).cos() })
  expect declared_until(values, 100) == 0.0
}

test "an artifact doesn't hide a digitizer's steps" {
  values = List.filled_by(400, at => {
    if at < 30 { F64(at).sqrt() } else if at % 20 == 10 { 101.0 } else { 100.0 }
  })

  expect declared_until(values, 30).is_near(0.2887, 0.0001)
}
