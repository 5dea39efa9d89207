import random
import ./made_up { bell, framed }
import ./samples { Trace }
import ./settings { Stretch }

test "every method finds the floor under a narrow and a broad peak" {
  var rng = random.new(each(0..5))
  drift = List.filled_by(1000, at => 100.0 * (F64(at) / -330.0).exp())
  trace = Trace.from_values(List.filled_by(1000, at => {
    drift[at] + 60.0 * bell(F64(at), 200.0, 4.0) + 30.0 * bell(F64(at), 600.0, 25.0) + rng.normal()
  }))

  frame = framed(trace)
  floor = fit(frame, each(Method.all), 5.0)
  expect runs.find(floor.is_raised).size == 2 and floor.is_raised[200] and floor.is_raised[600]
  for at in [200, 400, 600] {
    expect frame.value_of(floor.heights[at]).is_near(drift[at], 1.5)
  }
}

test "a region has next to no weight and its flanks have little, unless they're declared empty" {
  trace = Trace.from_values(List.filled(12, 0.0))
  frame = framed(trace, [Stretch { from: 8.0, to: 8.0 }])
  weights = weigh(frame, List.filled_by(12, at => 4 <= at < 8))
  expect weights == [1.0, 1.0, 0.01, 0.01, 1e-12, 1e-12, 1e-12, 1e-12, 1.0, 0.01, 1.0, 1.0]
}
