import random
import ./made_up { bell, framed }
import ./samples { Trace }

fn tails_of(noise: F64, value_at: fn(F64) -> F64) -> List<SteepWindow> {
  var rng = random.new(1)
  values = List.filled_by(1001, at => value_at(F64(at)) + noise * rng.normal())
  find(framed(Trace.from_values(values)))
}

test "a tail is found at its own end, whichever way it points" {
  (height, is_first) = (each(100.0, -100.0, 1e6), each(true, false))
  expect tails_of(1.0, x => height * (-(if is_first { x } else { 1000.0 - x }) / 10.0).exp())
      is [steep]
    and steep.ends == SteepEnds { is_first_steep: is_first, is_last_steep: not is_first }
    and 0.0 < steep.cut < 1.0
}

test "a gentle floor has no steep end, however tall it is" {
  (height, noise) = (each(100.0, 1e8), each(0.0, 1.0))
  expect tails_of(noise, x => height * (x / 500.0 - 1.0).powi(2)).is_empty()
  expect tails_of(noise, x => height * bell(x, 400.0, 300.0)).is_empty()
  expect tails_of(noise, x => height * (-x / 300.0).exp()).is_empty()
}

test "the foot of a whole peak isn't a tail, on a floor that rises or falls" {
  (slope, noise, width) = (each(-0.06, 0.0, 0.06), each(0.0, 0.01, 1.0), each(8.0, 22.0))
  center = width * each(3.0, 5.0, 7.0)
  expect tails_of(noise, x => slope * x + 30.0 * bell(x, center, width)).is_empty()
}
