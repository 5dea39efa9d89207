import random
import ./made_up { bell, framed }
import ./samples { Trace }

fn frame_of(value_at: fn(F64) -> F64) -> Frame {
  var rng = random.new(1)
  framed(Trace.from_values(List.filled_by(1001, at => value_at(F64(at)) + rng.normal())))
}

test "a peak is spotted once, at about its height, even on a steep dome or close to an end" {
  (center, width, dome) = (each(25.0, 500.0, 975.0), each(1.0, 5.0), each(0.0, 3000.0))
  frame = frame_of(x => 50.0 * bell(x, center, width) - dome * (x / 500.0 - 1.0).powi(2))
  expect find(frame, 10.0) is [spot]
    and F64(spot.top.start) <= center < F64(spot.top.end)
    and (spot.height * frame.unit).is_near(50.0, 15.0)
}

test "a sharp peak and the broad one that it stands on are both spotted" {
  frame = frame_of(x => 50.0 * bell(x, 500.0, 2.0) + 50.0 * bell(x, 500.0, 20.0))
  expect find(frame, 10.0).size == 2
}

test "a corner or a dome isn't a spot" {
  height = each(100.0, 1e6)
  expect find(frame_of(x => -height * (x / 500.0 - 1.0).abs()), 10.0).is_empty()
  expect find(frame_of(x => height * bell(x, 400.0, 250.0)), 10.0).is_empty()
}

test "smoothed noise is told from plain noise, even beside a tall hump" {
  var rng = random.new(2)
  (plain, length) = (List.filled_by(1020, _ => rng.normal()), each(1, 3, 10))
  hump = each(0.0, 10_000.0)
  values =
    List.filled_by(1001, at => plain[at..at + length].sum() + hump * bell(F64(at), 500.0, 50.0))
  frame = framed(Trace.from_values(values))
  expect has_smoothed_noise(frame, List.filled(1001, false)) == (length > 1)
}

test "a row of steps doesn't make plain noise seem smoothed" {
  frame = frame_of(x => 100.0 * (x / 40.0).floor())
  expect not has_smoothed_noise(frame, List.filled(1001, false))
}
