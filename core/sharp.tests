import random
import ./made_up { bell, framed }
import ./samples { Trace }
import ./settings { Stretch }

fn frame_of(value_at: fn(F64) -> F64, empty: [Stretch] = []) -> Frame {
  var rng = random.new(1)
  values = List.filled_by(1001, at => value_at(F64(at)) + rng.normal())
  framed(Trace.from_values(values), empty)
}

fn peaks_in(frame: Frame, threshold: F64 = 5.0) -> List<Peak> {
  find(frame, frame.is_empty, threshold)
}

test "a peak's floor is the true one, however close it is to a tall step" {
  center = each(100, 470, 530)
  frame = frame_of(x => 50.0 * bell(x, F64(center), 4.0) + if x > 500.0 { 1e5 } else { 0.0 })
  expect peaks_in(frame) is [peak]
    and peak.core.start <= center < peak.core.end
    and frame.value_of(peak.floor_at(center)).is_near(if center > 500 { 1e5 } else { 0.0 }, 1.0)
}

test "two peaks that overlap are bridged together" {
  frame = frame_of(x => 50.0 * bell(x, 500.0, 3.0) + 2000.0 * bell(x, 518.0, 3.0))
  peaks = peaks_in(frame)
  expect peaks.size == 2 and peaks.all(peak => frame.value_of(peak.floor_at(509)).abs() < 1.0)
}

test "a peak isn't clear if it's low, under the threshold or declared empty" {
  expect peaks_in(frame_of(x => 5.0 * bell(x, 500.0, 4.0)), 1.0).is_empty()
  expect peaks_in(frame_of(x => 50.0 * bell(x, 500.0, 4.0)), 60.0).is_empty()
  expect peaks_in(frame_of(x => 50.0 * bell(x, 500.0, 4.0), [Stretch { from: 480.0, to: 520.0 }]))
    .is_empty()
}

test "the swells of smoothed noise are hardly ever peaks" {
  length = each(3, 6, 10)
  var found = 0
  for seed in 0..50 {
    var rng = random.new(seed)
    plain = List.filled_by(1020, _ => rng.normal())
    values = List.filled_by(1001, at => plain[at..at + length].sum())
    found += peaks_in(framed(Trace.from_values(values))).size
  }

  expect found <= 1
}
