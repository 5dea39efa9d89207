import ./fitting { fit }
import ./made_up { framed }
import ./methods { Method }
import ./samples { Trace }
import ./settings { Options, Stretch }

// A slope with a peak of 5 at 150. It holds junk from 90 to 109, and is then changed by `after`.
fn frame_of(after: fn(F64) -> F64) -> Frame {
  values = List.filled_by(200, at => {
    if 90 <= at < 110 { return -900.0 }
    0.1 * F64(at)
      + (if at == 150 { 5.0 } else { 0.0 })
      + if at >= 110 { after(F64(at)) } else { 0.0 }
  })

  framed(Trace.from_values(values), [Stretch { from: 90.0, to: 109.0 }], Options { noise: 0.1 })
}

fn expect_just_the_peak(frame: Frame, step: F64?) {
  fitted = fit(frame, [Artifact { run: Run { start: 90, end: 110 }, step }], each(Method.all), 5.0)
  expect runs.find(fitted.is_raised) == [Run { start: 150, end: 151 }]
  for at in [0, 89, 110, 199] { expect fitted.heights[at].is_near(frame.heights[at], 0.001) }
}

test "the floor passes over an artifact, and takes its step" {
  step = each(0.0, -40.0, 40.0)
  frame = frame_of(_ => step)
  expect_just_the_peak(frame, step / frame.unit)
}

test "sides that don't join up are fitted apart" {
  expect_just_the_peak(frame_of(x => 300.0 - 2.0 * x), none)
}

test "with every sample left out, the floor is the trace" {
  frame = frame_of(_ => 0.0)
  everything = Artifact { run: Run { start: 0, end: 200 }, step: 0.0 }
  expect fit(frame, [everything], :convex_hull, 5.0).heights == frame.heights
}
