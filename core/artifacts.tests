import random
import ./made_up { framed }
import ./samples { Trace }
import ./settings { Stretch }

// Each artifact's run and step, on a slope with something extra and with 400 to 599 declared empty.
fn found_in(extra: fn(Int) -> F64) -> List<(Run, F64?)> {
  var rng = random.new(each(0..5))
  values = List.filled_by(1001, at => 0.06 * F64(at) + extra(at) + 0.5 * rng.normal())
  frame = framed(Trace.from_values(values), [Stretch { from: 400.0, to: 599.0 }])
  find(frame).map(artifact => (artifact.run, artifact.step.map(step => step * frame.unit)))
}

test "bare floor has no artifact, whatever peaks are beside it" {
  expect found_in(at => if 380 <= at < 400 or 620 <= at < 630 { 50.0 } else { 0.0 }).is_empty()
}

test "a dip is left out, and the bare floor at its stretch's edges is kept" {
  expect found_in(at => if 490 <= at < 510 { -50.0 } else { 0.0 }) is [(run, some(_))]
    and 400 < run.start <= 490
    and 510 <= run.end < 600
}

test "a step is measured, even if its ramp fills the stretch" {
  ramp = each(1.0, 200.0)
  found = found_in(at => 300.0 * (0.5 + F64(at - 500) / ramp).clamp(0.0, 1.0))
  expect found is [(_, some(step))] and step.is_near(300.0, 6.0)
}
