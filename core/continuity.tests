import random
import ./made_up { framed }
import ./samples { Trace }
import ./settings { Stretch }

const stretch = Run { start: 480, end: 520 }

// A wave, plus something extra, with the stretch declared empty.
fn frame_of(extra: fn(Int) -> F64) -> Frame {
  var rng = random.new(each(0..3))
  noise = each(0.0, 0.5)
  values =
    List.filled_by(1001, at => 20.0 * (0.006 * F64(at)).sin() + extra(at) + noise * rng.normal())
  framed(Trace.from_values(values), [Stretch { from: 480.0, to: 519.0 }])
}

fn runs_through(frame: Frame, is_raised: fn(Int) -> Bool) -> Bool {
  survey = Survey.new(frame, List.filled_by(1001, at => is_raised(at)))
  (before, after) = (survey.cells_in(frame, 200, 480), survey.cells_in(frame, 520, 800))
  survey.runs_through(frame, before, stretch, after)
}

test "the floor runs through a bare stretch, even with a peak right beside it" {
  height = each(0.0, 100.0)
  frame = frame_of(at => if 520 <= at < 540 { height } else { 0.0 })
  expect runs_through(frame, at => 520 <= at < 540)
}

test "it doesn't run through a spike, a plateau or a step" {
  (start, end) = each((500, 502), (480, 520), (500, 1001))
  height = each(-6.0, 6.0)
  expect not runs_through(frame_of(at => if start <= at < end { height } else { 0.0 }), _ => false)
}

test "a step is measured across a stretch, on a bent background" {
  step = each(0.0, -8.0, 500.0)
  frame = frame_of(at => if at >= 500 { step } else { 0.0 })
  survey = Survey.new(frame, List.filled(1001, false))
  (before, after) = (survey.cells_in(frame, 200, 480), survey.cells_in(frame, 520, 800))
  found = survey.best_step(before, after, 1)
  expect (found * frame.unit).is_near(step, 1.5)
  expect survey.joins(before, [], lowered(after, found))
}

// The next artifact may be close on one side, and leave little floor to go by.
test "a bend isn't taken for a step, however unevenly the floor lies about a gap" {
  step = each(0.0, 3.0)
  var wrong = 0
  for seed in 0..100 {
    var rng = random.new(seed)
    (gap, noise) = (300 + rng.below(300), 0.01 + 0.09 * rng.float())
    values = List.filled_by(1001, at => {
      arch = 80.0 * (-0.5 * (F64(at - 450) / 250.0).powi(2)).exp()
      arch + noise * rng.normal() + if at > gap { step } else { 0.0 }
    })

    frame = framed(Trace.from_values(values), [Stretch { from: F64(gap), to: F64(gap) }])
    survey = Survey.new(frame, List.filled(1001, false))
    before = survey.cells_in(frame, gap - 20 - rng.below(40), gap)
    after = survey.cells_in(frame, gap + 1, gap + 8 + rng.below(14))
    if (survey.best_step(before, after, 30) == 0.0) != (step == 0.0) { wrong += 1 }
  }

  expect wrong <= 2
}
