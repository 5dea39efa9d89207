// Runs the three methods on a frame, and turns their floors into backgrounds of the trace itself.

import ./artifacts
import ./counts
import ./fitting
import ./floor { Floor }
import ./follow
import ./frame { Frame }
import ./methods { ByMethod, Method }
import ./runs
import ./samples { Trace }

// What one method makes of the trace, in the trace's own units.
pub data Outcome { background: List<F64>, corrected: List<F64>, is_raised: List<Bool> }

pub spec fn Outcome.is_of(self, trace: Trace, frame: Frame) -> Bool {
  size = trace.values.size
  @background.size == size
    and @corrected.size == size
    and @is_raised.size == size
    and frame.places.size == size
    and (every at in 0..size {
      identical(@corrected[at], trace.values[at] - @background[at])
    })
    and every at in 0..size {
      (not @is_raised[at] or frame.is_dead[at] or not frame.is_empty[at])
        and (if frame.is_counted() { frame.is_empty[at] or not @background[at] < 0.0 })
    }
}

// The floors are fitted as if the dead samples had never been measured.
pub fn fit_all(trace: Trace, frame: Frame, threshold: F64) -> ByMethod<Outcome> {
  require trace.values.size == frame.places.size, frame.is_dead.has(false)
  claim every method: Method { result.under(method).is_of(trace, frame) }

  live = runs.unmarked(frame.is_dead)
  var alive = frame.select(live)
  if alive.is_counted() { weigh_counts(edit alive, threshold) }
  left_out = artifacts.find(alive)
  var is_followed = copy alive.is_empty
  for artifact in left_out {
    for at in artifact.run.start..artifact.run.end { is_followed[at] = true }
  }

  followed = runs.find(is_followed).map(run => copy live[run.start..run.end])
  fitted = fitting.fit_all(alive, left_out, threshold)
  floors = ByMethod.of(method => fitted.under(method).with_dead_samples(frame, live))
  smoothest = floors.asymmetric_smoothing
  ByMethod.of(method => Outcome.new(trace, frame, followed, floors.under(method), smoothest))
}

// The noise of counts follows from their background, which takes the noise to fit. So a rough guess
// gives a first fit, and that gives the noise for all three methods.
fn weigh_counts(edit frame: Frame, threshold: F64) {
  require frame.is_counted()

  guess = counts.guess_background(frame, frame.readings)
  frame.vary_noise(guess.map(mean => counts.noise_on(mean, frame.one_count)))
  first = fitting.fit(frame, artifacts.find(frame), :asymmetric_smoothing, threshold)
  frame.vary_noise(
    first.heights.map(height => counts.noise_on(frame.value_of(height), frame.one_count))
  )
}

// `followed` has the samples of each empty stretch, with any spills. There are no peaks there for
// the methods to differ over, so the background starts from the smoothest of their floors.
fn Outcome.new(
  trace: Trace,
  frame: Frame,
  followed: [List<Size>],
  floor: Floor,
  smoothest: Floor,
) -> Outcome {
  require trace.values.size == frame.places.size
  require followed.all(samples => samples.all(at => at < frame.places.size))
  require floor.heights.size == frame.places.size, smoothest.heights.size == frame.places.size
  claim if frame.is_counted() {
    every at, mean in result.background { frame.is_empty[at] or not mean < 0.0 }
  }

  var background = floor.heights.map(height => frame.value_of(height))
  for samples in followed {
    values = samples.map(at => trace.values[at])
    beneath = samples.map(at => frame.value_of(smoothest.heights[at]))
    smoothed = if frame.is_counted() {
      counts.follow_background(values, beneath, frame.one_count)
    } else {
      follow.background(values, beneath, samples.map(at => frame.noise_at(at) * frame.unit.abs()))
    }

    for number, value in smoothed { background[samples[number]] = value }
  }

  // A mean count isn't negative, though a curve through a stretch of zeros can be.
  if frame.is_counted() {
    for at, value in trace.values {
      if not (value < 0.0 and frame.is_empty[at]) { background[at] = max(background[at], 0.0) }
    }
  }

  Outcome {
    corrected: List.filled_by(background.size, at => trace.values[at] - background[at]),
    background,
    is_raised: floor.is_raised,
  }
}
