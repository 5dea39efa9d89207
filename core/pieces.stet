// Fits a floor around the artifacts in a trace, so that what they hold can't move it. This is the
// first of the layers in fitting.stet.

import ./floor { Floor, is_floor_of }
import ./frame { Frame }
import ./runs { Run }
import ./spline { Knot }

// The samples in an empty stretch that aren't bare floor, with any that have spilled out of it.
pub data Artifact {
  run: Run,

  // How much higher the floor comes out than it went in. If this is none, the two sides don't join
  // up, and each is fitted as a trace of its own.
  step: F64?,
}

// One curve that had to climb a step would miss on both sides, and so would two curves that ended
// there, if the background is bent. So the steps are taken out for the fit, and then put back.
// `fit_piece` is given each part of the trace that joins up, without its artifacts.
pub fn fit_around(
  frame: Frame,
  artifacts: [Artifact],
  fit_piece: fn(take Frame) -> Floor,
) -> Floor {
  require artifacts.all(artifact => artifact.run.end <= frame.places.size)
  claim is_floor_of(result, frame)
  claim every at, is_raised in result.is_raised {
    not (is_raised and is_in_artifact(artifacts, at))
  }

  if artifacts.is_empty() { return fit_piece(frame) }

  size = frame.places.size
  is_fitted = outside(artifacts, size)
  var is_joined = List.filled(size, true), shifts = List.filled(size, 0.0)
  for Artifact { run, step } in artifacts {
    shifts[run.start] = step else 0.0
    is_joined[run.start..run.end].fill(step is not none)
  }

  for at in 1..size { shifts[at] += shifts[at - 1] }

  var whole = Floor.blank(size)
  for piece in runs.find(is_joined) {
    invariant every at in 0..size { is_fitted[at] or not whole.is_raised[at] }

    samples = piece.samples_where(at => is_fitted[at])
    if samples.is_empty() { continue }
    var part = frame.select(samples)
    part.skipped_before = samples[0] - piece.start
    part.skipped_after = piece.end - 1 - samples[samples.size - 1]
    for number, at in samples { part.heights[number] -= shifts[at] }
    whole.put(samples, fit_piece(part))
  }

  for at, shift in shifts { whole.heights[at] += shift }
  Floor {
    heights: bridged(frame, whole.heights, is_fitted),
    is_raised: frame.unless_empty(whole.is_raised),
  }
}

// Whether each sample is outside all of the artifacts.
pub fn outside(artifacts: [Artifact], size: Size) -> List<Bool> {
  require artifacts.all(artifact => artifact.run.end <= size)
  claim result.size == size
  claim every at in 0..size { result[at] != is_in_artifact(artifacts, at) }

  var is_outside = List.filled(size, true)
  for artifact in artifacts {
    for at in artifact.run.start..artifact.run.end { is_outside[at] = false }
  }

  is_outside
}

// Carries a floor straight across the samples that weren't fitted.
fn bridged(frame: Frame, fitted: [F64], is_fitted: [Bool]) -> List<F64> {
  require fitted.size == frame.places.size, is_fitted.size == frame.places.size
  claim result.size == frame.places.size

  knots = runs.marked(is_fitted).map(at => Knot { place: frame.places[at], height: fitted[at] })
  var heights = if knots.is_empty() {
    copy frame.heights
  } else {
    spline.join(knots).heights_at(frame.places)
  }

  // Across an artifact at an end, the floor keeps its last slope, which may be only noise.
  (lowest, highest) = frame.floor_limits()
  for at in 0..heights.size {
    if not is_fitted[at] { heights[at] = min(max(heights[at], lowest), highest) }
  }

  heights
}

pub spec fn is_in_artifact(artifacts: [Artifact], at: Int) -> Bool {
  any artifact in artifacts { artifact.run.start <= at < artifact.run.end }
}
