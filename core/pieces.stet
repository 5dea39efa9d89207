// Fits a floor around the artifacts in a trace, so that what they hold can't move it.

import ./floor { Floor }
import ./frame { Frame }
import ./methods { Method }
import ./runs { Run }
import ./spline { Knot }
import ./windows

// The samples in an empty stretch that aren't bare floor, with any that have spilled out of it.
pub data Artifact {
  run: Run,

  // How much higher the floor comes out than it went in. If this is none, the two sides don't join
  // up, and each is fitted as a trace of its own.
  step: F64?,
}

// One curve that had to climb a step would miss on both sides, and so would two curves that ended
// there, if the background is bent. So the steps are taken out for the fit, and then put back.
pub fn fit(
  frame: Frame,
  artifacts: [Artifact],
  method: Method,
  threshold: F64,
  may_have_dome: Bool = true,
) -> Floor {
  require artifacts.all(artifact => artifact.run.end <= frame.places.size)
  claim result.heights.size == frame.places.size
  claim every at, is_raised in result.is_raised { not (is_raised and frame.is_empty[at]) }
  claim every at, is_raised in result.is_raised {
    not (is_raised and is_in_artifact(artifacts, at))
  }

  if artifacts.is_empty() { return windows.fit(frame, method, threshold, may_have_dome) }

  size = frame.places.size
  var is_fitted = List.filled(size, true), is_joined = List.filled(size, true)
  var shifts = List.filled(size, 0.0)
  for done, artifact in artifacts {
    invariant every at in 0..size { is_fitted[at] != is_in_artifact(artifacts[..done], at) }

    shifts[artifact.run.start] = artifact.step else 0.0
    for at in artifact.run.start..artifact.run.end {
      is_fitted[at] = false
      is_joined[at] = artifact.step is not none
    }
  }

  for at in 1..size { shifts[at] += shifts[at - 1] }

  var knots = List<Knot>(), is_raised = List.filled(size, false)
  for piece in runs.find(is_joined) {
    invariant every at in 0..size { is_fitted[at] or not is_raised[at] }

    samples = piece.samples_where(at => is_fitted[at])
    if samples.is_empty() { continue }
    var part = frame.select(samples)
    part.skipped_before = samples[0] - piece.start
    part.skipped_after = piece.end - 1 - samples[samples.size - 1]
    for number, at in samples { part.heights[number] -= shifts[at] }

    fitted = windows.fit(part, method, threshold, may_have_dome)
    for number, at in samples {
      knots.push(Knot { place: frame.places[at], height: fitted.heights[number] + shifts[at] })
      is_raised[at] = fitted.is_raised[number]
    }
  }

  var heights = if knots.is_empty() {
    copy frame.heights
  } else {
    spline.join(knots).heights_at(frame.places)
  }

  // Across an artifact at an end, the floor keeps its last slope, which may be only noise.
  (lowest, highest) = frame.floor_limits()
  for at in 0..size {
    if not is_fitted[at] { heights[at] = min(max(heights[at], lowest), highest) }
  }

  Floor { heights, is_raised: List.filled_by(size, at => is_raised[at] and not frame.is_empty[at]) }
}

pub spec fn is_in_artifact(artifacts: [Artifact], at: Int) -> Bool {
  any artifact in artifacts { artifact.run.start <= at < artifact.run.end }
}
