// Gives back the sharp peaks that a floor has lost or spoiled. A floor is fitted to the whole
// trace, and how far it may be wrong is judged for the whole trace. So what it misses of a tall
// feature hides smaller peaks, however far off they are.

import ./floor { Floor, is_floor_of }
import ./frame { Frame }
import ./methods { ByMethod }
import ./pedestals
import ./pieces { Artifact }
import ./runs { Run }
import ./sharp { Peak }

// A floor has spoiled a peak if it takes more than this share of the area, and more than this many
// standard deviations of the peak's own floor.
const largest_loss = 0.03
const largest_doubt = 2.0

// A region that's over this many times as long as a sharp peak holds something else too.
const longest_region = 2

// A peak that's wider than this share of the widest peak may be a part of a dome.
const widest_on_dome = 0.6

pub spec fn are_floors_of(floors: ByMethod<Floor>, frame: Frame) -> Bool {
  is_floor_of(floors.asymmetric_smoothing, frame)
    and is_floor_of(floors.rolling_minimum, frame)
    and is_floor_of(floors.convex_hull, frame)
}

pub fn restore(
  frame: Frame,
  artifacts: [Artifact],
  threshold: F64,
  take floors: ByMethod<Floor>,
) -> ByMethod<Floor> {
  require artifacts.all(artifact => artifact.run.end <= frame.places.size)
  proved require are_floors_of(floors, frame)
  claim are_floors_of(result, frame)

  samples = runs.marked(pieces.outside(artifacts, frame.places.size))
  if samples.is_empty() { return floors }

  part = frame.select(samples)
  is_bare = bare_samples(part, samples)
  peaks = sharp.find(part, is_bare, threshold)
  var smoothest = floors.asymmetric_smoothing.select(samples)
  pedestals.drop(part, peaks, edit smoothest)
  for peak in peaks { lay_over(part, peak, edit smoothest) }

  var rolling = floors.rolling_minimum.select(samples), hull = floors.convex_hull.select(samples)
  add_lost(peaks, edit rolling)
  add_lost(peaks, edit hull)
  if lacks_region(part, rolling, smoothest) or lacks_region(part, hull, smoothest) {
    on_dome = find_on_dome(part, is_bare, smoothest, threshold)
    add_lost(on_dome, edit rolling)
    add_lost(on_dome, edit hull)
  }

  floors.asymmetric_smoothing.put(samples, smoothest)
  floors.rolling_minimum.put(samples, rolling)
  floors.convex_hull.put(samples, hull)
  ByMethod {
    asymmetric_smoothing: floors.asymmetric_smoothing.unless_empty(frame),
    rolling_minimum: floors.rolling_minimum.unless_empty(frame),
    convex_hull: floors.convex_hull.unless_empty(frame),
  }
}

// Marks the samples that can't be part of a sharp peak: those that were declared empty, and those
// beside an artifact, whose flank could pass for one. `part` was selected by `samples`.
fn bare_samples(part: Frame, samples: [Size]) -> List<Bool> {
  require samples.size == part.places.size
  claim result.size == samples.size

  var is_bare = copy part.is_empty
  for at in 1..samples.size {
    if samples[at] > samples[at - 1] + 1 { is_bare[at - 1..at + 1].fill(true) }
  }

  is_bare
}

fn is_lost(peak: Peak, floor: Floor) -> Bool {
  require peak.span.end <= floor.heights.size

  floor.is_raised[peak.core.start..peak.core.end].has(false)
}

// This only lowers a floor that has climbed the peak. Where it's lower already, it stays, so that
// methods that differ still show it.
fn add_if_lost(peak: Peak, edit floor: Floor) {
  require peak.span.end <= floor.heights.size
  claim floor.heights.size == old floor.heights.size

  if not is_lost(peak, floor) { return }
  for at in peak.run.start..peak.run.end {
    floor.heights[at] = min(floor.heights[at], peak.floor_at(at))
    floor.is_raised[at] = true
  }
}

// Puts the peak's own floor in the place of one that has lost or spoiled it.
fn lay_over(frame: Frame, peak: Peak, edit floor: Floor) {
  require peak.span.end <= frame.places.size, floor.heights.size == frame.places.size
  claim floor.heights.size == old floor.heights.size

  if not (is_lost(peak, floor) or is_cut_down(frame, peak, floor)) { return }
  Peak { run, span, .. } = peak
  region = run.grown(span, (edge, next) => floor.is_raised[edge] and floor.is_raised[next])
  if region.size() / longest_region > run.size()
      or region.start == span.start
      or region.end == span.end {
    add_if_lost(peak, edit floor)
    return
  }

  // The two floors meet where they're closest, short of any other region.
  free = region.grown(span, (_, next) => not floor.is_raised[next])
  gaps = List.filled_by(span.size(), at => (floor.heights[span.start + at] - peak.floor[at]).abs())
  before = gaps[free.start - span.start..region.start - span.start].find_min_by(gap => gap) else 0
  after = gaps[region.end - span.start..free.end - span.start].find_min_by(gap => gap) else 0
  for at in free.start + before..region.end + after {
    floor.heights[at] = peak.floor_at(at)
    floor.is_raised[at] = run.start <= at < run.end
  }
}

fn is_cut_down(frame: Frame, peak: Peak, floor: Floor) -> Bool {
  require peak.span.end <= frame.places.size, floor.heights.size == frame.places.size

  var area = 0.0, kept = 0.0
  for at in peak.run.start..peak.run.end {
    area += frame.heights[at] - peak.floor_at(at)
    if floor.is_raised[at] { kept += frame.heights[at] - floor.heights[at] }
  }

  area - kept > max(largest_loss * area, largest_doubt * peak.doubt * F64(peak.run.size()))
}

fn add_lost(peaks: [Peak], edit envelope: Floor) {
  require peaks.all(peak => peak.span.end <= envelope.heights.size)
  claim envelope.heights.size == old envelope.heights.size

  for peak in peaks { add_if_lost(peak, edit envelope) }
}

// Whether an envelope has nothing in the middle of one of the smoothest floor's narrow regions.
fn lacks_region(frame: Frame, envelope: Floor, smoothest: Floor) -> Bool {
  require envelope.heights.size == frame.places.size, smoothest.heights.size == frame.places.size

  runs.find(smoothest.is_raised).any(run => {
    is_narrow(frame, run) and not envelope.is_raised[run.start + run.size() / 2]
  })
}

fn is_narrow(frame: Frame, run: Run) -> Bool {
  require run.end <= frame.places.size

  frame.places[run.end - 1] - frame.places[run.start] < widest_on_dome
}

// The sharp peaks in the smoothest floor's regions. Without that floor, they show even on a dome
// that bends far more than they do.
fn find_on_dome(
  take frame: Frame,
  is_bare: [Bool],
  smoothest: Floor,
  threshold: F64,
) -> List<Peak> {
  require smoothest.heights.size == frame.places.size, is_bare.size == frame.places.size
  claim result.all(peak => peak.span.end <= smoothest.heights.size)

  for at, height in smoothest.heights { frame.heights[at] -= height }
  var peaks = sharp.find(frame, is_bare, threshold)
  peaks.retain(peak => is_narrow(frame, peak.run) and not is_lost(peak, smoothest))
  peaks.map(peak => Peak {
    ..peak,
    floor: List.filled_by(
      peak.floor.size,
      at => peak.floor[at] + smoothest.heights[peak.span.start + at],
    ),
  })
}
