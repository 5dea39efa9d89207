// Finds what the empty stretches hold besides bare floor. An artifact has to be kept out of the
// fit, and bare floor has to be kept in it, since it may be all that there is beside a peak.

import ./cells { Cell, cells_per_peak }
import ./continuity { Survey, fewest_cells }
import ./counts
import ./dome
import ./fitting
import ./frame { Frame }
import ./pieces { Artifact }
import ./runs { Run }
import ./spills

// A step makes a false peak beside it, which spoils the measure of the step. So they take turns.
const most_rounds = 3

// How many standard deviations count as raised while a trace is surveyed. This isn't the user's
// threshold, since a peak that's too low to report would still be mistaken for floor.
const survey_threshold = 5.0

// How much of the trace on either side a stretch is compared with, in widths of the widest peak.
// It's enough to reach past a peak that's right beside the stretch.
const context = 1.5

// This much of it gives the first guess at a step, if it's free of peaks.
const close_context = 0.25

// No step is more than this many times the range of the trace.
const largest_step = 2.0

// Only a plain dome that dwarfs the steps is leveled, since a polynomial would follow them too. It
// mustn't swing within the stretches, which are to be compared with it.
const dome_bar = dome.Bar { gain: 3000.0, price: 0.8, freedom: 1.0 }

// Returns them in order.
pub fn find(frame: Frame) -> List<Artifact> {
  claim result.all(artifact => artifact.run.end <= frame.places.size)

  stretches = runs.find(frame.is_empty)
  if stretches.is_empty() { return [] }

  // A dome's bend would hide a step, or pass for one.
  var flat = dome.remove(
    frame,
    frame.is_empty.map(is_empty => if is_empty { 0.0 } else { 1.0 }),
    dome_bar,
  ) else copy frame

  // Much of the ripple may be the steps themselves, and they mustn't be lost in it.
  flat.ripple = flat.ripple.map(ripple => ripple / 2.0)

  // The first search for peaks trusts none of the stretches. A peak that's right beside one then
  // has no floor on that side, and could pass for part of a dome.
  var artifacts = stretches.map(run => Artifact { run, step: 0.0 })
  var floor = fitting.fit_flat(flat, artifacts, survey_threshold)
  for number in 1..stretches.size {
    (left, right) = (stretches[number - 1], stretches[number])
    if not may_be_all_peak(frame, left, right) { continue }
    for at in left.end..right.start { floor.is_raised[at] = true }
  }

  for round in 0..most_rounds {
    artifacts = find_once(flat, Survey.new(flat, floor.is_raised), stretches, round == 0)
    if artifacts.is_empty() { return [] }
    floor = fitting.fit(frame, artifacts, :asymmetric_smoothing, survey_threshold)
    if artifacts.all(artifact => artifact.step == some(0.0)) { break }
  }

  artifacts.map(artifact => Artifact {
    ..artifact,
    run: spills.include(frame, floor, artifact.run),
  })
}

// Someone who declares everything but a peak leaves no floor to find it against.
fn may_be_all_peak(frame: Frame, left: Run, right: Run) -> Bool {
  gap = F64(right.start - left.end)
  shorter = F64(min(left.end - left.start, right.end - right.start))
  gap <= frame.density and shorter >= max(gap, close_context * frame.density)
}

fn find_once(frame: Frame, survey: Survey, stretches: [Run], is_first: Bool) -> List<Artifact> {
  require stretches.all(run => run.end <= frame.places.size)
  require survey.weights.size == frame.places.size
  claim result.all(artifact => artifact.run.end <= frame.places.size)

  var disturbed = List<Run>()
  for number, stretch in stretches {
    around = surroundings(frame, stretches, number, context)
    blanked = counts.blanked_part(frame, survey.weights, stretch)
    run = disturbed_part(frame, survey, stretch, around) else blanked else continue
    disturbed.push(run.joined(blanked else run))
  }

  // The bare stretches can now help to measure the steps.
  List.filled_by(disturbed.size, number => {
    run = disturbed[number]
    close = surroundings(frame, disturbed, number, close_context)
    around = surroundings(frame, disturbed, number, context)
    guess = if is_first { guess_step(frame, survey, run, close, disturbed.size) } else { none }
    Artifact { run, step: guess else measure_step(frame, survey, run, around, disturbed.size) }
  })
}

// One of the runs, widened by `reach` on each side, but not into the next run.
fn surroundings(frame: Frame, all: [Run], number: Size, reach: F64) -> Run {
  require number < all.size, all[number].end <= frame.places.size
  claim result.start <= all[number].start and all[number].end <= result.end <= frame.places.size

  (places, run) = (frame.places, all[number])
  var start = run.start, end = run.end
  while start > 0 and places[run.start] - places[start - 1] <= reach {
    if number > 0 and start == all[number - 1].end { break }
    start -= 1
  }

  while end < places.size and places[end] - places[run.end - 1] <= reach {
    if number + 1 < all.size and end == all[number + 1].start { break }
    end += 1
  }

  Run { start, end }
}

// What's left of a stretch without the bare floor at its edges, or none if it's all bare.
fn disturbed_part(frame: Frame, survey: Survey, stretch: Run, around: Run) -> Run? {
  require around.start <= stretch.start, stretch.end <= around.end <= frame.places.size
  require survey.weights.size == frame.places.size
  claim if result is some(run) { run.end <= stretch.end }

  Run { start, end } = stretch
  before = survey.cells_in(frame, around.start, start)
  after = survey.cells_in(frame, end, around.end)
  if survey.runs_through(frame, before, stretch, after) { return none }

  // An end of the trace has no floor that could carry on into the stretch.
  longest = (end - start) / 2
  left = bare_edge(frame, if around.start < start { longest } else { 0 }, before, length => {
    survey.runs_through(frame, before, Run { start, end: start + length }, [])
  })

  right = bare_edge(frame, if end < around.end { longest } else { 0 }, after, length => {
    survey.runs_through(frame, [], Run { start: end - length, end }, after)
  })

  Run { start: start + left, end: end - right }
}

// How many samples to keep at one edge of a stretch that has an artifact.
inline fn bare_edge(
  frame: Frame,
  longest: Size,
  outside: [Cell],
  is_bare: fn(Size) -> Bool,
) -> Size {
  var length = longest
  while length > 0 and not is_bare(length) { length /= 2 }
  if F64(outside.size) + F64(length) / frame.density * cells_per_peak < fewest_cells { return 0 }

  // The artifact's tail may be hidden in the noise, so only the outer half is kept.
  length / 2
}

// The step across an artifact, if the samples close by are smooth on both sides. That pays no
// attention to which of them seemed raised, since the step itself may have raised them.
fn guess_step(frame: Frame, survey: Survey, run: Run, around: Run, tries: Size) -> F64? {
  require run.end <= frame.places.size, around.end <= frame.places.size

  before = continuity.all_cells_in(frame, around.start, run.start)
  after = continuity.all_cells_in(frame, run.end, around.end)
  if before.is_empty() or after.is_empty() { return none }
  if not (survey.is_smooth(before) and survey.is_smooth(after)) { return none }
  believable_step(survey, before, after, tries)
}

fn measure_step(frame: Frame, survey: Survey, run: Run, around: Run, tries: Size) -> F64? {
  require run.end <= frame.places.size, around.end <= frame.places.size
  require survey.weights.size == frame.places.size

  before = survey.cells_in(frame, around.start, run.start)
  after = survey.cells_in(frame, run.end, around.end)
  if before.is_empty() or after.is_empty() { return none }

  // Among crowded artifacts a step can't be seen, and parting the trace at each would ruin the fit.
  if F64(before.size + after.size) < fewest_cells { return 0.0 }
  step = try believable_step(survey, before, after, tries)
  if survey.joins(before, [], continuity.lowered(after, step)) { step } else { none }
}

// Across a break in the trace, a slope that's only noise can seem to call for a vast step.
fn believable_step(survey: Survey, before: [Cell], after: [Cell], tries: Size) -> F64? {
  require not after.is_empty()

  // The trace's heights are from 0 to 1, but those of bare floor in a stretch needn't be.
  var low = 0.0, high = 1.0
  for cell in before + after {
    low = min(low, cell.height)
    high = max(high, cell.height)
  }

  step = survey.best_step(before, after, tries)
  if step.abs() <= largest_step * (high - low) { step } else { none }
}
