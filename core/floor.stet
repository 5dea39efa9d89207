// Fits a floor again and again, each time discounting what stood well above the last one. This is
// the last of the layers in fitting.stet.

import ./bands
import ./cells
import ./dome
import ./frame { Frame }
import ./methods { Method }
import ./misfit
import ./raised
import ./runs { Run }
import ./spline { Knot }

// Most traces settle in a few passes. The rest have an edge that moves back and forth in the noise.
const most_passes = 20

// A dome hides the low peaks on it, and those distort the dome. So they take turns, until the dome
// leaves no ripple.
const most_dome_rounds = 4

// At a higher price more of a dome is left as ripple, and at a lower one the polynomial follows the
// peaks that haven't been found yet. Until some are found, they hide most of what a dome gains.
// It takes much freedom to bridge a peak near an end.
const first_dome_bar = dome.Bar { gain: 10.0, price: 0.17, freedom: 300.0 }
const dome_bar = dome.Bar { ..first_dome_bar, gain: 100.0, price: 0.05 }

// The weight of a sample just beside a region, where a peak's tail may be hidden in the noise.
const flank_weight = 0.01

// A polynomial is too stiff to climb a tail without swinging beyond it, so it gives such a sample
// only this much. The weight rises to 1 across the flank, which may be all the floor before an end.
const foot_weight = 1e-4

// A region's flanks stop where it would be this wide with them, in widths of the widest peak.
const widest_with_flanks = 1.25

// A height for each sample, and whether the sample stands above it.
pub data Floor { heights: List<F64>, is_raised: List<Bool> } where heights.size == is_raised.size

// Whether it has a height for each of the frame's samples, and raises none that was declared empty.
pub spec fn is_floor_of(floor: Floor, frame: Frame) -> Bool { frame.spares_empty(floor.is_raised) }

// A floor at 0 with nothing raised, for `put` to fill in.
pub fn Floor.blank(size: Size) -> Floor {
  claim result.heights.size == size

  Floor { heights: List.filled(size, 0.0), is_raised: List.filled(size, false) }
}

// The floor of just these samples, to go with `Frame.select`.
pub fn Floor.select(self, samples: [Size]) -> Floor {
  proved require samples.all(at => at < @heights.size)
  claim result.heights.size == samples.size

  Floor { heights: samples.map(at => @heights[at]), is_raised: samples.map(at => @is_raised[at]) }
}

// Writes back the floor of some samples that were selected.
pub fn Floor.put(edit self, samples: [Size], part: Floor) {
  require part.heights.size == samples.size
  proved require samples.all(at => at < @heights.size)
  claim @heights.size == old @heights.size
  claim every at, is_raised in @is_raised {
    if is_raised { (old @is_raised)[at] or samples.has(at) }
  }

  for number, at in samples {
    @heights[at] = part.heights[number]
    @is_raised[at] = part.is_raised[number]
  }
}

// The same floor, with no sample raised that was declared empty.
pub fn Floor.unless_empty(take self, frame: Frame) -> Floor {
  require @heights.size == frame.places.size
  claim is_floor_of(result, frame)

  Floor { is_raised: frame.unless_empty(@is_raised), heights: @heights }
}

// Asymmetric smoothing levels a dome first, and parts the windows on either side of a break. An
// envelope does so only if the noise varies, since its trend straightens where a quiet part ends.
pub fn levels_dome(frame: Frame, method: Method) -> Bool {
  method == :asymmetric_smoothing or frame.has_quiet_part()
}

// `known_peaks` may have a mark for each sample, to keep it out of the dome from the start.
pub fn fit(take frame: Frame, method: Method, threshold: F64, known_peaks: [Bool] = []) -> Floor {
  require known_peaks.is_empty() or known_peaks.size == frame.places.size
  claim is_floor_of(result, old frame)

  if not levels_dome(frame, method) { return fit_flat(frame, method, threshold) }

  frame.open_breaks()
  plain = search(frame, :asymmetric_smoothing, threshold)
  if fit_on_dome(frame, plain, known_peaks, method, threshold) is some(floor) { return floor }
  first = if method == :asymmetric_smoothing { plain } else { search(frame, method, threshold) }
  settle(frame, method, threshold, first)
}

// The same, but without looking for a dome.
pub fn fit_flat(frame: Frame, method: Method, threshold: F64) -> Floor {
  claim is_floor_of(result, frame)

  settle(frame, method, threshold, search(frame, method, threshold))
}

// Returns none if the frame has no dome. `plain` is a first smoothing with the dome left in.
fn fit_on_dome(
  frame: Frame,
  plain: Floor,
  known_peaks: [Bool],
  method: Method,
  threshold: F64,
) -> Floor? {
  require plain.heights.size == frame.places.size
  require known_peaks.is_empty() or known_peaks.size == frame.places.size
  claim if result is some(floor) { is_floor_of(floor, frame) }

  // That pass may have raised parts of the dome too, so only its clearest peaks are trusted.
  var is_peak = raised.clear_of_bow(frame, plain.heights, plain.is_raised)
  if not known_peaks.is_empty() { is_peak = either(is_peak, known_peaks) }
  if frame.has_quiet_part() {
    is_peak = either(is_peak, clear_of_loudest(frame, threshold))
  }

  var flat = try dome.remove(frame, weigh_for_dome(frame, is_peak), first_dome_bar)
  for round in 1..most_dome_rounds {
    // A crest of the ripple that was discounted would stay for good, so this asks for more.
    found = fit_once(flat, :asymmetric_smoothing, 2.0 * threshold, is_peak, true)
    var next = either(is_peak, found.is_raised)
    if round == 1 {
      next = either(next, bands.find(frame, flat.heights, weigh(frame, next), threshold))
    } else if next == is_peak {
      break
    }

    is_peak = next
    flat = try dome.remove(frame, weigh_for_dome(frame, is_peak), dome_bar)
    if flat.ripple.figures.all(ripple => ripple <= frame.rounding) { break }
  }

  var first = search(flat, method, threshold)
  if method == :asymmetric_smoothing { first.is_raised = frame.unless_empty(is_peak) }

  var floor = settle(flat, method, threshold, first)
  for at, height in frame.heights { floor.heights[at] += height - flat.heights[at] }

  // A polynomial can swing far off where the axis is sparse, or most of it was discounted.
  if is_near_trace(frame, floor) { floor } else { none }
}

// The peaks that would be clear even if the noise were everywhere at its loudest. A floor then runs
// on smoothly where a quiet part ends, so these may lie across such an end.
fn clear_of_loudest(frame: Frame, threshold: F64) -> List<Bool> {
  claim result.size == frame.places.size

  even = Frame { ..frame, loudness: [] }
  plain = search(even, :asymmetric_smoothing, threshold)
  raised.clear_of_bow(even, plain.heights, plain.is_raised)
}

pub fn is_near_trace(frame: Frame, floor: Floor) -> Bool {
  (lowest, highest) = frame.floor_limits()
  floor.heights.all(height => lowest <= height <= highest)
}

fn either(marks: [Bool], others: [Bool]) -> List<Bool> {
  require others.size == marks.size
  claim result.size == marks.size

  List.filled_by(marks.size, at => marks[at] or others[at])
}

// The first pass, which has no peaks to discount yet.
fn search(frame: Frame, method: Method, threshold: F64) -> Floor {
  nothing = List.filled(frame.places.size, false)
  floor = fit_once(frame, method, threshold, nothing, true)
  if frame.loudness.is_empty() or is_near_trace(frame, floor) { return floor }

  // A few very quiet samples can set a slope that shoots far off across the loud ones.
  fit_once(Frame { ..frame, loudness: [] }, method, threshold, nothing, true)
}

fn settle(frame: Frame, method: Method, threshold: F64, take first: Floor) -> Floor {
  require first.heights.size == frame.places.size
  proved require is_floor_of(first, frame)
  claim is_floor_of(result, frame)

  var floor = first
  for _ in 1..most_passes {
    // With every sample raised, there would be nothing to fit.
    if not floor.is_raised.has(false) { break }
    next = fit_once(frame, method, threshold, floor.is_raised, false)

    // A curve can shoot off across a break in the trace, if the samples beyond it were discounted.
    if not is_near_trace(frame, next) { break }
    has_settled = next.is_raised == floor.is_raised
    floor = next
    if has_settled { break }
  }

  floor
}

fn fit_once(
  frame: Frame,
  method: Method,
  threshold: F64,
  discounted: [Bool],
  is_first: Bool,
) -> Floor {
  require discounted.size == frame.places.size
  claim is_floor_of(result, frame)

  averaged = cells.average(frame, weigh(frame, discounted))
  needs_mean = frame.is_counted() and method != :asymmetric_smoothing and not is_first
  var curve = methods.draw(method, averaged, frame.density, is_first)
  if needs_mean { methods.center_on_mean(averaged, frame.density, edit curve) }
  heights = curve.heights_at(frame.places)
  doubt = misfit.estimate(method, averaged, curve)
  if method == :asymmetric_smoothing {
    is_raised = raised.find(frame, heights, doubt, threshold)
    return Floor { is_raised: raised.without_sags(frame, heights, is_raised), heights }
  }

  // Until the peaks are discounted, an anchor's cell may have some of a peak in it.
  var pinned = (if is_first { none } else { methods.pin(method, averaged, curve) })
    else return Floor { is_raised: raised.find(frame, heights, doubt, threshold), heights }

  if needs_mean { methods.center_on_mean(averaged, frame.density, edit pinned) }

  // Where an envelope had to be pulled up, it may still be short between its pins. So a peak there
  // has to clear it by as much again.
  lifted = pinned.heights_at(frame.places)
  wary = List.filled_by(lifted.size, at => lifted[at] + max(lifted[at] - heights[at], 0.0))
  Floor { is_raised: raised.find(frame, wary, doubt, threshold), heights: lifted }
}

pub fn weigh(frame: Frame, discounted: [Bool]) -> List<F64> {
  require discounted.size == frame.places.size
  claim result.size == discounted.size

  weigh_flanks(frame, discounted, _ => flank_weight)
}

fn weigh_for_dome(frame: Frame, discounted: [Bool]) -> List<F64> {
  require discounted.size == frame.places.size
  claim result.size == discounted.size

  weigh_flanks(frame, discounted, share => foot_weight.pow(1.0 - share))
}

// `weight_at` is given the share of the way out across a flank. A sample that was declared empty is
// never discounted. But it has as much noise as any other, so it gets no more weight.
fn weigh_flanks(frame: Frame, discounted: [Bool], weight_at: fn(F64) -> F64) -> List<F64> {
  require discounted.size == frame.places.size
  claim result.size == discounted.size

  size = discounted.size
  var weights = List.filled(size, 1.0)
  for run in runs.find(discounted) {
    width = F64(run.size())
    flank = 1
      + min(width / 3.0, (widest_with_flanks * frame.density - width) / 2.0).to_int_clamped(0, size)
    Run { start: left, end: right } = run.widened(flank, size)
    for at in left..run.start {
      weights[at] = min(weights[at], weight_at(F64(run.start - at) / F64(run.start - left)))
    }

    for at in run.end..right {
      weights[at] = min(weights[at], weight_at(F64(at + 1 - run.end) / F64(right - run.end)))
    }
  }

  for at in 0..size {
    if discounted[at] { weights[at] = cells.discounted_weight }
    if frame.is_empty[at] { weights[at] = 1.0 }
  }

  weights
}

// Extends a floor that was fitted to the frame's live samples to its dead ones. It runs straight
// through those, and each is raised if the nearest live sample on either side is.
pub fn Floor.with_dead_samples(self, frame: Frame, live: [Size]) -> Floor {
  proved require not live.is_empty(), @heights.size == live.size
  proved require live.all(at => at < frame.places.size)
  proved require every number, at in live { not (@is_raised[number] and frame.is_empty[at]) }
  claim result.heights.size == frame.places.size
  claim every at, is_raised in result.is_raised {
    not is_raised or frame.is_dead[at] or not frame.is_empty[at]
  }

  knots = List.filled_by(live.size, number => Knot {
    place: frame.places[live[number]],
    height: @heights[number],
  })

  var is_raised = List.filled(frame.places.size, false)
  for number, at in live { is_raised[at] = @is_raised[number] }
  for at in 1..is_raised.size {
    if frame.is_dead[at] and is_raised[at - 1] { is_raised[at] = true }
  }

  for at in reverse 1..is_raised.size {
    if frame.is_dead[at - 1] and is_raised[at] { is_raised[at - 1] = true }
  }

  // The floor stays level past its ends, since its slope there may be only noise.
  (first, last) = (knots[0].place, knots[knots.size - 1].place)
  places = frame.places.map(place => min(max(place, first), last))
  var heights = spline.join(knots).heights_at(places)
  for number, at in live { heights[at] = @heights[number] }
  Floor { heights, is_raised }
}
