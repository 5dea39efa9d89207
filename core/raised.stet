// Decides which samples stand above a floor.

import ./counts
import ./envelope
import ./frame { Frame, much_louder }
import ./grades { Graded }
import ./runs { Run }
import ./statistics

// A bump has to be this high, as a share of how far the floor beneath it bows.
const share_of_bow = 0.25

// What a floor misses of a dome is never this high.
const clear_share_of_bow = 2.0

// Across a peak, the trace bows by at least this share of how far the floor does.
const least_share_of_sag = 0.25

// What a floor misses of a steep tail is wider than this, in widths of the widest peak.
const narrowest_shoulder = 0.25

// It takes this many separate means to measure how they scatter.
const enough_means = 100

// Marks the samples that belong to a raised region. `misfit` is how far the floor may be wrong.
// Unlike the noise, it doesn't average away.
pub fn find(frame: Frame, floor: [F64], misfit: Graded, threshold: F64) -> List<Bool> {
  require floor.size == frame.places.size
  claim result.size == floor.size
  claim frame.spares_empty(result)

  size = floor.size
  var excess = List.filled_by(size, at => frame.heights[at] - floor[at])
  var is_raised = stand_out(frame, excess, frame.whole(), misfit, threshold)

  swells = runs.find(is_raised).filter(run => may_be_swell(frame, run))
  if not swells.is_empty() {
    // A run's feet are taken with it. Without them, a peak with steep sides is all swell.
    for run in swells { flatten_swell(frame, edit excess, run.widened(1, size)) }
    is_raised = stand_out(frame, excess, frame.whole(), misfit, threshold)
  }

  for run in runs.find(is_raised) {
    kept = above_bow(frame, floor, excess, run, threshold)
    for at in run.start..run.end {
      is_raised[at] = kept is some(part) and part.start <= at < part.end
    }
  }

  // An empty stretch may cut the tail off a region, and that's no region by itself.
  for run in runs.find(is_raised) {
    if not frame.is_empty[run.start..run.end].has(true) { continue }
    for part in runs.find(frame.is_empty[run.start..run.end].map(is_empty => not is_empty)) {
      piece = part.moved(run.start)
      if not stand_out(frame, excess, piece, misfit, threshold).has(true) {
        is_raised[piece.start..piece.end].fill(false)
      }
    }
  }

  frame.unless_empty(is_raised)
}

// A region begins where the excess is `threshold` standard deviations, and reaches out to where
// it's just one. That's tried on single samples, and then on ever longer means of those that are
// left. So a broad feature is found even if it's lower than the noise, and a tall one isn't
// smeared. This looks only at one part of the frame, and returns a mark for each sample of that.
fn stand_out(frame: Frame, excess: [F64], part: Run, misfit: Graded, threshold: F64) -> List<Bool> {
  require excess.size == frame.places.size, part.end <= excess.size
  claim result.size == part.end - part.start

  size = part.size()
  var is_raised = List.filled(size, false), remaining = part.samples()
  var reach = 0

  // The longest mean is a quarter of the widest peak.
  longest = (frame.density / 4.0).to_int_clamped(1, size)
  while 2 * reach + 1 <= longest {
    scores = score(frame, excess, remaining, reach, misfit)
    var is_above = scores.map(score => score > 1.0)
    span_loud_samples(frame, remaining, edit is_above, longest)
    for run in runs.find(is_above) {
      if not scores[run.start..run.end].any(score => score > threshold) { continue }
      best = run.start
        + (scores[run.start..run.end].find_max_by(score => score) else panic("a run has samples"))
      tallest = Run.only(best).widened(reach, remaining.size)
      if counts.is_beyond_chance(frame, excess, remaining[tallest.start..tallest.end], threshold) {
        (first, last) = (remaining[run.start] - part.start, remaining[run.end - 1] - part.start)
        mark(edit is_raised, Run.only(first).joined(Run.only(last)), reach)
      }
    }

    remaining.retain(at => not is_raised[at - part.start])
    reach = 3 * reach + 1
  }

  if frame.loudness.is_empty() { return is_raised }

  // Where the noise varies, a gap between two runs may be too loud to show that a peak has ended.
  found = runs.find(is_raised)
  for number in 1..found.size {
    (left, right) = (found[number - 1], found[number])
    if right.start - left.end > longest { continue }
    (before, after) = (left.moved(part.start), right.moved(part.start))
    if is_loud_between(frame, before, after)
        or counts.may_be_one_peak(frame, excess, before, after) {
      is_raised[left.end..right.start].fill(true)
    }
  }

  is_raised
}

// A few samples that are much louder than those on both sides can't show a peak, or that it has
// ended. So up to `most` of them in a row are marked if both sides are.
fn span_loud_samples(frame: Frame, samples: [Size], edit is_above: [Bool], most: Size) {
  require is_above.size == samples.size, samples.all(at => at < frame.places.size)

  if frame.loudness.is_empty() { return }
  for number, at in samples {
    if not is_above[number] { continue }
    limit = much_louder * frame.loudness_at(at)
    ahead = samples[number + 1..].first_items(most + 1)
    skipped = ahead.find_where(other => frame.loudness_at(other) <= limit) else continue
    if is_above[number + 1 + skipped] { is_above[number..number + 1 + skipped].fill(true) }
  }
}

// A peak's tail may sink into loud noise, and show again where the trace turns quiet.
fn is_loud_between(frame: Frame, before: Run, after: Run) -> Bool {
  require before.end < after.start, after.end <= frame.loudness.size

  // The tail may have taken in a loud sample or two by chance.
  edges = frame.loudness[..before.end].last_items(3) + frame.loudness[after.start..].first_items(3)
  limit = much_louder * (edges.min() else panic("a run has samples"))
  frame.loudness[before.end..after.start].all(loudness => loudness > limit)
}

// Marks the run, and joins it to a region within `reach` on either side. A mean can't place an edge
// more closely than that, and a peak's tail shouldn't become a region of its own.
fn mark(edit is_raised: [Bool], run: Run, reach: Size) {
  require run.end <= is_raised.size

  near = run.widened(reach, is_raised.size)
  before = is_raised[near.start..run.start].find_last_where(is_marked => is_marked)
  from = before.map(at => near.start + at) else run.start
  to = run.end + (is_raised[run.end..near.end].find(true) else 0)
  for at in from..to { is_raised[at] = true }
}

// A run that's wider than any peak, or that never comes back down before the trace ends, may be
// background that the floor has missed.
fn may_be_swell(frame: Frame, run: Run) -> Bool {
  require run.end <= frame.places.size

  // The noise can pull the last few samples down by chance.
  slack = run.size() / 4
  to_an_end =
    min(frame.skipped_before + run.start, frame.places.size - run.end + frame.skipped_after)
  to_an_end <= slack or frame.places[run.end - 1] - frame.places[run.start] > 1.0
}

// Leaves only the peaks that stand on a swell. If the swell were discounted too, the floor would
// sink further from it on each pass.
fn flatten_swell(frame: Frame, edit excess: [F64], swell: Run) {
  require excess.size == frame.places.size, swell.end <= excess.size

  // A rolling minimum runs along the bottom of the noise, which is lower among more samples.
  Run { start, end } = swell
  depth = max((2.0 * F64(end - start).ln()).sqrt(), 3.0)
  lifted =
    List.filled_by(end - start, at => excess[start + at] + depth * frame.noise_at(start + at))
  for at, lowest in envelope.rolling_minimum(frame.places[start..end], lifted) {
    excess[start + at] -= max(lowest, 0.0)
  }
}

// For each of the samples, the mean of those within `reach` of it, in standard deviations of such a
// mean. Each is first scaled up to have the loudest noise.
fn score(frame: Frame, excess: [F64], samples: [Size], reach: Size, misfit: Graded) -> List<F64> {
  require excess.size == frame.places.size, samples.all(at => at < excess.size)
  claim result.size == samples.size

  size = samples.size
  var totals = List.filled(size + 1, 0.0), doubts = List.filled(size + 1, 0.0)
  for number, at in samples {
    loudness = frame.loudness_at(at)
    totals[number + 1] = totals[number] + excess[at] / loudness
    doubts[number + 1] =
      doubts[number] + max(misfit.at(loudness), frame.least_difference(loudness)) / loudness
  }

  scores = List.filled_by(size, at => {
    Run { start, end } = Run.only(at).widened(reach, size)
    variance = F64(end - start) * frame.noise.powi(2) + (doubts[end] - doubts[start]).powi(2)
    (totals[end] - totals[start]) / variance.sqrt()
  })

  if size / enough_means < 2 * reach + 1 { return scores }
  scatter = max(scatter_below_zero(scores), 1.0)
  scores.map(score => score / scatter)
}

// This is 1 if the noise is independent from sample to sample. It's more if the instrument has
// filtered it, since neighbors then agree, and their mean is noisier than it seems it should be.
// Only the negative scores are free of peaks.
fn scatter_below_zero(scores: [F64]) -> F64 {
  depths = scores.filter(score => score < 0.0).map(score => -score)
  if depths.is_empty() { 0.0 } else { statistics.standard_deviation(depths) }
}

// Where a floor bridges an arch of the background, it falls a little short. What's left over can be
// far above the noise of a clean trace, but it's small beside the arch. This returns the run
// without such leftovers, or none if it has nothing else.
fn above_bow(frame: Frame, floor: [F64], excess: [F64], run: Run, threshold: F64) -> Run? {
  require floor.size == frame.places.size, excess.size == floor.size, run.end <= floor.size

  least = share_of_bow * bow(frame.places, floor, run)
  heights = excess[run.start..run.end]
  is_tall = List.filled_by(
    heights.size,
    at => heights[at] - threshold * frame.noise_at(run.start + at) >= least,
  )
  first = is_tall.find(true)
    else return if is_low(frame, excess, run.start, run.end, least) { none } else { run }

  // A sharp peak on the arch would keep all the leftovers as its tails. So a tail that's low is cut
  // to the length of the peak's tall part.
  end = first + 1 + (is_tall[first..].find_last_where(tall => tall) else 0)
  longest = end - first
  is_left_cut = first > longest and is_low(frame, excess, run.start, run.start + first, least)
  is_right_cut =
    heights.size - end > longest and is_low(frame, excess, run.start + end, run.end, least)
  Run {
    start: if is_left_cut { run.start + first - longest } else { run.start },
    end: if is_right_cut { run.start + end + longest } else { run.end },
  }
}

// Marks the raised runs that are too high to be part of a dome that the floor has cut under.
pub fn clear_of_bow(frame: Frame, floor: [F64], is_raised: [Bool]) -> List<Bool> {
  require floor.size == frame.places.size, is_raised.size == floor.size
  claim result.size == floor.size

  var is_clear = List.filled(floor.size, false)
  for run in runs.find(is_raised) {
    if is_beside_loud_part(frame, run) or may_be_shoulder(frame, run) { continue }
    least = clear_share_of_bow * bow(frame.places, floor, run)
    tall = run.samples_where(at => frame.heights[at] - floor[at] > least + 3.0 * frame.noise_at(at))
    if not tall.is_empty() { is_clear[run.start..run.end].fill(true) }
  }

  is_clear
}

// A floor can cut straight under the shoulder of a steep tail, and so have no bow to show for it.
fn may_be_shoulder(frame: Frame, run: Run) -> Bool {
  require run.end <= frame.places.size

  frame.is_on_tail(run.start)
    and frame.places[run.end - 1] - frame.places[run.start] > narrowest_shoulder
}

// A floor straightens where a quiet part of the trace ends. So it cuts under a dome there, and has
// no bow to show for it.
fn is_beside_loud_part(frame: Frame, run: Run) -> Bool {
  require run.end <= frame.places.size

  if frame.loudness.is_empty() { return false }
  (size, flank) = (frame.places.size, run.size() / 4 + 1)
  least = mean_worth(frame, run.start, run.end) / much_louder.powi(2)
  [(run.start - 2 * flank, run.start - flank), (run.end + flank, run.end + 2 * flank)].any(
    ((start, end)) => {
      start < size and end > 0 and mean_worth(frame, max(start, 0), min(end, size)) < least
    }
  )
}

fn mean_worth(frame: Frame, start: Size, end: Size) -> F64 {
  require end <= frame.places.size

  var total = 0.0
  for at in start..end { total += frame.worth_at(at) }
  total / F64(end - start)
}

// Drops the runs where the floor has only sagged, as a spline does beyond a tail that it has
// climbed. The trace itself is about straight there, which it never is across a peak.
pub fn without_sags(frame: Frame, floor: [F64], is_raised: [Bool]) -> List<Bool> {
  require floor.size == frame.places.size, is_raised.size == floor.size
  claim result.size == floor.size
  claim every at, is_kept in result { is_raised[at] or not is_kept }

  var is_sag = List.filled(floor.size, false)
  for run in runs.find(is_raised) {
    if bow(frame.places, frame.heights, run) < least_share_of_sag * bow(frame.places, floor, run) {
      is_sag[run.start..run.end].fill(true)
    }
  }

  List.filled_by(floor.size, at => is_raised[at] and not is_sag[at])
}

// The noise adds to the highest sample, so a low bump's height is taken to be twice its mean.
fn is_low(frame: Frame, excess: [F64], start: Size, end: Size, least: F64) -> Bool {
  require excess.size == frame.places.size, end <= excess.size

  var total = 0.0, worth = 0.0
  for at in start..end {
    total += frame.worth_at(at) * excess[at]
    worth += frame.worth_at(at)
  }

  not 2.0 * total / worth >= least
}

// How far the floor under a run and its flanks is from a straight line.
fn bow(places: [F64], floor: [F64], run: Run) -> F64 {
  require floor.size == places.size, run.end <= places.size

  flanked = run.widened(run.size() / 4 + 1, places.size)
  (left, right) = (flanked.start, flanked.end - 1)
  var furthest = 0.0
  for at in left + 1..right {
    furthest = furthest.max_ignoring_nan(
      (floor[at] - envelope.on_chord(places, floor, left, right, at)).abs()
    )
  }

  furthest
}
