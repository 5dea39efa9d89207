// Fits a floor to a trace that may begin or end on a steep tail. The steepest part is fitted as a
// short trace of its own, so that what's missed there can't spoil the rest. This is the third of
// the layers in fitting.stet.

import ./floor { Floor, is_floor_of }
import ./frame { Frame }
import ./methods { Method }
import ./runs
import ./steep { SteepWindow }

// That trace goes on past the cut, until it's this many times as long.
const overrun = 2.5

// If the cut is within this many widths of the end, the trace gets a narrower widest peak, so that
// it can be followed more closely. It's then `narrowed_length` of those long, with at least
// `least_density` samples in each. Otherwise it goes on for at least `least_overlap` widths.
const longest_narrowed_cut = 0.81
const narrowed_length = 4.0
const least_density = 16.0
const least_overlap = 2.0

// A floor is poor close to its own end. So the two floors meet within this share of their overlap.
const seam_share = 0.75

// The floor of a steep part. Its samples go from the end of the window inward. The first `cut` of
// them are left out of the rest of the trace, and it may give the floor for the first `reach`.
data SteepPart { samples: List<Size>, floor: Floor, cut: Size, reach: Size }
  where floor.heights.size == samples.size and cut <= samples.size and reach <= samples.size

// allow(deep-input): each steep part is little over half of its window at most.
pub fn fit_apart(take frame: Frame, method: Method, threshold: F64) -> Floor {
  decreases (frame.places.size, 1)
  claim is_floor_of(result, old frame)

  found = if floor.levels_dome(frame, method) { steep.find(frame) } else { [] }
  if found.is_empty() { return floor.fit(frame, method, threshold) }

  var parts = List<SteepPart>()
  for tailed in found {
    if tailed.cut == 0.0 { continue }
    samples = tailed.window.samples()
    if tailed.ends.is_first_steep {
      parts.push(fit_steep(frame, samples, tailed.cut, method, threshold))
    }

    if tailed.ends.is_last_steep {
      parts.push(fit_steep(frame, samples.reversed(), tailed.cut, method, threshold))
    }
  }

  var whole = fit_rest(frame, found, parts, method, threshold)
  for part in parts { part.lay_over(edit whole) }
  whole.unless_empty(frame)
}

// Fits all but the samples that were cut off, whose floor is left at 0.
fn fit_rest(
  frame: Frame,
  found: [SteepWindow],
  parts: [SteepPart],
  method: Method,
  threshold: F64,
) -> Floor {
  require found.all(tailed => tailed.window.end <= frame.places.size)
  require parts.all(part => part.is_within(frame.places.size))
  claim result.heights.size == frame.places.size

  size = frame.places.size
  var axis: List<F64?> = List.filled(size, none), is_peak = List.filled(size, false)
  for tailed in found {
    for at, place in tailed.axis {
      axis[tailed.window.start + at] = place
      is_peak[tailed.window.start + at] = tailed.is_peak[at]
    }
  }

  var is_cut = List.filled(size, false)
  for part in parts {
    for number in 0..part.cut { is_cut[part.samples[number]] = true }
  }

  kept = runs.unmarked(is_cut)
  if kept.is_empty() { return floor.fit(frame, method, threshold) }
  var rest = frame.select(kept)
  rest.rescale_noise()
  rest.on_tail = kept.map(at => axis[at] is not none)
  rest.dome_axis = kept.map(at => axis[at])
  fitted = floor.fit(rest, method, threshold, known_peaks: kept.map(at => is_peak[at]))

  var whole = Floor.blank(size)
  whole.put(kept, fitted)
  whole
}

// `inward` has a window's samples, from its steep end on. `cut` is a distance from there.
fn fit_steep(frame: Frame, inward: [Size], cut: F64, method: Method, threshold: F64) -> SteepPart {
  require 2 <= inward.size <= frame.places.size, inward.all(at => at < frame.places.size)
  decreases (frame.places.size, 0)
  claim result.is_within(frame.places.size)

  distances = inward.map(at => (frame.places[at] - frame.places[inward[0]]).abs())
  is_narrowed = cut <= longest_narrowed_cut
  length = if is_narrowed { overrun * cut } else { max(overrun * cut, cut + least_overlap) }
  width = if is_narrowed {
    min(max(length / narrowed_length, least_density / frame.density), 1.0)
  } else {
    1.0
  }

  size = 1 + distances[1..distances.size - 1].partition_point(distance => distance <= length)
  var part = frame.select(inward[..size])
  part.places = distances[..size].map(distance => distance / width)
  part.density *= width
  part.rescale_noise()

  // All of it is on the tail, even if its own end doesn't seem steep.
  part.on_tail = List.filled(size, true)

  // A narrower width may make breaks, and opening those rounds the places beyond them.
  part.dome_axis = if part.windows().size > 1 { part.places.map(place => some(place)) } else { [] }

  // In so few samples, no peak could be told from the tail.
  fitted = if F64(size - 1) <= least_density {
    Floor { heights: part.heights, is_raised: List.filled(size, false) }
  } else {
    fit_apart(part, method, threshold)
  }

  // Beyond one width from the end, a peak may be as wide as the user said.
  furthest = cut + seam_share * (length - cut)
  limit = if is_narrowed { min(furthest, 1.0) } else { furthest }
  reach = distances[..size].partition_point(distance => distance <= limit)
  var left_out = distances[..size].partition_point(distance => distance <= cut)

  // The rest of the trace mustn't begin on a peak.
  for run in runs.find(fitted.is_raised) {
    flank = run.size() / 2 + 1
    if run.start - flank <= left_out < run.end + flank < reach { left_out = run.end + flank }
  }

  SteepPart { samples: copy inward[..size], floor: fitted, cut: left_out, reach }
}

fn SteepPart.is_within(self, size: Size) -> Bool { @samples.all(at => at < size) }

// Puts this floor in the place of the whole trace's, up to where the two are closest and neither
// has a peak.
fn SteepPart.lay_over(self, edit whole: Floor) {
  require @is_within(whole.heights.size)
  claim whole.heights.size == old whole.heights.size

  var seam = @cut, least = F64.infinity()
  for number in @cut..@reach {
    at = @samples[number]
    gap = (@floor.heights[number] - whole.heights[at]).abs()
    if gap < least and not (@floor.is_raised[number] or whole.is_raised[at]) {
      seam = number
      least = gap
    }
  }

  whole.put(@samples[..seam], @floor.select(runs.indexes(seam)))
}
