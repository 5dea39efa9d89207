// Finds the steep tails at the ends of a window. No polynomial of a dome's degree follows one, and
// what it misses would ripple through the whole window. But most of a tail is gentle on the
// logarithm of the distance from its end, and the rest can be cut off, for steep_parts.stet to fit.

import ./frame { Frame }
import ./outline { Polynomials, Point }
import ./polynomial
import ./runs { Run }

// With fewer samples, a tail can't be told from a peak.
const fewest_samples = 30

// To see whether an end is steep, this much of the window is left out at both. The first share
// shows a low, short tail, and the second a long one.
const short_share = 0.01501
const long_share = 0.1001

// A steep end is off the polynomial by this many of its own standard deviations, plus `least_luck`
// of the polynomial's, plus all that the next `spare_degrees` degrees could explain.
const least_offset = 6.0
const least_luck = 5.0
const spare_degrees = 2

// But it isn't steep if some polynomial surely comes within this share of that offset.
const foreseen_share = 0.3

// An end is a peak's foot if the trace climbs from it to this many times its offset.
const foot_climb = 2.0

// A hill's climb ends when its steps shrink to `crest_step` of the steepest, and it then loses
// `hill_fall` of its rise. It may begin with a dip of `hill_dip` of that. The lengths are in
// points.
const longest_climb = 18
const longest_descent = 21
const crest_step = 0.25
const hill_dip = 0.01
const hill_fall = 0.4

// The shares of the window that may be cut off. Like those above, they're kept off round numbers,
// where rounding would decide whether a sample counts.
const cuts = [0.0, 0.02001, 0.04001, 0.06001, 0.09001, 0.12001, 0.16001]

// The distance is measured from a point that's this far before the cut, but never inside the
// window. Both are shares of the window. The first suits a long tail, and the second a dome.
const leads = [0.05, 0.4]
const least_overhang = 0.001

// What a choice costs, beside the logarithm of its squared misses: for each degree, for the shares
// of the window that are cut off and that aren't floor, for cutting where there's no floor, and for
// a logarithmic axis.
const degree_price = 0.3
const cut_price = 12.0
const peak_price = 4.0
const bad_cut_price = 3.0
const log_axis_price = 0.6

// A sample is on a peak if it's above the floor's polynomial by this many times its usual miss.
const clear_rise = 10.0

// Whether a window's first and last samples are on a steep tail.
pub data SteepEnds { is_first_steep: Bool, is_last_steep: Bool }

// A window with a steep end. `cut` is the distance to fit apart at each such end. For each of its
// samples, `axis` has a place at which the rest is a gentle dome, and `is_peak` marks clear peaks.
pub data SteepWindow {
  window: Run,
  ends: SteepEnds,
  cut: F64,
  axis: List<F64>,
  is_peak: List<Bool>,
}
  where axis.size == window.end - window.start
    and is_peak.size == axis.size
    and axis.size >= fewest_samples

// How far an end is from a polynomial, and how far that may be wrong there.
data Offset { size: F64, doubt: F64, is_tail: Bool }

// One way to fit a window. `overhang` is how far beyond the ends the distances are measured from,
// or none for the plain axis. `miss` is the polynomial's usual one, in standard deviations.
data Choice { cut: F64, overhang: F64?, degree: Size, weights: List<F64>, miss: F64, cost: F64 }

pub fn find(frame: Frame) -> List<SteepWindow> {
  claim result.all(found => found.window.end <= frame.places.size)

  frame.wide_windows().filter_map(window => find_in(frame, window))
}

fn find_in(frame: Frame, window: Run) -> SteepWindow? {
  require window.end <= frame.places.size
  claim if result is some(found) { found.window == window }

  if window.size() < fewest_samples { return none }
  points = outline.of(frame, window)
  ends = steep_ends(points)
  if not (ends.is_first_steep or ends.is_last_steep) { return none }

  var choices = try_degrees(points, ends, 0.0, none)
  for cut in cuts {
    for lead in leads {
      choices.append(try_degrees(points, ends, cut, max(lead - cut, least_overhang)))
    }
  }

  best = try choices.min_by(choice => choice.cost)
  (first, last) = (frame.places[window.start], frame.places[window.end - 1])
  axis = frame.places[window.start..window.end].map(
    place => ends.on_log_axis((place - first) / (last - first), best.overhang)
  )
  is_peak = clear_peaks(frame, window, points, axis, best)
  SteepWindow { window, ends, cut: best.cut * (last - first), axis, is_peak }
}

// A share of the way across the window, on an axis that's logarithmic toward each steep end.
fn SteepEnds.on_log_axis(self, place: F64, overhang: F64?) -> F64 {
  length = overhang else return place
  (if @is_first_steep { (place + length).ln() } else { 0.0 })
    - (if @is_last_steep { (1.0 - place + length).ln() } else { 0.0 })
}

// An end is steep if it's further from a polynomial through the rest than a smooth floor could be.
fn steep_ends(points: [Point]) -> SteepEnds {
  require not points.is_empty()

  (short, long) = (fit_middle(points, short_share), fit_middle(points, long_share))
  inward = runs.indexes(points.size)
  SteepEnds {
    is_first_steep: is_steep(points, inward, short, long),
    is_last_steep: is_steep(points, inward.reversed(), short, long),
  }
}

fn fit_middle(points: [Point], share: F64) -> Polynomials {
  require not points.is_empty()
  claim result.weights.size == points.size

  places = points.map(point => point.place)
  outline.fit_floor(points, places, places.map(place => share <= place <= 1.0 - share))
}

// `inward` has the indexes of the points, from that end on.
fn is_steep(points: [Point], inward: [Size], short: Polynomials, long: Polynomials) -> Bool {
  require short.weights.size == points.size, long.weights.size == points.size
  require inward.all(at => at < points.size)

  ordered = inward.map(at => points[at])
  noise = (ordered.first() else return false).noise
  if begins_with_hill(ordered.map(point => point.height), noise) { return false }

  // A slope can hide a hill's foot.
  if long.by_degree.get(1) is some(line)
      and begins_with_hill(inward.map(at => line.misses[at]), noise) {
    return false
  }

  from_long = offsets(ordered, inward, long)
  shown = (offsets(ordered, inward, short) + from_long)
      .filter_map(offset => if offset.is_tail { offset.size } else { none })
      .max()
    else return false

  // A stiff polynomial may miss the end of a dome that a freer one foresees from far off.
  not from_long.any(offset => offset.size + offset.doubt < foreseen_share * shown)
}

// The first point's offset from each polynomial.
fn offsets(ordered: [Point], inward: [Size], fits: Polynomials) -> List<Offset> {
  require ordered.size == inward.size, inward.all(at => at < fits.weights.size)

  if inward.is_empty() { return [] }
  var found = List<Offset>()
  for degree in 1..fits.by_degree.size - spare_degrees {
    (fit, freer) = (fits.by_degree[degree], fits.by_degree[degree + spare_degrees])
    size = fit.misses[inward[0]].abs()
    doubt = (max(fit.squares - fits.floor_count(), 0.0).sqrt() + least_luck)
      * freer.leverages[inward[0]].sqrt()

    var top = 0
    while top + 1 < inward.size
        and fit.misses[inward[top + 1]] > fit.misses[inward[top]] + ordered[top].noise {
      top += 1
    }

    is_foot = fit.misses[inward[top]] > foot_climb * size
    is_clear = size > doubt + least_offset * ordered[0].noise
    found.push(Offset { size, doubt, is_tail: is_clear and not is_foot })
  }

  found
}

// Whether the trace rises from its first point and soon falls back, as it does across a peak. A
// tail that points against the peaks rises too, but stays up.
fn begins_with_hill(heights: [F64], noise: F64) -> Bool {
  foot = heights.first() else return false
  least = least_offset * noise
  var crest = 0, steepest = 0.0, dip = 0.0
  while crest + 1 < min(heights.size, longest_climb) {
    step = heights[crest + 1] - heights[crest]
    if steepest > least and step < crest_step * steepest { break }
    steepest = max(steepest, step)
    crest += 1
    dip = max(dip, foot - heights[crest])
  }

  rise = heights[crest] - foot
  rise > least
    and dip < max(least / 2.0, hill_dip * rise)
    and heights[crest..].first_items(longest_descent)
      .any(height => height < heights[crest] - hill_fall * rise)
}

fn try_degrees(points: [Point], ends: SteepEnds, cut: F64, overhang: F64?) -> List<Choice> {
  require not points.is_empty()
  claim result.all(choice => choice.weights.size == points.size)

  axis = points.map(point => ends.on_log_axis(point.place, overhang))
  is_kept = points.map(point => {
    not (ends.is_first_steep and point.place < cut)
      and not (ends.is_last_steep and point.place > 1.0 - cut)
  })

  fits = outline.fit_floor(points, axis, is_kept)
  price = cut_price * cut
    + peak_price * (1.0 - fits.floor_count() / F64(points.size))
    + (if is_cut_on_floor(ends, is_kept, fits) { 0.0 } else { bad_cut_price })
    + (if overhang is none { 0.0 } else { log_axis_price })
  List.filled_by(fits.by_degree.size, degree => {
    variance = max(fits.by_degree[degree].squares / fits.floor_count(), 1.0)
    cost = variance.ln() + degree_price * F64(degree) + price
    Choice { cut, overhang, degree, weights: fits.weights, miss: variance.sqrt(), cost }
  })
}

// If it isn't, the cut goes through a peak, or the polynomial has taken the tail for one.
fn is_cut_on_floor(ends: SteepEnds, is_kept: [Bool], fits: Polynomials) -> Bool {
  is_floor = fits.weights.map(weight => weight > 0.0)
  (not ends.is_first_steep or is_floor.find(true) == is_kept.find(true))
    and (not ends.is_last_steep
      or is_floor.find_last_where(is_so => is_so) == is_kept.find_last_where(is_so => is_so))
}

// Where the axis is logarithmic, a dome could follow a peak unless it's discounted from the start.
fn clear_peaks(
  frame: Frame,
  window: Run,
  points: [Point],
  axis: [F64],
  best: Choice,
) -> List<Bool> {
  require window.end <= frame.places.size, axis.size == window.end - window.start
  require best.weights.size == points.size
  proved require points.all(point => window.start <= point.sample < window.end)
  claim result.size == axis.size

  var weights = List.filled(axis.size, 0.0), is_peak = List.filled(axis.size, false)
  for at, point in points { weights[point.sample - window.start] = best.weights[at] }
  misses = polynomial.misses(axis, frame.heights[window.start..window.end], weights, best.degree)
  is_high = List.filled_by(axis.size, at => {
    misses[at] > clear_rise * best.miss * frame.least_noise_at(window.start + at)
  })

  // The polynomial says nothing beyond the floor that it was fitted to.
  first = weights.find_where(weight => weight > 0.0) else return is_peak
  last = weights.find_last_where(weight => weight > 0.0) else first
  for run in runs.find(is_high) {
    if first < run.start and run.end <= last { is_peak[run.start..run.end].fill(true) }
  }

  is_peak
}
