// Finds the broad, low peaks on a dome. A polynomial that's fitted first takes in much of such a
// band, and what it leaves looks like its own ripple. So a peak's profile is fitted together with
// the polynomial, and counts as a band if it explains more than a higher degree would.

import ./dome
import ./frame { Frame }
import ./polynomial { Fitter }
import ./runs { Run }

// Two bells, and two wider profiles with flat tops.
const profiles = [
  Profile { spread: 0.07, power: 2 },
  Profile { spread: 0.13, power: 2 },
  Profile { spread: 0.25, power: 8 },
  Profile { spread: 0.38, power: 8 },
]

// The shares of its height that a band has at its feet, and at the edges of its core.
const foot_height = 0.02
const core_height = 0.3

// A tall band's core reaches on down to this many standard deviations. A polynomial would climb the
// flanks that were left, if they stood clear of the noise.
const tallest_edge = 5.0

// A long window is searched in overlapping sections. These are in widths of the widest peak.
const longest_section = 6.0
const overlap = 1.5

const points_per_width = 16.0
const most_bands_per_section = 8

// What a degree costs, in variances of the noise.
const degree_price = 7.0

// A profile could stand in for the next few degrees, so those are always tried without one.
const rival_degrees = 6

// Misses whose variance is more than `noise_slack` times the noise's are ripple. That doesn't
// average away over a band, so it counts `ripple_weight` times.
const noise_slack = 1.4
const ripple_weight = 3.0

// A higher power gives a flatter top. The spread is in widths of the widest peak.
data Profile { spread: F64, power: Size }
data Band { center: F64, profile: Profile, height: F64 = 1.0 }

// The mean of a few samples. Its weight is how many of the loudest samples it's worth, or 0 if it
// may be part of a peak.
data Point { place: F64, dome_place: F64, height: F64, weight: F64 }

// `shape` has the band's weighted heights at the points from `start` on. `spare` is the part of its
// weighted sum of squares that the polynomial so far can't follow.
data Candidate { band: Band, start: Size, shape: List<F64>, spare: F64 }

// A polynomial's weighted sum of squared misses, with a band or with none.
data Trial { degree: Size, squares: F64, band: Band? }

// Marks the core of each band, going only by the samples that have their full weight. `leveled` has
// the frame's heights less a rough dome.
pub fn find(frame: Frame, leveled: [F64], weights: [F64], threshold: F64) -> List<Bool> {
  require leveled.size == frame.places.size, weights.size == frame.places.size
  claim result.size == frame.places.size

  var is_band = List.filled(frame.places.size, false)
  for window in frame.wide_windows() {
    for section in sections(frame.places, window) {
      var points = average(frame, leveled, weights, section)
      for _ in 0..most_bands_per_section {
        band = best_band(frame, points, threshold) else break
        for edit point in points {
          if band.at(point.place) > foot_height { point.weight = 0.0 }
        }

        for at in section.start..section.end {
          edge = min(max(tallest_edge * frame.noise_at(at) / band.height, foot_height), core_height)
          if band.at(frame.places[at]) > edge { is_band[at] = true }
        }
      }
    }
  }

  is_band
}

// The share of its height that it has there.
fn Band.at(self, place: F64) -> F64 {
  (-0.5 * ((place - @center) / @profile.spread).powi(@profile.power)).exp()
}

fn sections(places: [F64], window: Run) -> List<Run> {
  require window.end <= places.size
  claim result.all(section => section.end <= places.size)

  // A sample is often exactly on an edge, and rounding mustn't decide whether it counts.
  (inside, slack) = (places[window.start..window.end], 1e-6)
  length = inside[inside.size - 1] - inside[0] - overlap
  count = ((length - slack) / (longest_section - overlap)).ceil().to_int_clamped(1, inside.size)
  step = length / F64(count)
  var found = List<Run>()
  for number in 0..count {
    from = inside[0] + step * F64(number)
    start = inside.partition_point(place => place < from - slack)
    end = inside.partition_point(place => place < from + step + overlap + slack)
    if start < end {
      found.push(Run { start: window.start + start, end: window.start + end })
    }
  }

  found
}

// The means are taken without the dome, since those of a tall one wouldn't lie on it.
fn average(frame: Frame, leveled: [F64], weights: [F64], section: Run) -> List<Point> {
  require leveled.size == frame.places.size, weights.size == frame.places.size
  require section.end <= frame.places.size

  size = (frame.density / points_per_width).to_int_clamped(1, frame.places.size)
  var points = List<Point>()
  for start in section.start..section.end by size {
    end = min(start + size, section.end)
    (middle, count) = (start + (end - start) / 2, F64(end - start))
    var total = 0.0, worth = 0.0
    for at in start..end {
      total += frame.worth_at(at) * leveled[at]
      worth += frame.worth_at(at)
    }

    weight = count * (variance(frame, 1.0) / variance(frame, (count / worth).sqrt()))
    points.push(Point {
      place: frame.places[middle],
      dome_place: frame.dome_place(middle),
      height: total / worth + (frame.heights[middle] - leveled[middle]),
      weight: if weights[start..end].all(share => share >= 1.0) { weight } else { 0.0 },
    })
  }

  points
}

// What a sample of this loudness adds to the variance of a sum across a band.
fn variance(frame: Frame, loudness: F64) -> F64 {
  (frame.noise * loudness).powi(2) + frame.density * frame.least_difference(loudness).powi(2)
}

// The best band that's worth its price, beside the polynomials without it.
fn best_band(frame: Frame, points: [Point], threshold: F64) -> Band? {
  count = points.count(point => point.weight > 0.0)
  noise = variance(frame, 1.0)
  trials = try_degrees(points, count, noise)
  closest = try trials.min_by(trial => trial.squares)
  ripple = max(closest.squares / F64(count - closest.degree) - noise_slack * noise, 0.0)
  unit = noise + ripple_weight * ripple

  // A much higher degree is no rival, since it would follow all the bands that are yet to be found.
  winners = trials.filter(trial => {
    trial.band is not none and trials.all(rival => {
      rival.band is not none
        or rival.degree > trial.degree + rival_degrees
        or trial.cost(unit) + threshold * threshold < rival.cost(unit)
    })
  })

  (try winners.min_by(trial => trial.cost(unit))).band
}

// `unit` is the variance that the misses are judged by.
fn Trial.cost(self, unit: F64) -> F64 { @squares / unit + degree_price * F64(@degree) }

// Tries each degree with no band, and with the one that helps it most. `count` is the number of
// points that have any weight, and `noise` is a variance.
fn try_degrees(points: [Point], count: Size, noise: F64) -> List<Trial> {
  if points.is_empty() { return [] }
  (places, weights) = (points.map(point => point.place), points.map(point => point.weight))
  var candidates = candidates_among(points), trials = List<Trial>()
  var fitter =
    Fitter.new(points.map(point => point.dome_place), points.map(point => point.height), weights)
  var most = dome.most_degrees(places[places.size - 1] - places[0], count)
  for degree in 0..count / 2 {
    if degree > most + rival_degrees { break }
    fitter.add_term()
    squares = fitter.squares()
    var best = Trial { degree, squares, band: none }
    trials.push(best)
    if degree > most { continue }
    for edit candidate in candidates {
      candidate.spare -= candidate.times(fitter.last_term).powi(2) / fitter.last_norm
      pull = candidate.times(fitter.misses)
      left = squares - pull * pull / candidate.spare
      if pull > 0.0 and left < best.squares {
        band = Band { ..candidate.band, height: pull / candidate.spare }
        best = Trial { degree, squares: left, band }
      }
    }

    trials.push(best)

    // Once the misses are only noise, more degrees have little to add.
    if best.squares <= noise_slack * noise * F64(count) { most = min(most, degree + 2) }
  }

  trials
}

// Each profile at each point where both its feet are on floor. Otherwise it could fit the tail of a
// tall peak, or the bend at an end.
fn candidates_among(points: [Point]) -> List<Candidate> {
  var candidates = List<Candidate>()
  for profile in profiles {
    reach = profile.spread * (-2.0 * foot_height.ln()).pow(1.0 / F64(profile.power))
    for middle in points {
      left = points.partition_point(point => point.place < middle.place - reach) - 1
      right = points.partition_point(point => point.place < middle.place + reach)
      if not 0 <= left < right < points.size { continue }
      if points[left].weight == 0.0 or points[right].weight == 0.0 { continue }

      band = Band { center: middle.place, profile }
      var shape = List<F64>(), spare = 0.0
      for point in points[left..right + 1] {
        height = band.at(point.place)
        shape.push(point.weight * height)
        spare += point.weight * height * height
      }

      candidates.push(Candidate { band, start: left, shape, spare })
    }
  }

  candidates
}

// The sum of its weighted heights times the values, which are given for every point.
fn Candidate.times(self, values: [F64]) -> F64 {
  var total = 0.0
  for at, height in @shape {
    total += height * (values.get(@start + at) else panic("a candidate lies among the points"))
  }

  total
}
