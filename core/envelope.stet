// Lower envelopes, which follow a trace from below and pass under anything that's narrow. Places
// rise, and are measured in widths of the widest peak, so "narrow" means less than 1.

// The rolling minimum, followed by a rolling maximum that undoes its lag on slopes. In other words,
// how high a level ruler of length 1 can be pushed from below. It may overhang the ends.
pub fn rolling_minimum(places: [F64], heights: [F64]) -> List<F64> {
  require heights.size == places.size
  claim result.size == places.size

  mirrored = places.reversed().map(place => -place)
  ending_on_a_point = ruler_heights(places, mirrored, heights)
  starting_on_a_point = ruler_heights(mirrored, places, heights.reversed()).reversed()
  List.filled_by(places.size, at => max(ending_on_a_point[at], starting_on_a_point[at]))
}

// The same, but only for rulers whose right end is at one of the places.
fn ruler_heights(places: [F64], mirrored: [F64], heights: [F64]) -> List<F64> {
  require heights.size == places.size, mirrored.size == places.size
  claim result.size == places.size

  lowest = trailing_best(places, heights, (a, b) => a < b)
  trailing_best(mirrored, lowest.reversed(), (a, b) => a > b).reversed()
}

// For each place, the best height there or within 1 before it.
fn trailing_best(places: [F64], heights: [F64], is_better: fn(F64, F64) -> Bool) -> List<F64> {
  require heights.size == places.size
  claim result.size == places.size

  // The points in the window that no later one has matched, with the best first.
  var contenders = Deque<(F64, F64)>(), best = List<F64>()
  for at, place in places {
    height = heights[at]
    while contenders.last() is some((_, last)) and not is_better(last, height) {
      contenders.pop_back()
    }

    while contenders.first() is some((first, _)) and place - first > 1.0 { contenders.pop_front() }
    contenders.push_back((place, height))
    best.push(contenders[0].1)
  }

  best
}

// How far apart the hulls start. Each is this much longer than 1, so that one spans any peak.
const hull_step = 0.25

// The lowest of many overlapping convex hulls. One hull of the whole trace would cut straight under
// a background that arches.
pub fn convex_hulls(places: [F64], heights: [F64]) -> List<F64> {
  require heights.size == places.size
  claim result.size == places.size

  var lowest = copy heights, next_start = -F64.infinity()
  for start, place in places {
    if place < next_start { continue }
    next_start = place + hull_step
    end = start + places[start..].partition_point(other => other <= next_start + 1.0)
    for at, height in lower_hull(places[start..end], heights[start..end]) {
      lowest[start + at] = min(lowest[start + at], height)
    }
  }

  lowest
}

// The height of the lower convex hull at each place, by Andrew's monotone chain.
fn lower_hull(places: [F64], heights: [F64]) -> List<F64> {
  require heights.size == places.size
  claim result.size == places.size

  var corners = List<Size>()
  for at in 0..places.size {
    while corners is [.., left, middle]
        and heights[middle] >= on_chord(places, heights, left, at, middle) {
      _ = corners.pop()
    }

    corners.push(at)
  }

  var hull = copy heights
  for edge in 1..corners.size {
    (left, right) = (corners[edge - 1], corners[edge])
    for at in left + 1..right { hull[at] = on_chord(places, heights, left, right, at) }
  }

  hull
}

// The height, at the point `at`, of the line through the points `left` and `right`.
pub fn on_chord(places: [F64], heights: [F64], left: Size, right: Size, at: Size) -> F64 {
  require heights.size == places.size, left < places.size, right < places.size, at < places.size

  share = (places[at] - places[left]) / (places[right] - places[left])
  heights[left] + share * (heights[right] - heights[left])
}
