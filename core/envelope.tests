// Places are sixteenths, so that some fall exactly 1 apart.
type Gap = Int where 1 <= it <= 20

fn places_of(points: [(Gap, i8)]) -> List<F64> {
  List.filled_by(points.size, at => F64(points[..at + 1].sum(point => Int(point.0))) / 16.0)
}

test "the rolling minimum is the highest ruler that fits" (points: List<(Gap, i8)>) {
  (places, heights) = (places_of(points), points.map(point => F64(point.1)))
  for at, height in rolling_minimum(places, heights) {
    var highest = -F64.infinity()
    for start in places + places.map(place => place - 1.0) {
      if not start <= places[at] <= start + 1.0 { continue }
      var lowest = F64.infinity()
      for other, place in places {
        if start <= place <= start + 1.0 { lowest = min(lowest, heights[other]) }
      }

      highest = max(highest, lowest)
    }

    expect height == highest
  }
}

// The lowest that any chord of at most this length gets at one point.
fn lowest_chord(places: [F64], heights: [F64], at: Size, length: F64) -> F64 {
  var lowest = heights[at]
  for left in 0..at {
    for right in at + 1..places.size {
      (before, after) = (places[at] - places[left], places[right] - places[at])
      if before + after <= length {
        lowest = min(lowest, (heights[left] * after + heights[right] * before) / (before + after))
      }
    }
  }

  lowest
}

test "the hulls include every chord as long as a peak, and no long ones" (points: List<(Gap, i8)>) {
  (places, heights) = (places_of(points), points.map(point => F64(point.1)))
  for at, height in convex_hulls(places, heights) {
    expect height <= lowest_chord(places, heights, at, 1.0) + 1e-9
    expect height >= lowest_chord(places, heights, at, 1.25) - 1e-9
  }
}

test "on a slope, the hull passes straight under a peak, and the rolling minimum makes a step" {
  (places, heights) = ([0.0, 0.25, 0.5, 0.75, 1.0], [0.0, 1.0, 9.0, 3.0, 4.0])
  expect convex_hulls(places, heights) == [0.0, 1.0, 2.0, 3.0, 4.0]
  expect rolling_minimum(places, heights) == [0.0, 1.0, 3.0, 3.0, 4.0]
}
