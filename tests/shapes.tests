// A whole peak that's no wider than the widest keeps its area, whatever its shape and place.

import backdrop { Method }
import random
import ./scenes { spectrum }
import ./synthetic { Drift }

type Shape = box | falling | rising | dome | saturated

// Its height, from 0 to 1, at this share of the way across it.
fn Shape.at(self, share: F64) -> F64 {
  from_middle = (2.0 * share - 1.0).abs()
  match self {
    :box => 1.0
    :falling => 1.0 - share
    :rising => share
    :dome => 1.0 - from_middle * from_middle
    :saturated => min(4.0 * (1.0 - from_middle), 1.0)
  }
}

test "a peak of any shape keeps its area, close to an end or far from both" {
  set_time_limit(120s)
  (shape, method) = (each(Shape.all), each(Method.all))
  for seed in 0..30 {
    var rng = random.new(seed)
    (width, clearance) = (20 + rng.below(171), 8 + rng.below(40))
    start = [clearance, 1001 - width - clearance, 300 + rng.below(200)][seed % 3]
    heights = List.filled_by(1001, at => {
      if start <= at < start + width { 100.0 * shape.at(F64(at - start) / F64(width)) } else { 0.0 }
    })

    (drift, noise) = ([Drift.level, Drift.slope][rng.below(2)], [0.0, 0.5][rng.below(2)])
    bare = spectrum(drift, [], noise, seed)
    scene = bare.altered((x, y) => y + heights[x.to_int() else panic("a position is an index")])
    found = scene.under(method).either_way(seed).separated()
    (own, others) = (
      found.regions.filter(region => region.start <= start + width / 2 < region.end),
      found.regions.filter(region => not region.start <= start + width / 2 < region.end),
    )

    expect own is [region] and (region.area / heights.sum()).is_near(1.0, 0.05)

    // With no noise at all, the rolling minimum leaves faint, flagged swells on a slope.
    expect others.is_empty() or (method == :rolling_minimum and noise == 0.0)
    expect others.all(region => region.is_uncertain and region.area.abs() < 25.0)
  }
}
