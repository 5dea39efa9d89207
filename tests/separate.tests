// What `separate` returns, and what it refuses.

import backdrop { Direction, Label, Margin, Method, Options, Stretch, Trace, separate }
import ./scenes { spectrum }
import ./synthetic { Peak, sharp_peaks }

test "a clean triangle on a slope, worked by hand" {
  values = List.filled_by(41, at => F64(10 + at + max(0, 9 - 3 * (at - 20).abs())))
  trace = Trace.new(List.filled_by(41, at => 0.5 * F64(at)), values)
  found = separate(trace, :up, :fraction(0.05))
  expect found.regions is [region]
    and (region.start, region.end, region.from, region.to) == (18, 23, 9.0, 11.0)
    and region.area.is_near(13.5, 1e-6)
    and not region.is_uncertain

  for at, background in found.background { expect background.is_near(F64(10 + at), 1e-6) }
  expect found.corrected[20].is_near(9.0, 1e-6)
  expect found.labels[17..19] == [Label.background, Label.region(0)]
}

test "a clean peak on an uneven, falling axis, worked by hand" {
  // The gaps are 1, 2 and 4 in turn, so the peak's samples stand for 1.5, 3 and 2.5 of the axis.
  positions = List.filled_by(61, at => F64(200 - at / 3 * 7 - [0, 1, 3][at % 3]))
  (direction, sign) = each((Direction.up, 1.0), (Direction.down, -1.0))
  var values = List.filled(61, 5.0)
  for at, height in [2.0, 10.0, 4.0] { values[31 + at] += sign * height }

  options = Options { method: each(Method.all) }
  found = separate(Trace.new(positions, values), direction, :fraction(0.05), [], options)
  expect found.regions is [region]
    and (region.start, region.end, region.from, region.to) == (31, 34, 129.0, 123.0)
    and region.area.is_near(43.0, 1e-6)
}

test "a level trace is all background" {
  (value, size) = (each(0.0, -7.5, 1e300), each(3, 4, 100))
  trace = Trace.from_values(List.filled(size, value))
  found =
    separate(trace, each(:up, :down), :area(0.0), options: Options { method: each(Method.all) })
  expect found.regions.is_empty() and found.background == trace.values and found.noise == 0.0
}

test "downward peaks mirror upward ones, and their areas are still positive" {
  trace = spectrum(:decay, sharp_peaks, 1.0).trace()
  up = separate(trace, :up, :fraction(0.05))
  down = separate(Trace.new(trace.positions, trace.values.map(y => -y)), :down, :fraction(0.05))
  expect up.regions.size == 3 and down.regions == up.regions and down.noise == up.noise
  expect down.corrected == up.corrected.map(y => -y)
}

test "the chosen method gives the background, and the area of the corrected trace" {
  method = each(Method.all)
  found = separate(spectrum(:wave, sharp_peaks, 1.0).trace(), :up, :area(1.0), options: Options {
    method,
  })

  expect found.regions.size == 3
  for region in found.regions {
    expect region.area == region.areas.under(method)
    expect region.area.is_near(found.corrected[region.start..region.end].sum(), 1e-6)
  }
}

test "a stretch that's declared empty is background, even if it has a peak" {
  empty = [Stretch { from: 560.0, to: 440.0 }]
  options = Options { method: each(Method.all) }
  found = separate(spectrum(:slope, sharp_peaks, 1.0).trace(), :up, :fraction(0.1), empty, options)
  expect found.labels[440..561].all(label => label == :background)
  expect found.labels[200] is :region(_) and found.labels[800] is :region(_)
}

test "a higher threshold, or more noise, leaves out the lower peaks" {
  trace =
    spectrum(:level, [sharp_peaks[1], Peak { center: 200.0, width: 2.0, height: 8.0 }], 1.0).trace()
  expect separate(trace, :up, :fraction(0.1)).regions.size == 2

  options = each(Options { threshold: 30.0 }, Options { noise: 6.0 })
  found = separate(trace, :up, :fraction(0.1), options: options)
  expect found.regions is [region] and region.from < 500.0 < region.to
}

test "settings that make no sense are refused" {
  trace = spectrum(:level, [], 1.0).trace()
  expect separate(trace, :up, :fraction(-0.1)) fails :invalid_margin
  options = Options { threshold: each(0.5, F64.nan(), F64.infinity()) }
  expect separate(trace, :up, :area(1.0), options: options) fails :invalid_threshold
}

test "of several faults, the reasons come in one order" {
  trace = Trace.from_values(List.filled(100, 100.0))
  var margin = Margin.fraction(-1.0), empty: List<Stretch> = [Stretch { from: 0.0, to: F64.nan() }]
  var options = Options {
    threshold: 0.5,
    joining_distance: -1.0,
    noise: -1.0,
    varying_noise: :per_sample(List.filled(99, 1.0)),
    widest_peak: 1.0,
  }

  expect separate(trace, :up, margin, empty, options) fails :invalid_margin
  margin = :fraction(0.1)
  expect separate(trace, :up, margin, empty, options) fails :invalid_threshold
  options.threshold = 5.0
  expect separate(trace, :up, margin, empty, options) fails :invalid_joining_distance
  options.joining_distance = 0.0
  expect separate(trace, :up, margin, empty, options) fails :stretch_not_a_number(0)
  empty = []
  expect separate(trace, :up, margin, empty, options) fails :invalid_noise
  options.noise = 1.0
  expect separate(trace, :up, margin, empty, options) fails :noise_given_twice
  options.noise = none
  expect separate(trace, :up, margin, empty, options) fails :noise_sizes_differ(99, 100)
  options.varying_noise = :per_sample(List.filled(100, 1.0))
  expect separate(trace, :up, margin, empty, options) fails :widest_peak_below(least)
    and least == 2.0
  options.widest_peak = 2.0
  expect separate(trace, :up, margin, empty, options).regions.is_empty()
}

test "each setting is accepted at its limit, and refused just past it" {
  // The median spacing is 2.
  trace = Trace.new([0.0, 1.0, 3.0, 5.0, 12.0, 20.0], [0.0, 1.0, 0.0, 9.0, 0.0, 1.0])
  limits = Options { widest_peak: 4.0, noise: 0.0, threshold: 1.0 }
  found = separate(trace, :up, each(Margin.area(0.0), Margin.fraction(0.0)), [], limits)
  expect found.widest_peak == 4.0 and found.noise == 0.0

  expect separate(trace, :up, :area(-1e-300), [], limits) fails :invalid_margin
  narrow = Options { ..limits, widest_peak: 3.999 }
  expect separate(trace, :up, :area(0.0), [], narrow) fails :widest_peak_below(_)
  negative = Options { ..limits, noise: -1e-300 }
  expect separate(trace, :up, :area(0.0), [], negative) fails :invalid_noise
  low = Options { ..limits, threshold: 0.999 }
  expect separate(trace, :up, :area(0.0), [], low) fails :invalid_threshold
}

test "an area that doesn't fit in a float is refused" {
  values = List.filled_by(50, at => if at == 25 { 1e200 } else { 0.0 })
  trace = Trace.new(List.filled_by(50, at => 1e200 * F64(at)), values)
  expect separate(trace, :up, :area(1.0)) fails :overflow
}
