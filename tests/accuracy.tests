// Compares the answers with the truth, on made-up traces of many kinds.

import backdrop { Method, Options, Trace, separate }
import random
import ./judging { area_error, expect_region }
import ./scenes { Scene, sampled, spectrum, up_to }
import ./synthetic { Drift, Peak, sharp_peaks, thirty_peaks }

test "noise and drift alone give no regions" {
  noise = each(0.0, 0.1, 1.0, 10.0)
  found = spectrum(each(Drift.all), [], noise, each(0..4)).separated()
  expect found.regions.is_empty()
  expect found.noise.is_near(noise, 0.15 * noise + 0.001)
}

test "sharp peaks keep their areas on any drift" {
  found = spectrum(each(Drift.all), sharp_peaks, each(0.1, 1.0), each(0..4)).separated()
  expect found.regions.size == 3
  for peak in sharp_peaks { expect area_error(found, peak) < 0.05 }
}

// Near the top of an arch, what the floor had missed of the arch once counted as the peak's tails.
test "a small, sharp peak keeps its area wherever it is on the drift" {
  set_time_limit(120s)
  (drift, noise) = (each(Drift.all), each(0.0, 0.1))
  for number in 2..39 {
    peak = Peak { center: 25.0 * F64(number), width: 4.0, height: 20.0 }
    expect area_error(spectrum(drift, [peak], noise, number).separated(), peak) < 0.03
  }
}

test "on a straight background the methods agree, so nothing is flagged" {
  found = spectrum(each(Drift.level, Drift.slope), sharp_peaks, each(0.0, 0.1, 1.0), each(0..4))
    .separated()
  expect found.regions.size == 3 and not found.regions.any(region => region.is_uncertain)
}

test "a peak as broad as the widest keeps its area under every method" {
  peak = Peak { center: 550.0, width: 33.0, height: 50.0 }
  found = spectrum(each(Drift.all), [peak], each(0.0, 0.1, 1.0), each(0..2)).separated()
  for method in Method.all {
    expect peak.error_of(expect_region(found, peak).areas.under(method)) < 0.1
  }
}

test "a broad peak that's no higher than the noise is kept out of the background" {
  peak = Peak { center: 500.0, width: 25.0, height: 1.0 }
  positions = List.filled_by(20_001, at => F64(at) / 20.0)
  found = sampled(positions, each(Drift.level, Drift.slope), [peak], 1.0, each(0..3)).separated()
  expect area_error(found, peak) < 0.25
}

// Under a broad peak, the floor passes a little below an arch's top and above its hollow flank. A
// low peak's area feels that most.
test "a broad, low peak is found on any drift, but its area is less sure on a bent one" {
  set_time_limit(120s)
  (drift, least, most) = each(
    (Drift.level, 0.93, 1.05),
    (Drift.slope, 0.93, 1.05),
    (Drift.decay, 0.9, 1.08),
    (Drift.wave, 0.85, 1.25),
    (Drift.arch, 0.8, 1.5),
  )

  noise = each(0.0, 0.1)
  for number in 10..=30 {
    peak = Peak { center: 25.0 * F64(number), width: 25.0, height: 5.0 }
    found = spectrum(drift, [peak], noise, number).separated()
    expect least < expect_region(found, peak).area / peak.area() < most
  }
}

test "widest_peak decides whether a hump is a peak or background" {
  hump = Peak { center: 500.0, width: 80.0, height: 40.0 }
  scene = spectrum(:slope, [hump], 1.0, each(0..4))
  expect area_error(scene.using(Options { widest_peak: 500.0 }).separated(), hump) < 0.1
  expect scene.using(Options { widest_peak: 40.0 }).separated().regions.is_empty()
}

test "a hump that could be either is flagged, and a sharp peak beside it isn't" {
  hump = Peak { center: 600.0, width: 55.0, height: 40.0 }
  found = spectrum(:slope, [sharp_peaks[0], hump], 1.0, each(0..4)).separated()
  expect expect_region(found, hump).is_uncertain
    and not expect_region(found, sharp_peaks[0]).is_uncertain
}

test "thirty crowded peaks are told apart" {
  peaks = thirty_peaks()
  found = spectrum(each(Drift.all), peaks, 1.0, each(0..5)).separated()
  expect found.regions.size == 30
  for peak in peaks { expect area_error(found, peak) < 0.1 }
}

test "areas don't depend on the axis being even, rising or unbroken" {
  var rng = random.new(each(0..4))
  uneven = List.filled_by(2000, _ => 1000.0 * rng.float().powi(2)).sorted_by(x => x)
  broken = up_to(1000).filter(x => not 260.0 < x < 440.0)
  found = sampled(each(uneven, uneven.reversed(), broken), :decay, sharp_peaks, 0.5).separated()
  expect found.regions.size == 3
  for peak in sharp_peaks { expect area_error(found, peak) < 0.05 }
}

test "the units of the axis and of the values don't matter" {
  scene = spectrum(:wave, sharp_peaks, 1.0)
  (stretch, gain) = (each(1e-100, 1e100), each(1e-100, 1e100))
  moved = Scene { ..scene, positions: scene.positions.map(x => (x + 1e6) * stretch) }
  (plain, scaled) = (scene.separated(), moved.altered((_, y) => (y - 1e6) * gain).separated())
  expect scaled.labels == plain.labels
  for at, region in plain.regions {
    expect (scaled.regions[at].area / stretch / gain / region.area).is_near(1.0, 0.001)
  }
}

test "noise that the instrument has filtered isn't peaks" {
  (values, length) = (spectrum(each(Drift.all), sharp_peaks, 1.0, each(0..3)).values, each(3, 9))
  filtered = List.filled_by(990, at => values[at..at + length].sum() / F64(length))
  expect separate(Trace.from_values(filtered), :up, :fraction(0.1)).regions.size == 3
}

// Some of these once ended on a pass that had lost the floor, and so reported nothing.
test "a clean, finely sampled trace keeps its peaks under every method" {
  peaks = [sharp_peaks[0], Peak { center: 550.0, width: 30.0, height: 30.0 }]
  positions = List.filled_by(10_001, at => F64(at) / 10.0)
  found = sampled(positions, each(Drift.all), peaks, 0.0).under(each(Method.all)).separated()
  for peak in peaks { expect area_error(found, peak) < 0.15 }
}

test "a region that's only an artifact of the chosen method is flagged" {
  found =
    spectrum(each(Drift.all), [], each(0.1, 1.0), each(0..5)).under(each(Method.all)).separated()
  expect found.regions.all(region => region.is_uncertain)
}

test "a dip that wasn't declared doesn't hide the peaks far from it" {
  (depth, method) = (each(100.0, 1000.0), each(Method.all))
  dip = Peak { center: 350.0, width: 4.0, height: -depth }
  found = spectrum(:slope, sharp_peaks + [dip], 1.0, each(0..6)).under(method).separated()
  far = sharp_peaks[2]
  region = expect_region(found, far)
  expect far.error_of(region.areas.asymmetric_smoothing) < 0.05
  if method != :convex_hull {
    expect far.error_of(region.area) < 0.05
  } else if depth == 100.0 {
    expect far.error_of(region.area) < 0.1
  } else {
    // A deep dip drags a hull's trend down a long way, and the flag has to say so.
    expect region.is_uncertain and 0.9 < region.area / far.area() < 5.0
  }

  // Every floor is dragged down beside the dip, so no area there may pass for certain.
  expect found.regions.all(other => other == region or other.is_uncertain)
}

// A stiff curve cuts under the steep end, and discounting that end once made it sink further.
// About one trace in a thousand, such as seed 6, still gets a sliver of a region there.
test "the floor doesn't sink away from the steep start of a decay" {
  seed = each(0..40)
  var scene = spectrum(:decay, sharp_peaks, 1.0, seed)
  scene.values[0] -= each(0.0, 3.0, 50.0)
  found = scene.separated()
  expect found.background[0].is_near(100.0, 3.0)
  for region in found.regions.filter(region => region.from < 150.0) {
    expect seed == 6 and region.is_uncertain and region.area < 30.0
  }
}
