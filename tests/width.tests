// The default `widest_peak` counts only the axis that was measured.

import backdrop { Options, Trace, separate }
import random
import ./judging { expect_nearly_right, has_only, keeps }
import ./scenes { Scene, spectrum, up_to, windows }
import ./synthetic { Peak, three_peaks }

fn default_width(positions: [F64]) -> F64 {
  separate(Trace.new(positions, List.filled(positions.size, 5.0)), :up, :fraction(0.1)).widest_peak
}

test "two windows that are far apart each keep their peak's area" {
  set_time_limit(120s)
  peaks = [250.0, 5250.0].map(center => Peak { center, width: 4.0, height: 50.0 })
  clean = Scene.new(windows(2, 500, 5000.0), x => 10.0 + 20.0 * (0.006 * (x % 5000.0)).sin(), peaks)
  var right_answers = 0
  for seed in 0..100 {
    found = clean.noisy(0.5, seed).separated()
    expect found.widest_peak == 199.6
    expect keeps(found, peaks, 0.05)
    if found.regions.size == 2 { right_answers += 1 }
  }

  expect right_answers >= 95
}

test "the default width leaves out the breaks, but not a gap that's narrower than itself" {
  expect default_width(List.filled_by(1000, at => F64(at / 100 * 1000 + at % 100))) == 198.0
  expect default_width(List.filled_by(902, at => F64(if at <= 400 { at } else { at + 99 })))
    == 200.0
  expect default_width(List.filled_by(1001, at => 10.0.pow(0.006 * F64(at))))
    .is_near(199_999.8, 1e-6)
}

// The positions that these gaps lead to, from 0.
fn axis(gaps: [F64]) -> List<F64> {
  var positions: List<F64> = [0.0]
  for at, gap in gaps { positions.push(positions[at] + gap) }
  positions
}

// The gaps are whole numbers, so their sums are exact.
test "the default is the narrowest width that the rule allows, however wide the breaks are" {
  set_time_limit(120s)
  for seed in 0..300 {
    var rng = random.new(seed)
    (usual, odd_share) = (1 + rng.below(4), [0.01, 0.1, 0.4][seed % 3])
    gaps = List.filled_by(2 + rng.below(400), _ => {
      if rng.chance(odd_share) {
        10.0.pow(4.0 * rng.float()).round()
      } else {
        F64(1 + rng.below(usual))
      }
    })

    // The narrowest is 16 spacings, or else a fifth of the gaps up to one of them.
    least = 16.0 * gaps.sorted_by(gap => gap)[gaps.size / 2]
    candidates = [least] + gaps.map(widest => gaps.filter(gap => gap <= widest).sum() / 5.0)
    allowed = candidates.filter(
      width => width >= least and width >= gaps.filter(gap => gap <= width).sum() / 5.0
    )
    width = min(allowed.min() else panic("the widest candidate is allowed"), gaps.sum())
    expect default_width(axis(gaps)) == width and default_width(axis(gaps).reversed()) == width

    widened =
      gaps.map(gap => if gap > width { gap + 10.0.pow(13.0 * rng.float()).round() } else { gap })
    expect default_width(axis(widened)) == width
  }
}

test "however far off another window is, each peak keeps its area" {
  set_time_limit(120s)
  (distance, is_falling) = (each(1e3, 1e6, 1e9, 1e12, 1e14, 4e15), each(true, false))
  peaks = [250.0, distance + 250.0].map(center => Peak { center, width: 4.0, height: 50.0 })

  // Both windows rise in the order of their samples, whichever way the axis runs.
  var scene = Scene.new(windows(2, 500, distance), x => 0.06 * (x % distance))
  if is_falling { scene.positions.reverse() }
  found = scene.with_peaks(peaks).noisy(each(0.0, 0.5), 1).separated()
  expect found.widest_peak == 199.6
  expect_nearly_right(found, peaks, 0.05, 0.0)
}

test "a stray sample at a vast distance changes neither the width nor an area" {
  peak = Peak { center: 500.0, width: 4.0, height: 50.0 }
  trace = spectrum(:slope, [peak], 0.5).trace()
  stray = Trace.new([each(-1e20, -1e300)] + trace.positions, [10.0] + trace.values)
  found = separate(stray, :up, :fraction(0.1))
  expect found.widest_peak == 200.0
  expect_nearly_right(found, [peak], 0.05, 0.0)
}

test "with a width given, repeated readings at almost the same position hide no peak" {
  scene = Scene.new(up_to(1000).flat_map(x => [x, x + 0.001]), _ => 100.0, three_peaks)
  found = scene.using(Options { noise: 1.0, widest_peak: 200.0 }).separated()
  expect has_only(found, three_peaks, 0.01)
}
