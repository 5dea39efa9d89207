// A tall feature doesn't hide the sharp peaks elsewhere in the trace.

import backdrop { Options, Stretch }
import ./judging { any_area, expect_usually, has_only, keeps }
import ./scenes { Scene, up_to }
import ./synthetic { Peak, three_peaks }

fn hump(x: F64) -> F64 {
  100.0 + Peak { center: 550.0, width: 50.0, height: 1000.0 }.at(x)
}

fn rise(x: F64) -> F64 { 2000.0 + 1000.0 * ((x - 500.0) / 60.0).tanh() }

fn step(x: F64) -> F64 {
  if x > 500.0 { 1100.0 } else { 100.0 }
}

fn line(x: F64) -> F64 { 100.0 + 100_000.0 / (1.0 + ((x - 550.0) / 10.0).powi(2)) }

fn three_peaks_on(floor_at: fn(F64) -> F64) -> Scene {
  Scene.new(up_to(1000), x => floor_at(x), three_peaks)
}

test "three peaks keep their areas beside a hump or a rise, with a narrow widest peak" {
  set_time_limit(120s)
  scene = each(three_peaks_on(hump), three_peaks_on(rise)).using(Options { widest_peak: 50.0 })
  expect_usually(scene, found => keeps(found, three_peaks, 0.1))
}

// The middle one is closest to the feature, and only has to be found.
test "three peaks are found beside a rise or a step, at the default width" {
  set_time_limit(120s)
  expect_usually(each(three_peaks_on(rise), three_peaks_on(step)), found => {
    keeps(found, three_peaks, any_area) and keeps(found, [three_peaks[0], three_peaks[2]], 0.1)
  })
}

test "three peaks keep their areas on the wings of a strong Lorentzian line" {
  set_time_limit(120s)
  expect_usually(three_peaks_on(line), found => keeps(found, three_peaks, 0.1))
}

test "five small peaks are found after a solvent peak that tails" {
  set_time_limit(120s)
  (height, length, widest_peak) = each((10_000.0, 120.0, none), (3000.0, 60.0, some(100.0)))
  peaks =
    [600.0, 900.0, 1200.0, 1500.0, 1800.0].map(center => Peak { center, width: 4.0, height: 20.0 })
  front = Peak { center: 60.0, width: 5.0, height }
  scene = Scene.new(
    up_to(2000),
    x => 100.0 + if x < 60.0 { front.at(x) } else { height * ((60.0 - x) / length).exp() },
    peaks,
  )

  expect_usually(scene.using(Options { widest_peak }), found => {
    keeps(found, peaks[..1], any_area) and keeps(found, peaks[1..], 0.1)
  })
}

test "declaring the hump or the rise empty leaves just the three peaks" {
  set_time_limit(120s)
  (scene, to) = each((three_peaks_on(hump), 800.0), (three_peaks_on(rise), 700.0))
  expect_usually(
    scene.using(Options { widest_peak: 50.0 }).declaring([Stretch { from: 300.0, to }]),
    found => has_only(found, three_peaks, 0.1),
  )
}

test "on a short trace, a small peak keeps its area beside a tall one" {
  set_time_limit(120s)
  (last, tall, center) = each(
    (63, Peak { center: 20.0, width: 1.0, height: 10_000.0 }, 44.0),
    (99, Peak { center: 30.0, width: 1.5, height: 10_000.0 }, 70.0),
  )

  small = Peak { center, width: 1.5, height: 20.0 }
  expect_usually(Scene.new(up_to(last), _ => 100.0, [tall, small]), found => {
    keeps(found, [tall], 0.01) and keeps(found, [small], 0.2)
  })
}
