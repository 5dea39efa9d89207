// A tall feature doesn't hide the sharp peaks elsewhere in the trace.

import backdrop { Options, Stretch }
import ./scenes { Scene, any_area, up_to }
import ./synthetic { Peak }

fn hump(x: F64) -> F64 {
  100.0 + Peak { center: 550.0, width: 50.0, height: 1000.0 }.at(x)
}

fn rise(x: F64) -> F64 { 2000.0 + 1000.0 * ((x - 500.0) / 60.0).tanh() }

fn step(x: F64) -> F64 {
  if x > 500.0 { 1100.0 } else { 100.0 }
}

fn line(x: F64) -> F64 { 100.0 + 100_000.0 / (1.0 + ((x - 550.0) / 10.0).powi(2)) }

// The tolerance is for the middle one, which is closest to the feature.
fn three_peaks_on(floor_at: fn(F64) -> F64, tolerance: F64 = 0.1) -> Scene {
  peaks = [(100.0, 0.1), (250.0, tolerance), (850.0, 0.1)].map(
    ((center, allowed)) => (Peak { center, width: 4.0, height: 50.0 }, allowed)
  )
  Scene.new(up_to(1000), x => floor_at(x), peaks)
}

test "three peaks keep their areas beside a hump or a rise, with a narrow widest peak" {
  set_time_limit(120s)
  var scene = each(three_peaks_on(hump), three_peaks_on(rise))
  scene.options.widest_peak = 50.0
  scene.expect_usually(found => scene.keeps_peaks(found))
}

test "three peaks are found beside a rise or a step, at the default width" {
  set_time_limit(120s)
  scene = each(three_peaks_on(rise, any_area), three_peaks_on(step, any_area))
  scene.expect_usually(found => scene.keeps_peaks(found))
}

test "three peaks keep their areas on the wings of a strong Lorentzian line" {
  set_time_limit(120s)
  scene = three_peaks_on(line)
  scene.expect_usually(found => scene.keeps_peaks(found))
}

test "five small peaks are found after a solvent peak that tails" {
  set_time_limit(120s)
  (height, length, widest_peak) = each((10_000.0, 120.0, none), (3000.0, 60.0, some(100.0)))
  peaks = [(600.0, any_area), (900.0, 0.1), (1200.0, 0.1), (1500.0, 0.1), (1800.0, 0.1)].map(
    ((center, allowed)) => (Peak { center, width: 4.0, height: 20.0 }, allowed)
  )
  front = Peak { center: 60.0, width: 5.0, height }
  var scene = Scene.new(
    up_to(2000),
    x => 100.0 + if x < 60.0 { front.at(x) } else { height * ((60.0 - x) / length).exp() },
    peaks,
  )

  scene.options.widest_peak = widest_peak
  scene.expect_usually(found => scene.keeps_peaks(found))
}

test "declaring the hump or the rise empty leaves just the three peaks" {
  set_time_limit(120s)
  (drawn, to) = each((three_peaks_on(hump), 800.0), (three_peaks_on(rise), 700.0))
  scene = Scene {
    ..drawn,
    options: Options { widest_peak: 50.0 },
    empty: [Stretch { from: 300.0, to }],
  }

  scene.expect_usually(found => scene.has_only_peaks(found))
}

test "on a short trace, a small peak keeps its area beside a tall one" {
  set_time_limit(120s)
  (last, tall, center) = each(
    (63, Peak { center: 20.0, width: 1.0, height: 10_000.0 }, 44.0),
    (99, Peak { center: 30.0, width: 1.5, height: 10_000.0 }, 70.0),
  )

  small = Peak { center, width: 1.5, height: 20.0 }
  scene = Scene.new(up_to(last), _ => 100.0, [(tall, 0.01), (small, 0.2)])
  scene.expect_usually(found => scene.keeps_peaks(found))
}
