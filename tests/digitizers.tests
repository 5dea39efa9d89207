// Values that come in a digitizer's steps, or that only seem to.

import ./judging { has_only }
import ./scenes { Scene, spectrum, up_to }
import ./synthetic { Drift, sharp_peaks, three_peaks }

test "a digitizer's steps aren't peaks" {
  scene = spectrum(each(Drift.all), sharp_peaks, each(0.0, 0.2))
  expect scene.altered((_, y) => y.round()).separated().regions.size == 3
}

test "four equal spikes are taken for a digitizer's steps, unless the noise is given" {
  spikes = [200.0, 400.0, 600.0, 800.0]
  scene = Scene.new(up_to(1000), x => if spikes.has(x) { 150.0 } else { 100.0 })
  regions = scene.assuming_noise(1.0).separated().regions
  expect regions.map(region => (region.from, region.to)) == spikes.map(x => (x, x))
  for region in regions {
    expect region.area.is_near(50.0, 1e-6) and region.standard_error.is_near(1.0, 1e-9)
  }

  unaided = scene.separated()
  expect unaided.noise.is_near(50.0 / 12.0.sqrt(), 1e-9) and unaided.regions.is_empty()
}

test "with half a step as the noise, a value between the steps doesn't make flickers into peaks" {
  var scene = Scene.new(up_to(1000), _ => 100.0, three_peaks).altered((_, y) => y.round())
  for at in 20..1001 by 37 { scene.values[at] += 1.0 }
  scene.values[600] = 100.5
  expect has_only(scene.assuming_noise(0.5).separated(), three_peaks, 0.01)
}
