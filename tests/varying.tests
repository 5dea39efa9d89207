// Noise that's given for each sample.

import backdrop { Method, Options, Separation, Stretch }
import random
import ./judging { any_area, has_only, keeps }
import ./scenes { Scene, spectrum, up_to }
import ./synthetic { Drift, Peak, sharp_peaks }

// How the noise varies over the positions 0 to 1000. It's quiet at 250.
type Pattern = step | cliff | ramp | burst | island | blocks

fn Pattern.at(self, x: F64) -> F64 {
  match self {
    :step => if x < 500.0 { 0.1 } else { 5.0 }
    :cliff => if x < 500.0 { 0.001 } else { 100.0 }
    :ramp => 0.03 * (x / 170.0).exp()
    :burst => if 350.0 < x < 450.0 { 5.0 } else { 0.1 }
    :island => if 100.0 < x < 400.0 { 0.1 } else { 5.0 }
    :blocks => if x.floor_mod(300.0) < 200.0 { 5.0 } else { 0.1 }
  }
}

// Adds the noise to a clean scene, and lists it. By the seed, the scene is then turned upside down,
// or back to front, or both.
fn with_listed_noise(clean: Scene, noise_at: fn(F64) -> F64, seed: Int) -> Scene {
  var rng = random.new(seed)
  clean.noisy_by(edit rng, x => noise_at(x)).told(:listed).turned(seed % 2 == 1, seed % 4 >= 2)
}

// Two sharp peaks that are each twenty times as high as the noise beneath them.
fn Pattern.peaks(self) -> List<Peak> {
  [250.0, 750.0].map(center => Peak { center, width: 5.0, height: 20.0 * @at(center) })
}

test "a small peak in the quiet half and a large one in the loud half are both measured" {
  set_time_limit(120s)
  peaks = Pattern.step.peaks()
  clean = spectrum(:level, peaks, 0.0).altered((x, y) => y + 75.0 + 0.05 * x)
  all = List.filled_by(
    200,
    seed => with_listed_noise(clean, x => Pattern.step.at(x), seed).separated(),
  )
  expect all.all(found => found.noise == 5.0)
  expect all.count(found => has_only(found, peaks, 0.1)) >= 196
}

test "however the noise varies, it makes no regions and hides no peaks" {
  set_time_limit(120s)
  (pattern, drift) = (each(Pattern.all), each(Drift.all))
  var wrong = 0
  for seed in 0..40 {
    peaks = if seed % 5 == 0 { [] } else { pattern.peaks() }
    found = with_listed_noise(spectrum(drift, peaks, 0.0), x => pattern.at(x), seed).separated()
    if not has_only(found, peaks, 0.1) { wrong += 1 }
  }

  expect wrong <= 1
}

test "nor does it under an envelope, and the methods agree" {
  set_time_limit(120s)
  (pattern, method) = (each(Pattern.all), each(Method.rolling_minimum, Method.convex_hull))
  var wrong = 0
  for seed in 0..50 {
    peaks = if seed / 5 % 5 == 0 { [] } else { pattern.peaks() }
    found = with_listed_noise(spectrum(Drift.all[seed % 5], peaks, 0.0), x => pattern.at(x), seed)
      .under(method)
      .separated()
    expect keeps(found, peaks, 0.2)
    if not has_only(found, peaks, 0.1) or found.regions.any(region => region.is_uncertain) {
      wrong += 1
    }
  }

  expect wrong <= 3
}

test "a tall dome is background, and hides no peak, however the noise varies" {
  set_time_limit(120s)
  (pattern, height) = (each(Pattern.all), each(3000.0, 1e6))
  var wrong = 0
  for seed in 0..20 {
    peaks = if seed % 5 == 0 { [] } else { pattern.peaks() }
    clean =
      spectrum(:level, peaks, 0.0).altered((x, y) => y + height * (1.0 - (x / 500.0 - 1.0).powi(2)))
    if not has_only(with_listed_noise(clean, x => pattern.at(x), seed).separated(), peaks, 0.1) {
      wrong += 1
    }
  }

  expect wrong <= 1
}

test "a broad peak that's three times the noise at its own place is found on any drift" {
  set_time_limit(120s)
  (pattern, drift) = (each(Pattern.step, Pattern.cliff, Pattern.ramp), each(Drift.all))
  bands = pattern.peaks().map(peak => Peak { ..peak, width: 22.0, height: 0.15 * peak.height })
  clean = spectrum(drift, bands, 0.0)
  all = List.filled_by(30, seed => with_listed_noise(clean, x => pattern.at(x), seed).separated())
  expect all.count(found => has_only(found, bands, any_area)) >= 27

  // So low a peak's area is unsure, and more so on half an arch, whether or not the noise varies.
  expect all.count(found => has_only(found, bands, 0.35)) >= 15
}

test "a peak across the edge of a loud part is one region, and makes no others" {
  set_time_limit(120s)
  (center, width, height) =
    each((490.0, 5.0, 100.0), (510.0, 5.0, 100.0), (460.0, 20.0, 30.0), (540.0, 20.0, 30.0))
  (peak, method) = (Peak { center, width, height }, each(Method.all))
  clean = spectrum(each(Drift.slope, Drift.arch), [peak], 0.0)
  all = List.filled_by(
    20,
    seed => with_listed_noise(clean, x => Pattern.step.at(x), seed).under(method).separated(),
  )

  // The rolling minimum loses the base of such a peak, as it does at an end of the trace.
  tolerance = if method == :rolling_minimum { 0.35 } else { 0.25 }
  expect all.count(found => has_only(found, [peak], tolerance)) >= 17
}

test "a few loud samples don't split a peak or hide it, and its standard error owns up to them" {
  set_time_limit(120s)
  peak = each(
    Peak { center: 500.0, width: 5.0, height: 2.0 },
    Peak { center: 500.0, width: 22.0, height: 0.4 },
  )
  interval = each(2.0, 50.0)
  var right = 0
  for seed in 0..40 {
    found = with_listed_noise(
      spectrum(:slope, [peak], 0.0),
      x => if x.floor_mod(interval) == 1.0 { 20.0 } else { 0.1 },
      seed,
    ).separated()
    if found.regions is [region] and region.area.is_near(peak.area(), 3.0 * region.standard_error) {
      right += 1
    }
  }

  expect right >= 37
}

type Content = bare | bump | step | marker

test "a declared stretch spoils nothing, whatever it holds and however loud it is there" {
  set_time_limit(120s)
  (pattern, content) = (each(Pattern.step, Pattern.ramp, Pattern.island), each(Content.all))
  var wrong = 0
  for seed in 0..30 {
    from = [30.0, 320.0, 470.0, 600.0, 880.0][seed % 5]
    (stretch, height) = (Stretch { from, to: from + 60.0 }, 30.0 * pattern.at(from + 60.0))
    clean = spectrum(Drift.all[seed / 6], pattern.peaks(), 0.0).altered((x, y) => match content {
      :bare => y
      :bump => y + Peak { center: from + 30.0, width: 5.0, height }.at(x)
      :step => if x > from + 30.0 { y + height } else { y }
      :marker => if stretch.covers(x) { -1e300 } else { y }
    })

    found = with_listed_noise(clean, x => pattern.at(x), seed)
      .declaring([stretch])
      .under(Method.all[seed % 3])
      .separated()

    // A step near the steep end of a clean decay can spoil an area, as it does with even noise.
    expect keeps(found, pattern.peaks(), any_area)
    if not has_only(found, pattern.peaks(), 0.1) { wrong += 1 }
  }

  expect wrong <= 2
}

test "a declared stretch's background follows a small bump where it's quiet, but not loud noise" {
  bumps = [250.0, 750.0].map(center => Peak { center, width: 5.0, height: 2.0 })
  empty = [Stretch { from: 200.0, to: 800.0 }]
  found = with_listed_noise(spectrum(:level, bumps, 0.0), x => Pattern.step.at(x), 4 * each(0..5))
    .declaring(empty)
    .under(each(Method.all))
    .separated()
  expect found.regions.is_empty() and found.background[250].is_near(27.0, 0.5)
  expect found.background[520..800].count(value => not value.is_near(25.0, 2.5)) <= 5
}

test "a dead sample is judged by the noise at its own place" {
  options = Options {
    varying_noise: :per_sample(List.filled_by(100, at => if at < 50 { 0.1 } else { 5.0 })),
  }

  scene = Scene.new(up_to(99), x => if x == 20.0 or x == 80.0 { -10.0 } else { 0.0 })
  found = scene.using(options).separated()
  expect found.dead_samples == [20]

  // This is the lower of the two middle figures.
  expect found.noise == 0.1
}

// The nudge makes the list vary, by too little to matter. At the default width it would still tip
// a cell in or out of a hull, since those end exactly on one.
test "a list of equal figures gives the answer that the single figure gives" {
  set_time_limit(120s)
  (drift, method, noise) = (each(Drift.all), each(Method.all), each(0.1, 1.0))
  (nudge, widest_peak) = each((0.0, 200.0), (1e-12, 199.7))
  scene = spectrum(drift, sharp_peaks, noise)
    .altered((x, y) => if x == 502.0 { -9999.0 } else if x > 650.0 { y + 30.0 } else { y })

  empty = [Stretch { from: 640.0, to: 660.0 }, Stretch { from: 50.0, to: 100.0 }]
  figures = List.filled_by(1001, at => noise * (1.0 + nudge * F64(at % 3)))
  declared = scene.declaring(empty).using(Options { method, widest_peak })
  single = declared.assuming_noise(noise).separated()
  listed = Scene { ..declared, noises: figures }.told(:listed).separated()

  expect listed.labels == single.labels and listed.dead_samples == single.dead_samples
  for at, value in listed.background { expect value.is_near(single.background[at], 1e-6) }
  for at, region in listed.regions {
    expect region.is_uncertain == single.regions[at].is_uncertain
    expect region.standard_error.is_near(single.regions[at].standard_error, 1e-6)
  }
}

fn separate_level(figures: [F64], noise: F64? = none) -> Separation {
  options = Options { noise, varying_noise: :per_sample(figures) }
  Scene.new(up_to(99), _ => 100.0).using(options).separated()
}

test "a list that makes no sense is refused" {
  expect separate_level(List.filled(99, 1.0)) fails :noise_sizes_differ(99, 100)
  expect separate_level(List.filled(100, 1.0), 1.0) fails :noise_given_twice

  var figures = List.filled(100, 1.0)
  figures[3] = each(0.0, -1.0, F64.nan(), F64.infinity())
  figures[7] = F64.nan()
  expect separate_level(figures) fails :invalid_noise_at(3)
}
