// Noise that's given for each sample.

import backdrop { Direction, Method, Options, Separation, Stretch, Trace, separate }
import random
import ./synthetic { Drift, Peak, altered, has_only, sharp_peaks, spectrum }

// How the noise varies over the positions 0 to 1000. It's quiet at 250.
type Pattern = step | cliff | ramp | burst | island | blocks

fn Pattern.at(self, x: F64) -> F64 {
  match self {
    :step => if x < 500.0 { 0.1 } else { 5.0 }
    :cliff => if x < 500.0 { 0.001 } else { 100.0 }
    :ramp => 0.03 * (x / 170.0).exp()
    :burst => if 350.0 < x < 450.0 { 5.0 } else { 0.1 }
    :island => if 100.0 < x < 400.0 { 0.1 } else { 5.0 }
    :blocks => if x.floor_mod(300.0) < 200.0 { 5.0 } else { 0.1 }
  }
}

// Adds the noise to a clean trace, and separates it with that noise given. By the seed, it's first
// turned upside down, or back to front, or both.
fn separate_noisy(
  clean: Trace,
  noise_at: fn(F64) -> F64,
  seed: Int,
  method: Method = :asymmetric_smoothing,
  empty: [Stretch] = [],
) -> Separation {
  var rng = random.new(seed)
  (direction, sign) = if seed % 2 == 0 { (Direction.up, 1.0) } else { (Direction.down, -1.0) }
  var trace = altered(clean, (x, y) => sign * (y + noise_at(x) * rng.normal()))
  if seed % 4 >= 2 {
    trace = Trace.new(trace.positions.reversed(), trace.values.reversed())
  }

  figures = trace.positions.map(x => noise_at(x))
  options = Options { method, varying_noise: :per_sample(figures) }
  found = separate(trace, direction, :fraction(0.1), empty, options)
  expect found.local_noise == figures
  found
}

// Two sharp peaks that are each twenty times as high as the noise beneath them.
fn Pattern.peaks(self) -> List<Peak> {
  [250.0, 750.0].map(center => Peak { center, width: 5.0, height: 20.0 * @at(center) })
}

test "a small peak in the quiet half and a large one in the loud half are both measured" {
  set_time_limit(120s)
  peaks = Pattern.step.peaks()
  clean = altered(spectrum(:level, peaks, 0.0), (x, y) => y + 75.0 + 0.05 * x)
  all = List.filled_by(200, seed => separate_noisy(clean, x => Pattern.step.at(x), seed))
  expect all.all(found => found.noise == 5.0)
  expect all.count(found => has_only(found, peaks, 0.1)) >= 196
}

test "however the noise varies, it makes no regions and hides no peaks" {
  set_time_limit(120s)
  (pattern, drift) = (each(Pattern.all), each(Drift.all))
  var wrong = 0
  for seed in 0..40 {
    peaks = if seed % 5 == 0 { [] } else { pattern.peaks() }
    found = separate_noisy(spectrum(drift, peaks, 0.0), x => pattern.at(x), seed)
    if not has_only(found, peaks, 0.1) { wrong += 1 }
  }

  expect wrong <= 1
}

test "nor does it under an envelope, and the methods agree" {
  set_time_limit(120s)
  (pattern, method) = (each(Pattern.all), each(Method.rolling_minimum, Method.convex_hull))
  var wrong = 0
  for seed in 0..50 {
    peaks = if seed / 5 % 5 == 0 { [] } else { pattern.peaks() }
    found =
      separate_noisy(spectrum(Drift.all[seed % 5], peaks, 0.0), x => pattern.at(x), seed, method)
    expect peaks.all(peak => found.regions.any(region => peak.is_measured_by(region, 0.2)))
    if not has_only(found, peaks, 0.1) or found.regions.any(region => region.is_uncertain) {
      wrong += 1
    }
  }

  expect wrong <= 3
}

test "a tall dome is background, and hides no peak, however the noise varies" {
  set_time_limit(120s)
  (pattern, height) = (each(Pattern.all), each(3000.0, 1e6))
  var wrong = 0
  for seed in 0..20 {
    peaks = if seed % 5 == 0 { [] } else { pattern.peaks() }
    clean = altered(
      spectrum(:level, peaks, 0.0),
      (x, y) => y + height * (1.0 - (x / 500.0 - 1.0).powi(2)),
    )
    if not has_only(separate_noisy(clean, x => pattern.at(x), seed), peaks, 0.1) { wrong += 1 }
  }

  expect wrong <= 1
}

test "a broad peak that's three times the noise at its own place is found on any drift" {
  set_time_limit(120s)
  (pattern, drift) = (each(Pattern.step, Pattern.cliff, Pattern.ramp), each(Drift.all))
  bands = pattern.peaks().map(peak => Peak { ..peak, width: 22.0, height: 0.15 * peak.height })
  clean = spectrum(drift, bands, 0.0)
  all = List.filled_by(30, seed => separate_noisy(clean, x => pattern.at(x), seed))
  expect all.count(found => has_only(found, bands, F64.infinity())) >= 27

  // So low a peak's area is unsure, and more so on half an arch, whether or not the noise varies.
  expect all.count(found => has_only(found, bands, 0.35)) >= 15
}

test "a peak across the edge of a loud part is one region, and makes no others" {
  set_time_limit(120s)
  (center, width, height) =
    each((490.0, 5.0, 100.0), (510.0, 5.0, 100.0), (460.0, 20.0, 30.0), (540.0, 20.0, 30.0))
  (peak, method) = (Peak { center, width, height }, each(Method.all))
  clean = spectrum(each(Drift.slope, Drift.arch), [peak], 0.0)
  all = List.filled_by(20, seed => separate_noisy(clean, x => Pattern.step.at(x), seed, method))

  // The rolling minimum loses the base of such a peak, as it does at an end of the trace.
  tolerance = if method == :rolling_minimum { 0.35 } else { 0.25 }
  expect all.count(found => has_only(found, [peak], tolerance)) >= 17
}

test "a few loud samples don't split a peak or hide it, and its standard error owns up to them" {
  set_time_limit(120s)
  peak = each(
    Peak { center: 500.0, width: 5.0, height: 2.0 },
    Peak { center: 500.0, width: 22.0, height: 0.4 },
  )
  interval = each(2.0, 50.0)
  var right = 0
  for seed in 0..40 {
    found = separate_noisy(
      spectrum(:slope, [peak], 0.0),
      x => if x.floor_mod(interval) == 1.0 { 20.0 } else { 0.1 },
      seed,
    )
    if found.regions is [region] and region.area.is_near(peak.area(), 3.0 * region.standard_error) {
      right += 1
    }
  }

  expect right >= 37
}

type Content = bare | bump | step | marker

test "a declared stretch spoils nothing, whatever it holds and however loud it is there" {
  set_time_limit(120s)
  (pattern, content) = (each(Pattern.step, Pattern.ramp, Pattern.island), each(Content.all))
  var wrong = 0
  for seed in 0..30 {
    from = [30.0, 320.0, 470.0, 600.0, 880.0][seed % 5]
    (stretch, height) = (Stretch { from, to: from + 60.0 }, 30.0 * pattern.at(from + 60.0))
    clean = altered(spectrum(Drift.all[seed / 6], pattern.peaks(), 0.0), (x, y) => match content {
      :bare => y
      :bump => y + Peak { center: from + 30.0, width: 5.0, height }.at(x)
      :step => if x > from + 30.0 { y + height } else { y }
      :marker => if stretch.covers(x) { -1e300 } else { y }
    })

    found = separate_noisy(clean, x => pattern.at(x), seed, Method.all[seed % 3], [stretch])

    // A step near the steep end of a clean decay can spoil an area, as it does with even noise.
    expect pattern.peaks()
      .all(peak => found.regions.any(region => peak.is_measured_by(region, F64.infinity())))
    if not has_only(found, pattern.peaks(), 0.1) { wrong += 1 }
  }

  expect wrong <= 2
}

test "a declared stretch's background follows a small bump where it's quiet, but not loud noise" {
  bumps = [250.0, 750.0].map(center => Peak { center, width: 5.0, height: 2.0 })
  empty = [Stretch { from: 200.0, to: 800.0 }]
  found = separate_noisy(
    spectrum(:level, bumps, 0.0),
    x => Pattern.step.at(x),
    4 * each(0..5),
    each(Method.all),
    empty,
  )
  expect found.regions.is_empty() and found.background[250].is_near(27.0, 0.5)
  expect found.background[520..800].count(value => not value.is_near(25.0, 2.5)) <= 5
}

test "a dead sample is judged by the noise at its own place" {
  values = List.filled_by(100, at => if at == 20 or at == 80 { -10.0 } else { 0.0 })
  options = Options {
    varying_noise: :per_sample(List.filled_by(100, at => if at < 50 { 0.1 } else { 5.0 })),
  }

  found = separate(Trace.from_values(values), :up, :fraction(0.1), [], options)
  expect found.dead_samples == [20]

  // This is the lower of the two middle figures.
  expect found.noise == 0.1
}

// The nudge makes the list vary, by too little to matter. At the default width it would still tip
// a cell in or out of a hull, since those end exactly on one.
test "a list of equal figures gives the answer that the single figure gives" {
  set_time_limit(120s)
  (drift, method, noise) = (each(Drift.all), each(Method.all), each(0.1, 1.0))
  (nudge, widest_peak) = each((0.0, 200.0), (1e-12, 199.7))
  trace = altered(spectrum(drift, sharp_peaks, noise), (x, y) => if x == 502.0 {
    -9999.0
  } else if x > 650.0 {
    y + 30.0
  } else {
    y
  })

  empty = [Stretch { from: 640.0, to: 660.0 }, Stretch { from: 50.0, to: 100.0 }]
  figures = List.filled_by(1001, at => noise * (1.0 + nudge * F64(at % 3)))
  single = separate(trace, :up, :fraction(0.1), empty, Options { method, widest_peak, noise })
  listed = separate(trace, :up, :fraction(0.1), empty, Options {
    method,
    widest_peak,
    varying_noise: :per_sample(figures),
  })

  expect listed.labels == single.labels and listed.dead_samples == single.dead_samples
  for at, value in listed.background { expect value.is_near(single.background[at], 1e-6) }
  for at, region in listed.regions {
    expect region.is_uncertain == single.regions[at].is_uncertain
    expect region.standard_error.is_near(single.regions[at].standard_error, 1e-6)
  }
}

fn separate_level(figures: [F64], noise: F64? = none) -> Separation {
  options = Options { noise, varying_noise: :per_sample(figures) }
  separate(Trace.from_values(List.filled(100, 100.0)), :up, :fraction(0.1), [], options)
}

test "a list that makes no sense is refused" {
  expect separate_level(List.filled(99, 1.0)) fails :noise_sizes_differ(99, 100)
  expect separate_level(List.filled(100, 1.0), 1.0) fails :noise_given_twice

  var figures = List.filled(100, 1.0)
  figures[3] = each(0.0, -1.0, F64.nan(), F64.infinity())
  figures[7] = F64.nan()
  expect separate_level(figures) fails :invalid_noise_at(3)
}
