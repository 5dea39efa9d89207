// Empty stretches, under every method and in both directions.

import backdrop { Method, Options, Separation, Stretch }
import random
import ./judging { area_error, expect_nearly_right, has_only }
import ./scenes { Scene, sampled, spectrum, up_to }
import ./synthetic { Drift, Peak, sharp_peaks }

// The answers for 100 draws of the noise. A test may let five be wrong, but none be far off.
fn answers(method: Method, draw: fn(Int) -> Scene, empty: [Stretch]) -> List<Separation> {
  List.filled_by(
    100,
    seed => draw(seed).declaring(empty).under(method).either_way(seed).separated(),
  )
}

test "a front or a dip that's declared empty doesn't hide a peak" {
  set_time_limit(120s)
  front = Peak { center: 100.0, width: 6.0, height: each(3000.0, -3000.0) }
  peak = Peak { center: 700.0, width: 4.0, height: 10.0 }
  empty = [Stretch { from: 70.0, to: 130.0 }]
  all = answers(each(Method.all), seed => spectrum(:slope, [front, peak], 0.5, seed), empty)
  expect all.count(found => has_only(found, [peak], 0.1)) >= 95
  for found in all {
    expect 0.3 <= found.noise <= 0.8
    expect_nearly_right(found, [peak], 0.15, 0.0)
  }
}

fn crowd() -> List<Peak> {
  List.filled_by(67, n => Peak { center: 200.0 + 12.0 * F64(n), width: 1.5, height: 100.0 })
}

const quiet_start = Stretch { from: 0.0, to: 150.0 }

test "a quiet stretch gives the noise of a crowded trace" {
  set_time_limit(120s)
  peaks = crowd()
  all = answers(each(Method.all), seed => spectrum(:level, peaks, 0.5, seed), [quiet_start])
  for found in all { expect 0.3 <= found.noise <= 0.8 }
}

// In this draw, one block of the stretch is by chance a third as noisy as all the others.
test "a lull in a quiet stretch doesn't make the rest of it count as loud" {
  scene = spectrum(:level, crowd(), 0.5, 32)
  expect scene.declaring([quiet_start]).separated().noise.is_near(0.5, 0.1)
}

const four_stretches = [
  Stretch { from: 100.0, to: 110.0 },
  Stretch { from: 300.0, to: 310.0 },
  Stretch { from: 700.0, to: 710.0 },
  Stretch { from: 900.0, to: 910.0 },
]

const two_stretches = [Stretch { from: 150.0, to: 160.0 }, Stretch { from: 240.0, to: 250.0 }]

test "bare stretches on a clean wave make no regions" {
  found = spectrum(:wave, [], 0.0)
    .declaring(four_stretches)
    .under(each(Method.all))
    .either_way(each(0, 1))
    .separated()
  expect found.regions.is_empty()
  expect found.corrected.all(value => value.abs() <= 0.3)
}

test "bare stretches on a wave leave a peak its area" {
  set_time_limit(120s)
  peak = Peak { center: 200.0, width: 4.0, height: 20.0 }
  empty = if each(true, false) { four_stretches[..] } else { two_stretches[..] }
  all = answers(each(Method.all), seed => spectrum(:wave, [peak], 0.1, seed), empty)
  for found in all { expect_nearly_right(found, [peak], 0.1, 0.0) }
  count = all.count(found => {
    has_only(found, [peak], 0.05) and not found.regions[0].is_uncertain
  })

  expect count >= 95
}

test "a step that's declared empty leaves a peak beyond it its area" {
  set_time_limit(120s)
  peak = Peak { center: 800.0, width: 5.0, height: 40.0 }
  all = answers(
    each(Method.all),
    seed => spectrum(:slope, [peak], 1.0, seed)
      .altered((x, y) => if x > 650.0 { y + 30.0 } else { y }),
    [Stretch { from: 640.0, to: 660.0 }],
  )

  for found in all { expect_nearly_right(found, [peak], 0.1, 0.0) }
}

test "single positions that are declared empty don't turn noise into regions" {
  set_time_limit(120s)
  positions = up_to(5000)
  empty = [500.0, 1500.0, 3500.0, 4500.0].map(x => Stretch { from: x, to: x })
  method = each(Method.all)
  all = answers(method, seed => sampled(positions, :level, [], 1.0, seed), empty)
  expect all.count(found => found.regions.is_empty()) >= 95

  // In one draw, the rolling minimum leaves a flagged swell that's under half as high as the noise.
  invented = if method == :rolling_minimum { 85.0 } else { 0.0 }
  for found in all { expect_nearly_right(found, [], 0.0, invented) }
}

test "the background follows a bump, a dip or a step in a stretch, and leaves the noise" {
  (height, is_step) = (each(-3000.0, -20.0, 20.0, 3000.0), each(true, false))
  bump = Peak { center: 350.0, width: 4.0, height }
  scene = spectrum(:wave, [], 0.5).altered((x, y) => {
    y + if not is_step { bump.at(x) } else if x > 350.0 { height } else { 0.0 }
  })

  empty = [Stretch { from: 290.0, to: 410.0 }]
  corrected = scene.declaring(empty)
    .under(each(Method.all))
    .either_way(each(0, 1))
    .separated().corrected[290..411]
  expect corrected.all(value => value.abs() < 2.5)
  expect corrected.count(value => value.abs() > 0.25) > 30
}

test "a front's tails outside its stretch aren't regions, but a peak on one is" {
  front = Peak { center: 100.0, width: 6.0, height: 3000.0 }
  rider = Peak { center: 122.0, width: 2.0, height: 200.0 }
  (empty, method, seed) = ([Stretch { from: 85.0, to: 115.0 }], each(Method.all), each(0..2))
  alone =
    spectrum(:slope, [front], 0.5, seed).declaring(empty).under(method).either_way(seed).separated()
  expect alone.regions.is_empty() and alone.corrected.all(value => value.abs() < 2.5)

  ridden = spectrum(:slope, [front, rider], 0.5, seed)
    .declaring(empty)
    .under(method)
    .either_way(seed)
    .separated()
  expect ridden.regions is [region] and region.from < rider.center < region.to
}

test "declaring a spike on top of a peak leaves both halves of the peak" {
  peak = Peak { center: 500.0, width: 8.0, height: 100.0 }
  scene = spectrum(:slope, [peak], 0.5).altered((x, y) => if x == 500.0 { y + 500.0 } else { y })
  found = scene.declaring([Stretch { from: 500.0, to: 500.0 }]).under(each(Method.all)).separated()
  expect found.regions is [left, right]
    and (left.area + right.area).is_near(peak.area() - peak.height, 50.0)
}

test "a peak with no feet keeps its area, with bare floor declared right up to it" {
  scene = spectrum(:slope, [], 0.5, each(0..3)).altered((x, y) => {
    if 500.0 <= x < 620.0 { y + 100.0 * ((500.0 - x) / 20.0).exp() } else { y }
  })

  both = [Stretch { from: 0.0, to: 499.0 }, Stretch { from: 620.0, to: 1000.0 }]
  found = scene.declaring(both[..each(1, 2)]).under(each(Method.all)).separated()
  expect found.regions.any(region => region.from == 500.0 and region.area.is_near(2045.0, 60.0))
}

test "missing samples that are marked and declared empty don't hide the peaks" {
  peak = Peak { center: 500.0, width: 4.0, height: 20.0 }
  missing = List.filled_by(200, n => F64(5 * n + 2)).filter(x => (x - peak.center).abs() > 20.0)
  scene = spectrum(:slope, [peak], 1.0).altered((x, y) => if missing.has(x) { -9999.0 } else { y })
  empty = missing.map(x => Stretch { from: x, to: x })
  found = scene.declaring(empty).under(each(Method.all)).separated()
  expect found.noise.is_near(1.0, 0.15)
  expect_nearly_right(found, [peak], 0.1, 0.0)
}

test "a good sample between two marked stretches keeps its own background" {
  empty = [Stretch { from: 300.0, to: 349.0 }, Stretch { from: 351.0, to: 400.0 }]
  scene = spectrum(:slope, [], 1.0).altered((x, y) => {
    if empty.any(stretch => stretch.covers(x)) { 9999.0 } else { y }
  })

  found = scene.declaring(empty).under(each(Method.all)).separated()
  expect found.corrected[350].abs() < 5.0 and found.dead_samples.is_empty()
}

test "a step is still seen in a short stretch, with bare positions declared close on both sides" {
  peak = Peak { center: 800.0, width: 5.0, height: 40.0 }
  scene = spectrum(:slope, [peak], 1.0).altered((x, y) => if x > 650.0 { y + 30.0 } else { y })
  empty = [(643.0, 643.0), (648.0, 653.0), (658.0, 658.0)].map(((from, to)) => Stretch { from, to })
  expect_nearly_right(scene.declaring(empty).under(each(Method.all)).separated(), [peak], 0.1, 0.0)
}

test "declaring a bump empty brings every method's background up to it" {
  bump = Peak { center: 500.0, width: 30.0, height: 20.0 }
  empty = [Stretch { from: 400.0, to: 600.0 }]
  scene = spectrum(:slope, [sharp_peaks[0], bump], 0.2).declaring(empty)
  found = scene.with_margin(:area(1.0)).under(each(Method.all)).separated()
  expect found.regions.size == 1
  expect found.corrected[400..601].all(y => y.abs() < 1.0)
}

test "an artifact in an empty stretch doesn't disturb the peaks outside it" {
  artifact = Peak { center: 350.0, width: 4.0, height: each(-1000.0, 1000.0) }
  scene = spectrum(:slope, sharp_peaks + [artifact], 1.0)
  empty = [Stretch { from: 310.0, to: 390.0 }]
  found = scene.declaring(empty).with_margin(:area(1.0)).under(each(Method.all)).separated()
  for peak in sharp_peaks { expect area_error(found, peak) < 0.05 }
}

test "in an empty stretch, the background is much smoother than the noise" {
  empty = [Stretch { from: 250.0, to: 450.0 }]
  scene = spectrum(:slope, sharp_peaks, 1.0, each(0..4)).declaring(empty)
  found = scene.with_margin(:area(1.0)).under(each(Method.all)).separated()
  for at in 260..440 {
    expect found.background[at].is_near(Drift.slope.at(F64(at)), 0.5)
  }
}

test "a row of declared steps spoils no peak, if they're further apart than the widest peak" {
  peaks = [125.0, 425.0, 825.0].map(center => Peak { center, width: 2.0, height: 50.0 })
  steps = List.filled_by(19, number => 50.0 * F64(number + 1))
  scene = Scene
    .new(up_to(999), x => 100.0 + 100.0 * (x / 50.0).floor(), peaks)
    .declaring(steps.map(x => Stretch { from: x - 1.0, to: x }))
  expect has_only(scene.using(Options { noise: 1.0, widest_peak: 40.0 }).separated(), peaks, 0.01)
}

// In the tests from here on, the traces and the stretches are drawn. Declaring the stretches should
// never spoil the answer that the trace gives when they're bare and nothing is declared.

const draws = 100

fn pick(edit rng: random.Rng, choices: [F64]) -> F64 { choices[rng.below(choices.size)] }

// The axis may be coarse or fine, even or uneven, and rising or falling.
fn draw_scene(edit rng: random.Rng) -> Scene {
  (spacing, jitter) = (pick(edit rng, [0.5, 1.0, 1.0, 2.0]), pick(edit rng, [0.0, 0.0, 0.8]))
  size = (1000.0 / spacing).to_int_clamped(0, 2000)
  var positions = List.filled_by(size + 1, at => spacing * (F64(at) + jitter * rng.float()))
  if rng.chance(0.5) { positions.reverse() }

  center = 250.0 + 500.0 * rng.float()
  peaks: List<Peak> = match rng.below(4) {
    0 => []
    1 => [Peak { center, width: 4.0, height: 20.0 }]
    2 => [Peak { center, width: 25.0, height: 50.0 }]
    else => copy sharp_peaks
  }

  (drift, noise) = (Drift.all[rng.below(Drift.all.size)], pick(edit rng, [0.1, 0.5, 1.0]))
  sampled(positions, drift, peaks, noise, rng.below(1_000_000))
}

// A stretch that begins on a sample, and is at least `clearance` away from every peak's feet.
fn draw_stretch(edit rng: random.Rng, scene: Scene, lengths: [F64], clearance: F64) -> Stretch {
  loop {
    from = pick(edit rng, scene.positions)
    to = from + pick(edit rng, lengths)
    is_clear = scene.peaks.all(peak => {
      reach = 4.5 * peak.width + clearance
      to < peak.center - reach or from > peak.center + reach
    })

    if is_clear and to <= 1000.0 { return Stretch { from, to } }
  }
}

type Content = bump | step | plateau | burst | blank | marker

// Puts an artifact of either sign in the stretch.
fn disturb(edit rng: random.Rng, scene: Scene, stretch: Stretch, content: Content) -> Scene {
  height = pick(edit rng, [-1.0, 1.0]) * pick(edit rng, [10.0, 100.0, 3000.0])
  center = (stretch.from + stretch.to) / 2.0
  bump = Peak { center, width: (stretch.to - stretch.from) / 12.0, height }
  scene.altered((x, y) => match content {
    :step if x > center => y + height
    _ if not stretch.covers(x) => y
    :step => y
    :bump => y + bump.at(x)
    :plateau => y + height
    :burst => y + height * rng.normal()
    :blank => 0.0
    :marker => height * 1e300
  })
}

test "whatever a stretch holds, the noise is the trace's own" {
  set_time_limit(120s)
  content = each(Content.all)
  for seed in 0..draws / 2 {
    var rng = random.new(seed)
    scene = draw_scene(edit rng)
    stretch = draw_stretch(edit rng, scene, [20.0, 60.0, 120.0, 300.0], 0.0)
    found =
      disturb(edit rng, scene, stretch, content).declaring([stretch]).either_way(seed).separated()
    expect 0.7 <= found.noise / scene.noises[0] <= 1.4
  }
}

// How far off a peak's area may be, and how much area may be invented. These are a little above the
// worst in the draws. For scale, the smallest peak's area is 200.
table limits(method: Method) -> (F64, F64) {
  :asymmetric_smoothing => (0.1, 10.0)
  :rolling_minimum      => (0.12, 45.0)
  :convex_hull          => (0.16, 140.0)
}

// Some answers are only just right with nothing declared, and any change can tip them. So a few in
// a hundred are allowed for, but none may be far off.
fn count_spoiled(declare: fn(edit random.Rng, Scene) -> Scene) -> Int {
  method = each(Method.all)
  (tolerance, invented) = limits(method)
  var spoiled = 0, solved = 0
  for seed in 0..draws {
    var rng = random.new(seed)
    scene = draw_scene(edit rng)
    if not has_only(scene.under(method).either_way(seed).separated(), scene.peaks, 0.1) { continue }
    solved += 1
    found = declare(edit rng, scene).under(method).either_way(seed).separated()
    expect_nearly_right(found, scene.peaks, tolerance, invented)
    if not has_only(found, scene.peaks, 0.1) { spoiled += 1 }
  }

  expect solved >= 80
  spoiled
}

// The tests below skip the draws that are wrong to begin with, so this one bounds those.
test "with nothing declared, few answers are wrong, and none is far off" {
  set_time_limit(120s)
  (method, tolerance, invented, most_wrong) = each(
    (Method.asymmetric_smoothing, 0.1, 0.0, 0),
    (Method.rolling_minimum, 0.12, 170.0, 5),
    (Method.convex_hull, 0.12, 100.0, 5),
  )

  var wrong = 0
  for seed in 0..draws {
    var rng = random.new(seed)
    scene = draw_scene(edit rng)
    found = scene.under(method).either_way(seed).separated()
    expect_nearly_right(found, scene.peaks, tolerance, invented)
    if not has_only(found, scene.peaks, 0.1) { wrong += 1 }
  }

  expect wrong <= most_wrong
}

test "declaring bare floor empty doesn't spoil the answer" {
  set_time_limit(120s)
  (length, count) = each((0.0, 4), (0.0, 40), (10.0, 4), (55.0, 1), (150.0, 2))
  spoiled = count_spoiled((edit rng, scene) => {
    scene.declaring(List.filled_by(count, _ => draw_stretch(edit rng, scene, [length], 0.0)))
  })

  expect spoiled <= 3
}

test "an artifact that's declared empty doesn't spoil the answer" {
  set_time_limit(120s)
  content = each(Content.all)
  spoiled = count_spoiled((edit rng, scene) => {
    stretch = draw_stretch(edit rng, scene, [20.0, 60.0, 120.0], 25.0)
    bare = draw_stretch(edit rng, scene, [0.0, 10.0], 0.0)
    disturb(edit rng, scene, stretch, content).declaring([stretch, bare])
  })

  expect spoiled <= 5
}

// Marks up to two in five of the samples away from the peaks as missing, at random or at regular
// intervals, and declares each one.
fn mask(edit rng: random.Rng, scene: Scene) -> Scene {
  (interval, is_regular) = ([3, 4, 5, 10, 16, 40][rng.below(6)], rng.chance(0.5))
  marker = pick(edit rng, [-9999.0, 9999.0, 1e300])
  var values = copy scene.values, empty = List<Stretch>()
  for at, x in scene.positions {
    is_missing = if is_regular { at % interval == 1 } else { rng.chance(1.2 / F64(interval)) }
    if is_missing and scene.peaks.all(peak => (x - peak.center).abs() > 4.5 * peak.width) {
      values[at] = marker
      empty.push(Stretch { from: x, to: x })
    }
  }

  Scene { ..scene, values, empty }
}

test "however many samples are marked and declared, the noise is the trace's own" {
  set_time_limit(120s)
  for seed in 0..draws {
    var rng = random.new(seed)
    scene = draw_scene(edit rng)
    found = mask(edit rng, scene).either_way(seed).separated()
    expect 0.7 <= found.noise / scene.noises[0] <= 1.4
  }
}

test "scattered samples that are marked and declared don't spoil the answer" {
  set_time_limit(120s)
  expect count_spoiled((edit rng, scene) => mask(edit rng, scene)) <= 5
}

test "what the stretches hold never spreads to the background between them" {
  set_time_limit(120s)
  method = each(Method.all)
  for seed in 0..draws / 2 {
    var rng = random.new(seed)
    scene = draw_scene(edit rng)
    (positions, marker) = (scene.positions, pick(edit rng, [-9999.0, 9999.0, 1e300]))

    // The stretches are up to three samples from each other, and from an end of the trace.
    var values = copy scene.values, empty = List<Stretch>(), start = 1 + rng.below(3)
    for _ in 0..1 + rng.below(4) {
      end = start + 1 + rng.below(10)
      for at in start..end { values[at] = marker }
      empty.push(Stretch { from: positions[start], to: positions[end - 1] })
      start = end + 1 + rng.below(3)
    }

    found = Scene { ..scene, values, empty }.under(method).either_way(seed).separated()
    for at in 0..start { expect found.corrected[at].abs() < 6.0 * scene.noises[0] }
  }
}

// The top of the arch under this peak once became part of it, and added 59% with no flag.
test "four bare positions don't add an arch to a peak's area" {
  var rng = random.new(1035)
  scene = draw_scene(edit rng)
  empty = List.filled_by(4, _ => draw_stretch(edit rng, scene, [0.0], 0.0))
  found = scene.declaring(empty).either_way(1035).separated()
  expect_nearly_right(found, scene.peaks, 0.03, 0.0)
}
