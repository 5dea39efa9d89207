// Draws traces and empty stretches of many kinds. Declaring the stretches should never spoil the
// answer that the trace gives when they're bare and nothing is declared.

import backdrop { Method, Separation, Stretch, Trace }
import random
import ./synthetic {
  Drift, Peak, altered, expect_nearly_right, sampled, separate_either_way, sharp_peaks,
}

const draws = 100

data Scene { trace: Trace, peaks: List<Peak>, noise: F64 }

fn pick(edit rng: random.Rng, choices: [F64]) -> F64 { choices[rng.below(choices.size)] }

// The axis may be coarse or fine, even or uneven, and rising or falling.
fn draw_scene(edit rng: random.Rng) -> Scene {
  (spacing, jitter) = (pick(edit rng, [0.5, 1.0, 1.0, 2.0]), pick(edit rng, [0.0, 0.0, 0.8]))
  size = (1000.0 / spacing).to_int_clamped(0, 2000)
  var positions = List.filled_by(size + 1, at => spacing * (F64(at) + jitter * rng.float()))
  if rng.chance(0.5) { positions.reverse() }

  center = 250.0 + 500.0 * rng.float()
  peaks: List<Peak> = match rng.below(4) {
    0 => []
    1 => [Peak { center, width: 4.0, height: 20.0 }]
    2 => [Peak { center, width: 25.0, height: 50.0 }]
    else => copy sharp_peaks
  }

  (drift, noise) = (Drift.all[rng.below(Drift.all.size)], pick(edit rng, [0.1, 0.5, 1.0]))
  Scene { trace: sampled(positions, drift, peaks, noise, rng.below(1_000_000)), peaks, noise }
}

// A stretch that begins on a sample, and is at least `clearance` away from every peak's feet.
fn draw_stretch(edit rng: random.Rng, scene: Scene, lengths: [F64], clearance: F64) -> Stretch {
  loop {
    from = pick(edit rng, scene.trace.positions)
    to = from + pick(edit rng, lengths)
    is_clear = scene.peaks.all(peak => {
      reach = 4.5 * peak.width + clearance
      to < peak.center - reach or from > peak.center + reach
    })

    if is_clear and to <= 1000.0 { return Stretch { from, to } }
  }
}

type Content = bump | step | plateau | burst | blank | marker

// Puts an artifact of either sign in the stretch.
fn disturb(edit rng: random.Rng, trace: Trace, stretch: Stretch, content: Content) -> Trace {
  height = pick(edit rng, [-1.0, 1.0]) * pick(edit rng, [10.0, 100.0, 3000.0])
  center = (stretch.from + stretch.to) / 2.0
  bump = Peak { center, width: (stretch.to - stretch.from) / 12.0, height }
  altered(trace, (x, y) => match content {
    :step if x > center => y + height
    _ if not stretch.covers(x) => y
    :step => y
    :bump => y + bump.at(x)
    :plateau => y + height
    :burst => y + height * rng.normal()
    :blank => 0.0
    :marker => height * 1e300
  })
}

test "whatever a stretch holds, the noise is the trace's own" {
  set_time_limit(120s)
  content = each(Content.all)
  for seed in 0..draws / 2 {
    var rng = random.new(seed)
    scene = draw_scene(edit rng)
    stretch = draw_stretch(edit rng, scene, [20.0, 60.0, 120.0, 300.0], 0.0)
    trace = disturb(edit rng, scene.trace, stretch, content)
    found = separate_either_way(trace, [stretch], :asymmetric_smoothing, seed)
    expect 0.7 <= found.noise / scene.noise <= 1.4
  }
}

// Whether there's a region for each peak, with its area, and no other.
fn Scene.is_solved_by(self, found: Separation) -> Bool {
  found.regions.size == @peaks.size
    and @peaks.all(peak => found.regions.any(region => peak.is_measured_by(region, 0.1)))
}

// How far off a peak's area may be, and how much area may be invented. These are a little above the
// worst in the draws. For scale, the smallest peak's area is 200.
table limits(method: Method) -> (F64, F64) {
  :asymmetric_smoothing => (0.1, 10.0)
  :rolling_minimum      => (0.12, 45.0)
  :convex_hull          => (0.16, 140.0)
}

// Some answers are only just right with nothing declared, and any change can tip them. So a few in
// a hundred are allowed for, but none may be far off.
fn count_spoiled(draw: fn(edit random.Rng, Scene) -> (Trace, List<Stretch>)) -> Int {
  method = each(Method.all)
  (tolerance, invented) = limits(method)
  var spoiled = 0, solved = 0
  for seed in 0..draws {
    var rng = random.new(seed)
    scene = draw_scene(edit rng)
    if not scene.is_solved_by(separate_either_way(scene.trace, [], method, seed)) { continue }
    solved += 1
    (trace, empty) = draw(edit rng, scene)
    found = separate_either_way(trace, empty, method, seed)
    expect_nearly_right(found, scene.peaks, tolerance, invented)
    if not scene.is_solved_by(found) { spoiled += 1 }
  }

  expect solved >= 80
  spoiled
}

// The tests below skip the draws that are wrong to begin with, so this one bounds those.
test "with nothing declared, few answers are wrong, and none is far off" {
  set_time_limit(120s)
  (method, tolerance, invented, most_wrong) = each(
    (Method.asymmetric_smoothing, 0.1, 0.0, 0),
    (Method.rolling_minimum, 0.12, 170.0, 5),
    (Method.convex_hull, 0.12, 100.0, 5),
  )

  var wrong = 0
  for seed in 0..draws {
    var rng = random.new(seed)
    scene = draw_scene(edit rng)
    found = separate_either_way(scene.trace, [], method, seed)
    expect_nearly_right(found, scene.peaks, tolerance, invented)
    if not scene.is_solved_by(found) { wrong += 1 }
  }

  expect wrong <= most_wrong
}

test "declaring bare floor empty doesn't spoil the answer" {
  set_time_limit(120s)
  (length, count) = each((0.0, 4), (0.0, 40), (10.0, 4), (55.0, 1), (150.0, 2))
  spoiled = count_spoiled((edit rng, scene) => {
    (copy scene.trace, List.filled_by(count, _ => draw_stretch(edit rng, scene, [length], 0.0)))
  })

  expect spoiled <= 3
}

test "an artifact that's declared empty doesn't spoil the answer" {
  set_time_limit(120s)
  content = each(Content.all)
  spoiled = count_spoiled((edit rng, scene) => {
    stretch = draw_stretch(edit rng, scene, [20.0, 60.0, 120.0], 25.0)
    bare = draw_stretch(edit rng, scene, [0.0, 10.0], 0.0)
    (disturb(edit rng, scene.trace, stretch, content), [stretch, bare])
  })

  expect spoiled <= 5
}

// Marks up to two in five of the samples away from the peaks as missing, at random or at regular
// intervals, and declares each one.
fn mask(edit rng: random.Rng, scene: Scene) -> (Trace, List<Stretch>) {
  (interval, is_regular) = ([3, 4, 5, 10, 16, 40][rng.below(6)], rng.chance(0.5))
  marker = pick(edit rng, [-9999.0, 9999.0, 1e300])
  var values = copy scene.trace.values, empty = List<Stretch>()
  for at, x in scene.trace.positions {
    is_missing = if is_regular { at % interval == 1 } else { rng.chance(1.2 / F64(interval)) }
    if is_missing and scene.peaks.all(peak => (x - peak.center).abs() > 4.5 * peak.width) {
      values[at] = marker
      empty.push(Stretch { from: x, to: x })
    }
  }

  (Trace.new(scene.trace.positions, values), empty)
}

test "however many samples are marked and declared, the noise is the trace's own" {
  set_time_limit(120s)
  for seed in 0..draws {
    var rng = random.new(seed)
    scene = draw_scene(edit rng)
    (trace, empty) = mask(edit rng, scene)
    found = separate_either_way(trace, empty, :asymmetric_smoothing, seed)
    expect 0.7 <= found.noise / scene.noise <= 1.4
  }
}

test "scattered samples that are marked and declared don't spoil the answer" {
  set_time_limit(120s)
  expect count_spoiled((edit rng, scene) => mask(edit rng, scene)) <= 5
}

test "what the stretches hold never spreads to the background between them" {
  set_time_limit(120s)
  method = each(Method.all)
  for seed in 0..draws / 2 {
    var rng = random.new(seed)
    scene = draw_scene(edit rng)
    (positions, marker) = (scene.trace.positions, pick(edit rng, [-9999.0, 9999.0, 1e300]))

    // The stretches are up to three samples from each other, and from an end of the trace.
    var values = copy scene.trace.values, empty = List<Stretch>(), start = 1 + rng.below(3)
    for _ in 0..1 + rng.below(4) {
      end = start + 1 + rng.below(10)
      for at in start..end { values[at] = marker }
      empty.push(Stretch { from: positions[start], to: positions[end - 1] })
      start = end + 1 + rng.below(3)
    }

    found = separate_either_way(Trace.new(positions, values), empty, method, seed)
    for at in 0..start { expect found.corrected[at].abs() < 6.0 * scene.noise }
  }
}

// The top of the arch under this peak once became part of it, and added 59% with no flag.
test "four bare positions don't add an arch to a peak's area" {
  var rng = random.new(1035)
  scene = draw_scene(edit rng)
  empty = List.filled_by(4, _ => draw_stretch(edit rng, scene, [0.0], 0.0))
  found = separate_either_way(scene.trace, empty, :asymmetric_smoothing, 1035)
  expect_nearly_right(found, scene.peaks, 0.03, 0.0)
}
