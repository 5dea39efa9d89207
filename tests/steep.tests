// A steep tail at an end of the trace doesn't hide or spoil the peaks away from it.

import backdrop { Direction, Options, Separation }
import random
import ./judging { any_area, count_measured, count_wrong, keeps, other_regions }
import ./scenes { Scene, Way, up_to }
import ./synthetic { Peak }

type Floor = exponential | wing | tall_wing | lorentzian | square_law

// Its height at a position from 0 to 2000.
fn Floor.at(self, x: F64) -> F64 {
  100.0 + match self {
    :exponential => 3000.0 * (-x / 20.0).exp()
    :wing => 20_000.0 / (x + 20.0)
    :tall_wing => 200_000.0 / (x + 20.0)
    :lorentzian => 3000.0 / (1.0 + (x / 20.0).powi(2))
    :square_law => 10_000.0 * (50.0 / (x + 50.0)).powi(2)
  }
}

fn six_peaks(height: F64) -> List<Peak> {
  List.filled_by(6, number => Peak { center: 300.0 * F64(number + 1), width: 4.0, height })
}

fn on_tail(floor: Floor, peaks: [Peak]) -> Scene { Scene.new(up_to(2000), x => floor.at(x), peaks) }

// Whether each region is a peak's, or reaches no further than this position.
fn has_nothing_else(found: Separation, peaks: [Peak], limit: F64) -> Bool {
  other_regions(found, peaks).all(region => max(region.from, region.to) <= limit)
}

// Separates 100 draws. The peaks within `width` of the tail's end only have to be found.
fn expect_just(peaks: [Peak], width: F64, draw: fn(Int) -> Scene) {
  all = List.filled_by(100, seed => draw(seed).separated())
  for peak in peaks {
    expect count_measured(all, peak, if peak.center < width { any_area } else { 0.1 }) >= 90
  }

  expect all.count(found => has_nothing_else(found, peaks, width)) >= 90
}

test "six peaks are found after a short tail, at either end and in either direction" {
  set_time_limit(120s)
  (is_upside_down, is_reversed) = each((false, false), (false, true), (true, false))
  clean = on_tail(:exponential, six_peaks(20.0)).turned(false, is_reversed)
  expect_just(clean.peaks, 400.0, seed => clean.noisy(1.0, seed).turned(is_upside_down))
}

test "six peaks are found on a long wing" {
  set_time_limit(120s)
  (floor, height) = each(
    (Floor.wing, 20.0),
    (Floor.tall_wing, 20.0),
    (Floor.tall_wing, 1000.0),
    (Floor.lorentzian, 100.0),
  )

  clean = on_tail(floor, six_peaks(height))
  expect_just(clean.peaks, 400.0, seed => clean.noisy(1.0, seed))
}

test "six peaks are found on a wing that's still steep beyond the widest peak" {
  set_time_limit(120s)
  clean = on_tail(:square_law, six_peaks(20.0)).using(Options { widest_peak: 100.0 })
  expect_just(clean.peaks, 100.0, seed => clean.noisy(1.0, seed))
}

test "a bare tail makes no region beyond the widest peak" {
  set_time_limit(120s)
  clean = on_tail(each(Floor.all), [])
  expect_just([], 400.0, seed => clean.noisy(1.0, seed))
}

fn direct_beam(angle: F64) -> F64 { 30.0 + 40_000.0 / angle.powi(2) }

const powder_lines = [
  Peak { center: 21.0, width: 0.06, height: 1500.0 },
  Peak { center: 26.6, width: 0.06, height: 9000.0 },
  Peak { center: 36.5, width: 0.07, height: 600.0 },
  Peak { center: 50.1, width: 0.08, height: 900.0 },
  Peak { center: 60.0, width: 0.09, height: 60.0 },
  Peak { center: 68.0, width: 0.1, height: 45.0 },
  Peak { center: 75.0, width: 0.1, height: 35.0 },
]

test "a powder scan from 2 degrees keeps its background and its weak lines" {
  set_time_limit(120s)
  angles = List.filled_by(3901, at => 2.0 + 0.02 * F64(at))
  clean = Scene.new(angles, direct_beam, powder_lines).told(each(Way.counted, Way.listed))
  all = List.filled_by(100, seed => clean.counted(seed).separated())
  expect all.count(found => {
    List
      .filled_by(3101, at => found.background[800 + at] / direct_beam(angles[800 + at]))
      .all(ratio => ratio.is_near(1.0, 0.2))
  }) >= 95

  for number, line in powder_lines {
    expect count_measured(all, line, if number < 4 { 0.1 } else { 0.4 }) >= 90
  }

  expect all.count(found => has_nothing_else(found, powder_lines, 17.6)) >= 90
}

// In the tests from here on, the tails are drawn. Whatever a tail's shape, height and length, the
// trace beyond it comes out as it does without it.

type Shape = exponential | inverse | inverse_square | lorentzian | gaussian

// It falls from `height` at position 0, over a few times its `length`.
data Tail { shape: Shape, height: F64, length: F64 }

fn Tail.at(self, x: F64) -> F64 {
  along = x / @length
  @height * match @shape {
    :exponential => (-along).exp()
    :inverse => 1.0 / (1.0 + along)
    :inverse_square => 1.0 / (1.0 + along).powi(2)
    :lorentzian => 1.0 / (1.0 + along * along)
    :gaussian => (-0.5 * along * along).exp()
  }
}

// Positions go from 0 to 1000, so the default widest peak is 200.
const default_width = 200.0

fn draw_tail(edit rng: random.Rng) -> Tail {
  Tail {
    shape: Shape.all[rng.below(5)],
    height: 30.0 * 3000.0.pow(rng.float()),
    length: 2.0 * 12.0.pow(rng.float()),
  }
}

// A broad peak, tall or low, and two sharp ones, in any order beyond the first width. Their heights
// are in times the noise.
fn draw_peaks(edit rng: random.Rng) -> List<Peak> {
  broad = rng.below(3)
  List.filled_by(3, number => {
    center = 300.0 + 250.0 * F64(number) + 50.0 * rng.float()
    if number == broad {
      Peak { center, width: 15.0 + 10.0 * rng.float(), height: [4.0, 12.0][rng.below(2)] }
    } else {
      Peak { center, width: 4.0, height: 15.0 + 10.0 * rng.float() }
    }
  })
}

// The floor falls from position 0 whichever way the peaks point, and that may be the last sample.
// Noise that's listed is that of counts too.
fn draw_scene(edit rng: random.Rng, way: Way, floor_at: fn(F64) -> F64, peaks: [Peak]) -> Scene {
  positions = if rng.chance(0.5) { up_to(1000).reversed() } else { up_to(1000) }
  direction = Direction.all[rng.below(2)]
  bare = Scene.new(positions, x => floor_at(x), [], direction).told(way)
  if way is :estimated | :given { return bare.with_peaks(peaks).noisy_by(edit rng, _ => 1.0) }
  scaled = peaks.map(peak => Peak { ..peak, height: peak.height * floor_at(peak.center).sqrt() })
  bare.with_peaks(scaled).counted_by(edit rng)
}

// A broad, low peak often comes out a quarter low on a level floor too.
fn tolerance_of(peak: Peak, scene: Scene, found: Separation) -> F64 {
  at = scene.positions.find(peak.center.round()) else panic("the peak is in the trace")
  if peak.height < 8.0 * found.local_noise[at] { 0.4 } else { 0.2 }
}

// Whether the answer is right between these positions: each peak keeps its area, there's no other
// region, and the background runs through the bare floor.
fn is_right_within(scene: Scene, from: F64, to: F64) -> Bool {
  found = scene.separated()
  inside = scene.peaks.filter(peak => from < peak.center < to)
  inside.all(peak => keeps(found, [peak], tolerance_of(peak, scene, found)))
    and other_regions(found, scene.peaks)
      .all(region => max(region.from, region.to) <= from or min(region.from, region.to) >= to)
    and List.filled_by(scene.floor.size, at => at).all(at => {
      not from < scene.positions[at] < to
        or found.labels[at] != :background
        or found.background[at].is_near(scene.floor[at], found.local_noise[at])
    })
}

// The level floor gives the standard. It's high enough for the deepest dips in counts.
test "beyond a tail of any kind, the answer is as good as on a level floor" {
  set_time_limit(120s)
  way = each(Way.all)
  expect count_wrong(100, seed => {
    var rng = random.new(seed)
    (tail, peaks) = (draw_tail(edit rng), draw_peaks(edit rng))
    is_right_within(
      draw_scene(edit rng, way, x => 1000.0 + tail.at(x), peaks),
      default_width,
      1001.0,
    ) or not is_right_within(draw_scene(edit rng, way, _ => 1000.0, peaks), default_width, 1001.0)
  }) <= 3
}

test "a trace may have a tail at each end" {
  set_time_limit(120s)
  expect count_wrong(60, seed => {
    var rng = random.new(seed)
    (first, last) = (draw_tail(edit rng), draw_tail(edit rng))
    peaks = copy draw_peaks(edit rng)[..2]
    scene = draw_scene(edit rng, :estimated, x => first.at(x) + last.at(1000.0 - x), peaks)
    is_right_within(scene, default_width, 1000.0 - default_width)
  }) <= 3
}

test "a tail may be on a dome" {
  set_time_limit(120s)
  expect count_wrong(60, seed => {
    var rng = random.new(seed)
    (tail, peaks) = (draw_tail(edit rng), draw_peaks(edit rng))
    dome = Peak { center: 400.0, width: 300.0, height: 30.0 * 30.0.pow(rng.float()) }
    scene = draw_scene(edit rng, :estimated, x => dome.at(x) + tail.at(x), peaks)
    is_right_within(scene, default_width, 1001.0)
  }) <= 4
}

test "a tail may be longer than the widest peak" {
  set_time_limit(120s)
  expect count_wrong(60, seed => {
    var rng = random.new(seed)
    tail = draw_tail(edit rng)
    peaks = [90.0, 200.0, 500.0, 900.0].map(center => Peak { center, width: 3.0, height: 30.0 })
    scene = draw_scene(edit rng, :estimated, x => tail.at(x), peaks)
    is_right_within(scene.using(Options { widest_peak: 50.0 }), 50.0, 1001.0)
  }) <= 3
}

test "a tall, sharp peak close to a tail is found, and spoils nothing further off" {
  set_time_limit(120s)
  expect count_wrong(60, seed => {
    var rng = random.new(seed)
    near = Peak {
      center: 40.0 + 140.0 * rng.float(),
      width: 4.0,
      height: 100.0 * 100.0.pow(rng.float()),
    }

    tail = draw_tail(edit rng)
    scene = draw_scene(edit rng, :estimated, x => tail.at(x), [near] + draw_peaks(edit rng))
    keeps(scene.separated(), [near], any_area) and is_right_within(scene, default_width, 1001.0)
  }) <= 3
}

test "a tail may begin after a break in the axis" {
  set_time_limit(120s)
  expect count_wrong(60, seed => {
    var rng = random.new(seed)
    (tail, peaks) = (draw_tail(edit rng), draw_peaks(edit rng))
    positions = List.filled_by(1501, at => F64(if at < 500 { at - 5000 } else { at - 500 }))
    scene = Scene
      .new(positions, x => if x < 0.0 { 0.0 } else { tail.at(x) }, peaks)
      .noisy_by(edit rng, _ => 1.0)
      .using(Options { widest_peak: default_width })
    is_right_within(scene, default_width, 1001.0) and is_right_within(scene, -5001.0, 0.0)
  }) <= 3
}
