// Whatever a tail's shape, height and length, the trace beyond it comes out as it does without it.

import backdrop { Counts, Direction, Options, Separation, Trace, separate }
import random
import ./synthetic { Peak, draw_count }

type Shape = exponential | inverse | inverse_square | lorentzian | gaussian
type Noise = estimated | given | listed | counted

// It falls from `height` at position 0, over a few times its `length`.
data Tail { shape: Shape, height: F64, length: F64 }

fn Tail.at(self, x: F64) -> F64 {
  along = x / @length
  @height * match @shape {
    :exponential => (-along).exp()
    :inverse => 1.0 / (1.0 + along)
    :inverse_square => 1.0 / (1.0 + along).powi(2)
    :lorentzian => 1.0 / (1.0 + along * along)
    :gaussian => (-0.5 * along * along).exp()
  }
}

// Positions go from 0 to 1000, so the default widest peak is 200.
const width = 200.0

fn draw_tail(edit rng: random.Rng) -> Tail {
  Tail {
    shape: Shape.all[rng.below(5)],
    height: 30.0 * 3000.0.pow(rng.float()),
    length: 2.0 * 12.0.pow(rng.float()),
  }
}

// A broad peak, tall or low, and two sharp ones, in any order beyond the first width. Their heights
// are in times the noise.
fn draw_peaks(edit rng: random.Rng) -> List<Peak> {
  broad = rng.below(3)
  List.filled_by(3, number => {
    center = 300.0 + 250.0 * F64(number) + 50.0 * rng.float()
    if number == broad {
      Peak { center, width: 15.0 + 10.0 * rng.float(), height: [4.0, 12.0][rng.below(2)] }
    } else {
      Peak { center, width: 4.0, height: 15.0 + 10.0 * rng.float() }
    }
  })
}

// A trace to separate, and the floor and the peaks that it was made from.
data Made {
  trace: Trace,
  options: Options,
  direction: Direction,
  floor: List<F64>,
  peaks: List<Peak>,
}

// The floor falls from position 0 whichever way the peaks point, and that may be the last sample.
fn make(edit rng: random.Rng, noise: Noise, floor_at: fn(F64) -> F64, peaks: [Peak]) -> Made {
  var positions = List.filled_by(1001, at => F64(at))
  if rng.chance(0.5) { positions.reverse() }
  (direction, sign) = [(Direction.up, 1.0), (Direction.down, -1.0)][rng.below(2)]
  varies = noise is :listed | :counted
  scaled = peaks.map(peak => Peak {
    ..peak,
    height: if varies { peak.height * floor_at(peak.center).sqrt() } else { peak.height },
  })

  floor = positions.map(x => floor_at(x))
  values = positions.map(x => {
    mean = floor_at(x) + sign * scaled.sum(peak => peak.at(x))
    if varies { draw_count(edit rng, mean) } else { mean + rng.normal() }
  })

  options = match noise {
    :estimated => Options {}
    :given => Options { noise: 1.0 }
    :listed => Options { varying_noise: :per_sample(floor.map(mean => mean.sqrt())) }
    :counted => Options { varying_noise: :counts(Counts {}) }
  }

  Made { trace: Trace.new(positions, values), options, direction, floor, peaks: scaled }
}

fn Made.separated(self) -> Separation { separate(@trace, @direction, :fraction(0.1), [], @options) }

// A broad, low peak often comes out a quarter low on a level floor too.
fn Made.tolerance(self, found: Separation, peak: Peak) -> F64 {
  at = @trace.positions.find(peak.center.round()) else panic("the peak is in the trace")
  if peak.height < 8.0 * found.local_noise[at] { 0.4 } else { 0.2 }
}

// Whether the answer is right between these positions: each peak keeps its area, there's no other
// region, and the background runs through the bare floor.
fn Made.is_right_within(self, from: F64, to: F64) -> Bool {
  found = @separated()
  inside = @peaks.filter(peak => from < peak.center < to)
  others = found.regions.filter(region => {
    not @peaks.any(peak => peak.is_measured_by(region, F64.infinity()))
  })

  inside.all(
    peak => found.regions.any(region => peak.is_measured_by(region, @tolerance(found, peak)))
  )
    and others.all(
      region => max(region.from, region.to) <= from or min(region.from, region.to) >= to
    )
    and List.filled_by(@floor.size, at => at).all(at => {
      not from < @trace.positions[at] < to
        or found.labels[at] != :background
        or found.background[at].is_near(@floor[at], found.local_noise[at])
    })
}

// The level floor gives the standard. It's high enough for the deepest dips in counts.
test "beyond a tail of any kind, the answer is as good as on a level floor" {
  set_time_limit(120s)
  noise = each(Noise.all)
  var spoiled = 0
  for seed in 0..100 {
    var rng = random.new(seed)
    (tail, peaks) = (draw_tail(edit rng), draw_peaks(edit rng))
    made = make(edit rng, noise, x => 1000.0 + tail.at(x), peaks)
    if not made.is_right_within(width, 1001.0)
        and make(edit rng, noise, _ => 1000.0, peaks).is_right_within(width, 1001.0) {
      spoiled += 1
    }
  }

  expect spoiled <= 3
}

fn count_wrong(try_seed: fn(Int) -> Bool) -> Int {
  List.filled_by(60, seed => try_seed(seed)).count(is_right => not is_right)
}

test "a trace may have a tail at each end" {
  set_time_limit(120s)
  expect count_wrong(seed => {
    var rng = random.new(seed)
    (first, last) = (draw_tail(edit rng), draw_tail(edit rng))
    peaks = copy draw_peaks(edit rng)[..2]
    make(edit rng, :estimated, x => first.at(x) + last.at(1000.0 - x), peaks)
      .is_right_within(width, 1000.0 - width)
  }) <= 3
}

test "a tail may be on a dome" {
  set_time_limit(120s)
  expect count_wrong(seed => {
    var rng = random.new(seed)
    (tail, peaks) = (draw_tail(edit rng), draw_peaks(edit rng))
    dome = Peak { center: 400.0, width: 300.0, height: 30.0 * 30.0.pow(rng.float()) }
    make(edit rng, :estimated, x => dome.at(x) + tail.at(x), peaks).is_right_within(width, 1001.0)
  }) <= 4
}

test "a tail may be longer than the widest peak" {
  set_time_limit(120s)
  expect count_wrong(seed => {
    var rng = random.new(seed)
    tail = draw_tail(edit rng)
    peaks = [90.0, 200.0, 500.0, 900.0].map(center => Peak { center, width: 3.0, height: 30.0 })
    var made = make(edit rng, :estimated, x => tail.at(x), peaks)
    made.options.widest_peak = 50.0
    made.is_right_within(50.0, 1001.0)
  }) <= 3
}

test "a tall, sharp peak close to a tail is found, and spoils nothing further off" {
  set_time_limit(120s)
  expect count_wrong(seed => {
    var rng = random.new(seed)
    near = Peak {
      center: 40.0 + 140.0 * rng.float(),
      width: 4.0,
      height: 100.0 * 100.0.pow(rng.float()),
    }

    tail = draw_tail(edit rng)
    made = make(edit rng, :estimated, x => tail.at(x), [near] + draw_peaks(edit rng))
    made.separated().regions.any(region => near.is_measured_by(region, F64.infinity()))
      and made.is_right_within(width, 1001.0)
  }) <= 3
}

test "a tail may begin after a break in the axis" {
  set_time_limit(120s)
  expect count_wrong(seed => {
    var rng = random.new(seed)
    (tail, peaks) = (draw_tail(edit rng), draw_peaks(edit rng))
    positions = List.filled_by(1501, at => F64(if at < 500 { at - 5000 } else { at - 500 }))
    floor = positions.map(x => if x < 0.0 { 0.0 } else { tail.at(x) })
    values = List.filled_by(1501, at => {
      floor[at] + peaks.sum(peak => peak.at(positions[at])) + rng.normal()
    })

    options = Options { widest_peak: width }
    made = Made { trace: Trace.new(positions, values), options, direction: :up, floor, peaks }
    made.is_right_within(width, 1001.0) and made.is_right_within(-5001.0, 0.0)
  }) <= 3
}
