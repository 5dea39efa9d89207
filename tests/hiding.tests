// Whatever else a trace holds, a clear, sharp peak gets a region. Far from the rest, it also keeps
// its area. The traces are drawn, and so is the way that the noise is given.

import backdrop { Counts, Direction, Options, Separation, Stretch, Trace, separate }
import random
import ./judging { any_area }
import ./scenes { up_to }
import ./synthetic { Peak, draw_count }

type Noise = estimated | given | listed | counted
type Shape = hump | rise | step | line | solvent

data Feature { shape: Shape, center: F64, width: F64, height: F64 }

fn Feature.at(self, x: F64) -> F64 {
  along = (x - @center) / @width
  @height * match @shape {
    :hump => (-0.5 * along * along).exp()
    :rise => 0.5 + 0.5 * along.tanh()
    :step => if along > 0.0 { 1.0 } else { 0.0 }
    :line => 1.0 / (1.0 + 16.0 * along * along)
    :solvent => if along > 0.0 { (-along).exp() } else { (-50.0 * along * along).exp() }
  }
}

// How far it reaches from its center, short of its lowest wings.
fn Feature.reach(self) -> F64 {
  if @shape == :step { 0.0 } else { 3.0 * @width.abs() }
}

// A negative width turns it around.
fn draw_feature(edit rng: random.Rng, shape: Shape) -> Feature {
  Feature {
    shape,
    center: 350.0 + 300.0 * rng.float(),
    width: (15.0 + 45.0 * rng.float()) * if rng.chance(0.5) { 1.0 } else { -1.0 },
    height: 300.0 * 300.0.pow(rng.float()),
  }
}

// Its height is in times the noise.
fn draw_peak(edit rng: random.Rng, center: F64, widest: F64) -> Peak {
  Peak { center, width: widest * (0.4 + 0.6 * rng.float()), height: 20.0 + 30.0 * rng.float() }
}

// A trace to separate. Its peaks' heights are in times the noise at their own place.
data Draft {
  positions: List<F64>,
  floor: List<F64>,
  peaks: List<Peak>,
  options: Options = Options {},
  empty: List<Stretch> = [],
}

fn Draft.new(positions: [F64], floor_at: fn(F64) -> F64, take peaks: List<Peak>) -> Draft {
  Draft { positions: copy positions, floor: positions.map(x => floor_at(x)), peaks }
}

// Returns the answer, and the peaks at their true heights. The axis may run either way, and unless
// they're counts, the peaks may point either way.
fn Draft.separated(self, edit rng: random.Rng) -> (Separation, List<Peak>) {
  noise = Noise.all[rng.below(Noise.all.size)]
  noises = List.filled_by(@floor.size, at => match noise {
    :estimated | :given => 1.0
    :listed => 1.0 + 3.0 * F64(at) / F64(@floor.size)
    :counted => @floor[at].sqrt()
  })

  peaks = @peaks.map(peak => Peak {
    ..peak,
    height: peak.height * noises[@positions.partition_point(x => x < peak.center)],
  })

  is_down = noise != :counted and rng.chance(0.5)
  values = List.filled_by(@floor.size, at => {
    mean = @floor[at] + peaks.sum(peak => peak.at(@positions[at]))
    if noise == :counted { return draw_count(edit rng, mean) }
    (mean + noises[at] * rng.normal()) * if is_down { -1.0 } else { 1.0 }
  })

  var order = List.filled_by(values.size, at => at), options = @options
  if rng.chance(0.5) { order.reverse() }
  match noise {
    :estimated => {}
    :given => options.noise = 1.0
    :listed => options.varying_noise = :per_sample(order.map(at => noises[at]))
    :counted => options.varying_noise = :counts(Counts {})
  }

  trace = Trace.new(order.map(at => @positions[at]), order.map(at => values[at]))
  direction = if is_down { Direction.down } else { :up }
  (separate(trace, direction, :fraction(0.1), @empty, options), peaks)
}

// In how many of 100 draws some peak has no region, or an area that's off by over this fraction.
fn count_wrong(tolerance: F64, draw: fn(edit random.Rng) -> Draft) -> Int {
  var wrong = 0
  for seed in 0..100 {
    var rng = random.new(seed)
    (found, peaks) = draw(edit rng).separated(edit rng)
    if not peaks.all(peak => found.regions.any(region => peak.is_measured_by(region, tolerance))) {
      wrong += 1
    }
  }

  wrong
}

// A feature, with peaks this far apart wherever they're further than the widest peak from it.
fn draw_far_peaks(edit rng: random.Rng, feature: Feature, spacing: F64) -> Draft {
  widest_peak = [50.0, 100.0, 200.0][rng.below(3)]
  var peaks = List<Peak>(), center = 30.0 + 50.0 * rng.float()
  while center < 970.0 {
    if (center - feature.center).abs() > feature.reach() + widest_peak {
      peaks.push(draw_peak(edit rng, center, 4.0))
    }

    center += spacing
  }

  draft = Draft.new(up_to(1000), x => 100.0 + feature.at(x), peaks)
  Draft { ..draft, options: Options { widest_peak } }
}

test "far from a tall feature of any kind, a sharp peak keeps its area" {
  set_time_limit(120s)
  shape = each(Shape.all)
  expect count_wrong(0.2, rng => draw_far_peaks(edit rng, draw_feature(edit rng, shape), 170.0))
    <= 2
}

test "so does each of a crowd of them" {
  set_time_limit(120s)
  expect count_wrong(0.2, rng => {
    draw_far_peaks(edit rng, draw_feature(edit rng, Shape.all[rng.below(5)]), 40.0)
  }) <= 4
}

// A low, wide feature may pass for bare floor, and is then fitted although it's declared.
test "so does a sharp peak far from a feature that's declared empty" {
  set_time_limit(120s)
  is_gentle = each(true, false)
  expect count_wrong(0.2, rng => {
    var feature = draw_feature(edit rng, Shape.all[rng.below(if is_gentle { 2 } else { 5 })])
    if is_gentle {
      feature = Feature { ..feature, width: 60.0, height: 1000.0 + 1000.0 * rng.float() }
    }

    reach = feature.reach() + 40.0 * rng.float()
    empty = Stretch { from: feature.center - reach, to: feature.center + reach }
    Draft { ..draw_far_peaks(edit rng, feature, 170.0), empty: [empty] }
  }) <= 2
}

// A peak stands out if the floor bows by less than half as much across it.
test "close to a tall feature, a sharp peak that stands out is found" {
  set_time_limit(120s)
  shape = each(Shape.all)
  expect count_wrong(any_area, rng => {
    feature = draw_feature(edit rng, shape)
    loop {
      center = feature.center + (feature.reach() + 100.0) * (2.0 * rng.float() - 1.0)
      peak = draw_peak(edit rng, center, 4.0)
      stands_out = [-1.0, 0.0, 1.0].all(side => {
        (x, foot) = (center + side * peak.width, 3.0 * peak.width)
        bow = feature.at(x) - (feature.at(x - foot) + feature.at(x + foot)) / 2.0
        bow.abs() < peak.height / 2.0
      })

      if stands_out {
        return Draft.new(up_to(1000), x => 100.0 + feature.at(x), [peak])
      }
    }
  }) <= 2
}

test "however short a trace is, a tall peak doesn't spoil a small one" {
  set_time_limit(120s)
  last = each(59, 79, 119)
  expect count_wrong(0.25, rng => {
    var centers = [0.15, 0.65].map(share => F64(last) * (share + 0.2 * rng.float()))
    if rng.chance(0.5) { centers.reverse() }
    tall = Peak { ..draw_peak(edit rng, centers[0], 1.8), height: 300.0 * 1000.0.pow(rng.float()) }
    Draft.new(up_to(last), _ => 100.0, [tall, draw_peak(edit rng, centers[1], 1.8)])
  }) <= 3
}
