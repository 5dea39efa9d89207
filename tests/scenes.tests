// The one way to make up a trace and separate it. Start from a clean Scene, add noise, say what
// `separate` is told, and call `separated`. judging.tests compares the answer with the truth.

import backdrop { Counts, Direction, Margin, Method, Options, Separation, Stretch, Trace, separate }
import random
import ./synthetic { Drift, Peak, draw_count }

// How `separate` learns the noise.
pub type Way = estimated | given | listed | counted

pub data Scene {
  positions: List<F64>,
  values: List<F64>,

  // What the values were made from. `noises` has a standard deviation for each.
  floor: List<F64>,
  peaks: List<Peak>,
  noises: List<F64>,

  // What `separate` is told. The way adds the noise to the options.
  direction: Direction,
  margin: Margin = :fraction(0.1),
  way: Way = :estimated,
  empty: List<Stretch> = [],
  options: Options = Options {},
}

// The positions 0, 1, … `last`.
pub fn up_to(last: Size) -> List<F64> { List.filled_by(last + 1, at => F64(at)) }

// The positions of `count` windows of `size` samples each, that begin this far apart.
pub fn windows(count: Size, size: Size, distance: F64) -> List<F64> {
  List.filled_by(count * size, at => distance * F64(at / size) + F64(at % size))
}

// It has no noise yet. Downward peaks are dips in the same floor.
pub fn Scene.new(
  positions: [F64],
  floor_at: fn(F64) -> F64,
  peaks: [Peak] = [],
  direction: Direction = :up,
) -> Scene {
  (floor, noises) = (positions.map(x => floor_at(x)), List.filled(positions.size, 0.0))
  Scene { positions, values: [], floor, peaks: [], noises, direction }.with_peaks(peaks)
}

// Makes the values again, from the floor and these peaks alone.
pub fn Scene.with_peaks(take self, peaks: [Peak]) -> Scene {
  sign = if @direction == :up { 1.0 } else { -1.0 }
  values = List.filled_by(
    @floor.size,
    at => @floor[at] + sign * peaks.sum(peak => peak.at(@positions[at])),
  )
  Scene { ..self, values, peaks }
}

pub fn sampled(positions: [F64], drift: Drift, peaks: [Peak], noise: F64, seed: Int = 0) -> Scene {
  Scene.new(positions, x => drift.at(x), peaks).noisy(noise, seed)
}

// Its positions are 0 to 1000, and equal its indexes.
pub fn spectrum(drift: Drift, peaks: [Peak], noise: F64, seed: Int = 0) -> Scene {
  sampled(up_to(1000), drift, peaks, noise, seed)
}

// README.md's slope with a triangular peak whose area is 80, and with -9999 at these samples.
pub fn triangle(dead: [Int] = []) -> Scene {
  var scene = Scene
    .new(up_to(99), x => 10.0 + 0.5 * x)
    .altered((x, y) => y + max(0.0, 20.0 - 5.0 * (x - 60.0).abs()))
  for at in dead { scene.values[at] = -9999.0 }
  scene
}

// Changes each value, given its position and the value. `floor` and `peaks` stay as they were.
pub fn Scene.altered(take self, change: fn(F64, F64) -> F64) -> Scene {
  for at in 0..@values.size { @values[at] = change(@positions[at], @values[at]) }
  self
}

// Adds normal noise with this standard deviation.
pub fn Scene.noisy(take self, noise: F64, seed: Int) -> Scene {
  var rng = random.new(seed)
  @noisy_by(edit rng, _ => noise)
}

// The same, with a standard deviation for each position.
pub fn Scene.noisy_by(take self, edit rng: random.Rng, noise_at: fn(F64) -> F64) -> Scene {
  @noises = @positions.map(x => noise_at(x))
  for at in 0..@values.size { @values[at] += @noises[at] * rng.normal() }
  self
}

// Takes each value as a mean, and draws a count from it.
pub fn Scene.counted(take self, seed: Int) -> Scene {
  var rng = random.new(seed)
  @counted_by(edit rng)
}

pub fn Scene.counted_by(take self, edit rng: random.Rng) -> Scene {
  @noises = @floor.map(mean => mean.sqrt())
  @values = @values.map(mean => draw_count(edit rng, mean))
  self
}

// With just these samples.
pub fn Scene.only(self, kept: [Int]) -> Scene {
  Scene {
    ..self,
    positions: kept.map(at => @positions[at]),
    values: kept.map(at => @values[at]),
    floor: kept.map(at => @floor[at]),
    noises: kept.map(at => @noises[at]),
  }
}

// Turns it upside down, or puts its samples in reverse order, or both.
pub fn Scene.turned(take self, is_upside_down: Bool, is_reversed: Bool = false) -> Scene {
  if is_upside_down {
    @values = @values.map(y => -y)
    @floor = @floor.map(y => -y)
    @direction = if @direction == :up { :down } else { :up }
  }

  if is_reversed {
    @positions.reverse()
    @values.reverse()
    @floor.reverse()
    @noises.reverse()
  }

  self
}

// For an odd number, it's turned upside down.
pub fn Scene.either_way(take self, number: Int) -> Scene { @turned(number % 2 == 1) }

pub fn Scene.told(take self, way: Way) -> Scene { Scene { ..self, way } }
pub fn Scene.with_margin(take self, margin: Margin) -> Scene { Scene { ..self, margin } }
pub fn Scene.declaring(take self, empty: [Stretch]) -> Scene { Scene { ..self, empty } }

// This replaces all of the options, so it goes before `under` or `assuming_noise`.
pub fn Scene.using(take self, take options: Options) -> Scene { Scene { ..self, options } }

pub fn Scene.under(take self, method: Method) -> Scene {
  @options.method = method
  self
}

// Gives the noise as this figure, whatever was added.
pub fn Scene.assuming_noise(take self, noise: F64) -> Scene {
  @options.noise = noise
  self
}

// The first sample at this position or beyond it, on a rising axis.
pub fn Scene.index_of(self, x: F64) -> Size { @positions.partition_point(other => other < x) }

pub fn Scene.trace(self) -> Trace { Trace.new(@positions, @values) }

pub fn Scene.separated(self) -> Separation {
  options = match @way {
    :estimated => copy @options
    :given => Options { ..@options, noise: @noises[0] }
    :listed => Options { ..@options, varying_noise: :per_sample(@noises) }
    :counted => Options { ..@options, varying_noise: :counts(Counts {}) }
  }

  found = separate(@trace(), @direction, @margin, @empty, options)
  if @way == :listed { expect found.local_noise == @noises }
  found
}
