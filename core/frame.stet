// A trace in the form that the fitting works on: left to right, with its peaks pointing up, and in
// units that keep the arithmetic well scaled whatever the instrument's are.

import ./grades { Graded }
import ./problem { Problem }
import ./runs { Run }
import ./samples { Trace }
import ./screening
import ./settings { Settings }

// Which way the peaks point: up for emission or absorbance, and down for transmittance.
pub type Direction = up | down

// An empty stretch may hold any number, such as a marker for missing data. Its heights are cut off
// here, so that their squares are finite. The background there is drawn from the values themselves.
const wildest = 1e100

// Noise that varies is kept within this factor of the trace's range, so that its weights are
// finite. Any less is lost in rounding, and any more already hides everything.
const noise_reach = 1e12

// A sample with this many times the noise of another says little beside it.
pub const much_louder = 2.0

// A longer break is shortened to this many widths, so that a float can still tell the fractions of
// the places beyond it apart.
const longest_break = 1e6

pub data Frame {
  // Distances from the first sample, in widths of the widest peak.
  places: List<F64>,

  // The values, from 0 at the one that's furthest from the peaks' tips to 1 at the highest tip.
  // Those in an empty stretch may be outside that range.
  heights: List<F64>,

  // Whether each sample is in a stretch that was declared empty.
  is_empty: List<Bool>,

  // Whether each sample is a dead one outside those stretches. Its height then means nothing.
  is_dead: List<Bool>,

  // The standard deviation of the noise where it's loudest, as a height.
  noise: F64,

  // Each sample's noise as a share of that. This is empty if the noise doesn't vary.
  loudness: List<F64> = [],

  // If the values are counts, these are the values and what one count is worth. Otherwise there are
  // no readings.
  readings: List<F64> = [],
  one_count: F64 = 1.0,

  // The height below which a difference could be an effect of rounding.
  rounding: F64,

  // The same for leveling a dome.
  ripple: Graded = Graded.even(0.0),

  // Whether each sample is in a window that has a steep tail, or in the steepest part of one. This
  // is empty if none is.
  on_tail: List<Bool> = [],

  // The place that a dome is fitted by, for each sample where that may not be its own place. This
  // is empty if there's no such sample.
  dome_axis: List<F64?> = [],

  // How many samples a peak of the widest width has.
  density: F64,

  // What a place of 1 is as a distance, and what heights of 0 and 1 are as values.
  widest_peak: F64,
  origin: F64,
  unit: F64,

  // How many samples were left out at each end. The trace goes on there, so it cuts no peak off.
  skipped_before: Size = 0,
  skipped_after: Size = 0,
}
  where heights.size == places.size
    and is_empty.size == places.size
    and is_dead.size == places.size
    and (loudness.is_empty() or loudness.size == places.size)
    and (on_tail.is_empty() or on_tail.size == places.size)
    and (dome_axis.is_empty() or dome_axis.size == places.size)
    and (readings.is_empty() or readings.size == places.size)
    and not places.is_empty()

// Fails only with `:overflow`, if the trace's range doesn't fit in a float.
pub fn Frame.new(trace: Trace, direction: Direction, settings: Settings) -> Frame fails Problem {
  proved require settings.are_for(trace)
  claim if succeeds {
    result.places.size == trace.positions.size and result.is_empty == settings.is_empty
  }

  claim if succeeds {
    result.is_dead.has(false)
      and every at, is_dead in result.is_dead { not (is_dead and result.is_empty[at]) }
  }

  claim if succeeds {
    if direction == :up { result.unit > 0.0 } else { result.unit < 0.0 }
  }

  claim if succeeds {
    result.is_counted() == (settings.varying_noise is some(:counts(_)))
  }

  places = places_of(trace, settings.widest_peak)
  upright = trace.values.map(value => if direction == :up { value } else { -value })
  screened = screening.screen(trace, upright, places, settings)
  live = runs.unmarked(screened.is_dead)
  (low, high) = extremes_of(screened.values, live, settings.is_empty)
  if not (high - low).is_finite() { fail :overflow }

  range = if high > low { high - low } else { 1.0 }
  (origin, unit) = match direction {
    :up => (low, range)
    :down => (-low, -range)
  }

  var frame = Frame {
    noise: min(screened.deviations[0] / range, wildest),
    rounding: 1e-9 + 4.0 * F64.epsilon() * (max(low.abs(), high.abs()) / range),
    density: density_of(places, live),
    places,
    heights: screened.values.map(value => ((value - low) / range).clamp(-wildest, wildest)),
    is_empty: settings.is_empty,
    is_dead: screened.is_dead,
    widest_peak: settings.widest_peak,
    origin,
    unit,
  }

  if settings.varying_noise is not none { frame.vary_noise(screened.deviations) }
  if settings.varying_noise is some(:counts(given)) {
    frame.readings = copy trace.values
    frame.one_count = given.one_count
  }

  frame
}

fn places_of(trace: Trace, width: F64) -> List<F64> {
  claim result.size == trace.positions.size

  if trace.span() / width <= longest_break {
    return trace.positions.map(position => (position - trace.positions[0]).abs() / width)
  }

  var places: List<F64> = [0.0]
  for at, gap in trace.gaps() { places.push(places[at] + min(gap / width, longest_break)) }
  places
}

// The lowest and the highest value. Neither the dead samples nor the empty stretches have a say in
// the scale, or a vast number in one would make peaks look like rounding.
fn extremes_of(values: [F64], live: [Size], is_empty: [Bool]) -> (F64, F64) {
  require not values.is_empty(), is_empty.size == values.size
  proved require live.all(at => at < values.size)

  first = live.first_where(at => not is_empty[at])
  var low = values[first else 0], high = low
  for at in live {
    if is_empty[at] and first is not none { continue }
    low = min(low, values[at])
    high = max(high, values[at])
  }

  (low, high)
}

// A break in the trace that's wider than any peak says nothing about how densely it's sampled.
fn density_of(places: [F64], live: [Size]) -> F64 {
  proved require live.all(at => at < places.size)

  var length = 0.0
  for number in 1..live.size {
    length += min(places[live[number]] - places[live[number - 1]], 1.0)
  }

  F64(live.size - 1) / length
}

// Gives each sample its own standard deviation, which is in the units of the trace's values.
pub fn Frame.vary_noise(edit self, deviations: [F64]) {
  require deviations.size == @places.size

  heights = deviations.map(deviation => min(deviation / @unit.abs(), noise_reach))
  var loudest = 0.0
  for at, height in heights {
    if not @is_dead[at] { loudest = max(loudest, height) }
  }

  @noise = loudest
  @loudness = heights.map(height => min(max(height, 1.0 / noise_reach) / loudest, 1.0))
}

// Makes `noise` that of the loudest sample again, after the louder ones were left out.
pub fn Frame.rescale_noise(edit self) {
  claim @places.size == old @places.size and @is_empty == old @is_empty

  loudest = @loudness.max() else return
  @noise *= loudest
  @loudness = @loudness.map(loudness => loudness / loudest)
}

pub fn Frame.is_on_tail(self, at: Size) -> Bool {
  require at < @places.size

  not @on_tail.is_empty() and @on_tail[at]
}

pub fn Frame.dome_place(self, at: Size) -> F64 {
  require at < @places.size

  if @dome_axis.is_empty() { @places[at] } else { @dome_axis[at] else @places[at] }
}

// Whether there's a mark for each sample, and none that was declared empty is marked.
pub spec fn Frame.spares_empty(self, marks: [Bool]) -> Bool {
  marks.size == @places.size and every at, is_marked in marks { not (is_marked and @is_empty[at]) }
}

// The marks, without those on samples that were declared empty.
pub fn Frame.unless_empty(self, marks: [Bool]) -> List<Bool> {
  require marks.size == @places.size
  claim @spares_empty(result)

  List.filled_by(marks.size, at => marks[at] and not @is_empty[at])
}

pub fn Frame.is_counted(self) -> Bool { not @readings.is_empty() }

pub fn Frame.loudness_at(self, at: Size) -> F64 {
  require at < @places.size

  if @loudness.is_empty() { 1.0 } else { @loudness[at] }
}

pub fn Frame.has_quiet_part(self) -> Bool {
  loudest = @loudness.max() else return false
  @loudness.any(loudness => much_louder * loudness < loudest)
}

pub fn Frame.noise_at(self, at: Size) -> F64 {
  require at < @places.size

  @noise * @loudness_at(at)
}

// The same, but no less than rounding may have added.
pub fn Frame.least_noise_at(self, at: Size) -> F64 {
  require at < @places.size

  max(@noise_at(at), @rounding)
}

// The height below which a difference means nothing, at this loudness. Unlike the noise, it doesn't
// average away.
pub fn Frame.least_difference(self, loudness: F64) -> F64 { max(@rounding, @ripple.at(loudness)) }

// How many of the loudest samples this one is worth in a mean.
pub fn Frame.worth_at(self, at: Size) -> F64 {
  require at < @places.size

  if @loudness.is_empty() { 1.0 } else { 1.0 / @loudness[at].powi(2) }
}

// Turns a height back into a value of the trace.
pub fn Frame.value_of(self, height: F64) -> F64 { @origin + height * @unit }

// A floor may stray from the trace's range by that range, and no more.
pub fn Frame.floor_limits(self) -> (F64, F64) {
  var low = 0.0, high = 1.0
  for height in @heights {
    low = min(low, height)
    high = max(high, height)
  }

  (2.0 * low - high, 2.0 * high - low)
}

pub fn Frame.whole(self) -> Run { Run { start: 0, end: @places.size } }

// The runs of samples between the breaks.
pub fn Frame.windows(self) -> List<Run> {
  claim result.all(window => window.end <= @places.size)

  var windows = List<Run>(), start = 0
  for end in 1..=@places.size {
    if end < @places.size and @places[end] - @places[end - 1] <= 1.0 { continue }
    windows.push(Run { start, end })
    start = end
  }

  windows
}

// Whether the samples reach further than any peak does.
pub fn Frame.is_wide(self, run: Run) -> Bool {
  require run.end <= @places.size

  @places[run.end - 1] - @places[run.start] > 1.0
}

// The windows that are wider than any peak, and so have a floor of their own.
pub fn Frame.wide_windows(self) -> List<Run> {
  claim result.all(window => window.end <= @places.size)

  @windows().filter(window => @is_wide(window))
}

// Lengthens the breaks around those windows, so that a curve can bend across at next to no cost.
pub fn Frame.open_breaks(edit self) {
  claim @places.size == old @places.size and @is_empty == old @is_empty

  edges = @wide_windows().flat_map(window => [window.start, window.end]).filter(at => at > 0)
  var passed = 0
  for at in 0..@places.size {
    while edges.get(passed) == some(at) { passed += 1 }
    if passed > 0 { @places[at] += longest_break * F64(passed) / F64(edges.size) }
  }
}

// A frame of just these samples, in the same units. Those that are skipped leave a break.
pub fn Frame.select(self, samples: [Size]) -> Frame {
  require not samples.is_empty(), samples.all(at => at < @places.size)
  claim result.places.size == samples.size

  Frame {
    noise: @noise,
    rounding: @rounding,
    ripple: @ripple,
    density: @density,
    widest_peak: @widest_peak,
    origin: @origin,
    unit: @unit,
    places: samples.map(at => @places[at]),
    heights: samples.map(at => @heights[at]),
    is_empty: samples.map(at => @is_empty[at]),
    is_dead: samples.map(at => @is_dead[at]),
    readings: if @readings.is_empty() { [] } else { samples.map(at => @readings[at]) },
    one_count: @one_count,
    on_tail: if @on_tail.is_empty() { [] } else { samples.map(at => @on_tail[at]) },
    dome_axis: if @dome_axis.is_empty() { [] } else { samples.map(at => @dome_axis[at]) },
    loudness: if @loudness.is_empty() { [] } else { samples.map(at => @loudness[at]) },
  }
}
