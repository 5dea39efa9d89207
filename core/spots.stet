// Spots the places that are shaped like a sharp peak, with no floor to go by. The trace bulges
// there, and is hollow on both sides. A corner or a step is hollow on one side at most.

import ./frame { Frame }
import ./runs { Run }
import ./statistics

// The samples are averaged in blocks of many lengths, each about this many times the last.
const block_growth = 1.3

// The longest block, in widths of the widest peak.
const longest_block = 0.4

// Two blocks have a gap between them if they're this many times as far apart as the next two.
const gap_factor = 3.0

// A bell bulges most in blocks that are `best_block` of its standard deviations long, and then by
// `best_bulge` of its height.
const best_block = 2.6
const best_bulge = 0.68

// How hollow each side has to be, and both together, as shares of the bulge.
const least_hollow = 0.03
const least_hollows = 0.35

// A peak shows in blocks of several lengths. But if one spot is over this many times as long as
// another, it may be a broad peak that the other stands on.
const distinct_length = 3

// Noise has been smoothed if blocks of `trial_length` twist this many times as far as they should.
const smoothed_scatter = 1.25
const trial_length = 4

// With fewer twists than this to go by, one tall feature could give them all.
const fewest_in_trial = 24

// Only those within `largest_twist` standard deviations count, and plain noise has at least
// `least_small_share` of them there.
const largest_twist = 3.0
const least_small_share = 0.125

// In such noise, a peak has to be this many times as high as blocks of its own length scatter.
const least_contrast = 12.0

// That's measured on this many blocks to each side, if they give at least `fewest_twists`.
const scatter_reach = 50
const fewest_twists = 6

// A twist weighs five blocks in a row by 1, -4, 6, -4 and 1, so it has this many times the variance
// of one.
const twist_variance = 70.0

// `top` is the block that bulges. The height is a rough one.
pub data Spot { top: Run, height: F64 }

// The mean of a few samples. `bend` is how far it's above the line between its neighbors, over the
// product of their distances from it. It has none at an end, or beside a gap.
data Block { run: Run, place: F64, height: F64, bend: F64? = none }

// Returns the spots that are over `least` times as high as the noise, with the tallest first.
pub fn find(frame: Frame, least: F64) -> List<Spot> {
  claim result.all(spot => spot.top.end <= frame.places.size)

  size = frame.places.size
  var seen = List<Spot>(), length = 1
  while length <= size / 4 and F64(length) <= frame.density {
    for start in if length == 1 { [0][..] } else { [0, length / 2][..] } {
      seen.append(find_among(frame, blocks_in(frame, start, size, length), least))
    }

    length += (F64(length) * (block_growth - 1.0)).ceil().to_int_clamped(1, size)
  }

  var taken_by = List.filled(size, Int.max_value()), found = List<Spot>()
  for spot in seen.sorted_by(spot => -spot.height) {
    if taken_by[spot.top.start..spot.top.end].any(other => not spot.is_dwarfed_by(other)) {
      continue
    }

    taken_by[spot.top.start..spot.top.end].fill(spot.top.size())
    found.push(spot)
  }

  found
}

// Whether a spot with a top of that length is so much broader that it's floor to this one.
pub fn Spot.is_dwarfed_by(self, length: Int) -> Bool { length > distinct_length * @top.size() }

// The samples where a bell of its length and height would be above `level`, and at least its top.
pub fn Spot.feet(self, level: F64, limit: Size) -> Run {
  require @top.end <= limit
  claim result.start <= @top.start and @top.end <= result.end <= limit

  lengths = (2.0 * max(@height / level, 1.0).ln()).sqrt() / best_block - 0.5
  @top.widened((lengths * F64(@top.size())).round().to_int_clamped(0, limit), limit)
}

fn blocks_in(frame: Frame, first: Size, limit: Size, length: Size) -> List<Block> {
  require limit <= frame.places.size, length > 0
  claim result.all(block => block.run.end <= limit)

  var blocks = List<Block>()
  blocks.reserve(max(limit - first, 0) / length)
  for start in first..limit - length + 1 by length {
    var offsets = 0.0, total = 0.0
    for at in start..start + length {
      offsets += frame.places[at] - frame.places[start]
      total += frame.heights[at]
    }

    blocks.push(Block {
      run: Run { start, end: start + length },
      place: frame.places[start] + offsets / F64(length),
      height: total / F64(length),
    })
  }

  for at in 1..blocks.size - 1 {
    (left, middle, right) = (blocks[at - 1], blocks[at], blocks[at + 1])
    (before, after) = (middle.place - left.place, right.place - middle.place)
    if max(before, after) > min(longest_block, gap_factor * min(before, after)) { continue }
    turn = (middle.height - left.height) / before + (middle.height - right.height) / after
    blocks[at].bend = turn / (before + after)
  }

  blocks
}

fn find_among(frame: Frame, blocks: [Block], least: F64) -> List<Spot> {
  require blocks.all(block => block.run.end <= frame.places.size)
  claim result.all(spot => spot.top.end <= frame.places.size)

  var found = List<Spot>()
  for at in 1..blocks.size - 1 {
    bulge = bulge_at(blocks, at) else continue
    (left, middle, right) = (blocks[at - 1], blocks[at], blocks[at + 1])
    height = bulge * (middle.place - left.place) * (right.place - middle.place) / best_bulge

    // A step can pass for a peak if it's too loud on one side to tell.
    ends = [left.run.start, middle.run.start, right.run.end - 1]
    if ends.all(end => height > least * frame.least_noise_at(end)) {
      found.push(Spot { top: middle.run, height })
    }
  }

  found
}

// How much a block bends, if those beside it are hollow.
fn bulge_at(blocks: [Block], at: Size) -> F64? {
  require 0 < at < blocks.size - 1

  // Close to an end, one side has to do for both.
  middle = try blocks[at].bend
  left = try (blocks[at - 1].bend else blocks[at + 1].bend)
  right = blocks[at + 1].bend else left
  if is_peaked(left, middle, right) { return middle }

  // On a tall dome, the sides are hollow only beside the dome's own bend.
  (first, last) = (try blocks.get(at - 2)?.bend, try blocks.get(at + 2)?.bend)
  (dome, tilt) = ((first + last) / 2.0, (last - first) / 4.0)
  if is_peaked(left - dome + tilt, middle - dome, right - dome - tilt) {
    middle - dome
  } else {
    none
  }
}

fn is_peaked(left: F64, middle: F64, right: F64) -> Bool {
  middle > 0.0
    and -max(left, right) > least_hollow * middle
    and -(left + right) > least_hollows * middle
}

// Noise that has been smoothed reads low, and has swells that are shaped like peaks. `is_peak`
// marks the samples that mustn't count as noise.
pub fn has_smoothed_noise(frame: Frame, is_peak: [Bool]) -> Bool {
  require is_peak.size == frame.places.size

  twists = twists_in(frame, is_peak, frame.whole(), trial_length)
  if twists.size < fewest_in_trial { return false }

  // The large ones say nothing unless they're nearly all, since a tall feature gives those too.
  small =
    twists.map(twist => twist * F64(trial_length).sqrt()).filter(twist => twist < largest_twist)
  F64(small.size) < least_small_share * F64(twists.size)
    or small.sum(twist => twist * twist) > smoothed_scatter.powi(2) * F64(small.size)
}

// Whether it's too high to be such a swell.
pub fn Spot.stands_out(self, frame: Frame, is_peak: [Bool]) -> Bool {
  require @top.end <= frame.places.size, is_peak.size == frame.places.size

  around =
    @top.widened(min(@top.size(), is_peak.size / scatter_reach + 1) * scatter_reach, is_peak.size)
  [trial_length, @top.size()].all(length => {
    twists = twists_in(frame, is_peak, around, length)
    twists.size < fewest_twists
      or @height
        > least_contrast * statistics.standard_deviation(twists) * frame.least_noise_at(@top.start)
  })
}

// How far each block is from the cubic through the four around it, if none of them has a peak.
// That cancels a smooth floor. It's scaled to have the noise of one block, over that of a sample.
fn twists_in(frame: Frame, is_peak: [Bool], part: Run, length: Size) -> List<F64> {
  require part.end <= frame.places.size, is_peak.size == frame.places.size, length > 0

  blocks = blocks_in(frame, part.start, part.end, length)
  var twists = List<F64>()
  for at in 2..blocks.size - 2 {
    (first, last) = (blocks[at - 2], blocks[at + 2])
    if blocks[at - 2..at + 3].any(block => is_peak[block.run.start..block.run.end].has(true)) {
      continue
    }

    (some(left), some(middle), some(right)) =
      (blocks[at - 1].bend, blocks[at].bend, blocks[at + 1].bend) else continue

    // Blocks that are h apart have bends of a second difference over 2h². The first and the last
    // are 4h apart, so an eighth of that squared is 2h² again.
    difference = (2.0 * middle - left - right) * (last.place - first.place).powi(2) / 8.0
    twist = difference / twist_variance.sqrt()
    twists.push(twist.abs() / frame.least_noise_at(blocks[at].run.start))
  }

  twists
}
