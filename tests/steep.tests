// A steep tail at an end of the trace doesn't hide or spoil the peaks away from it.

import backdrop { Counts, Direction, Options, Region, Separation, Trace, separate }
import random
import ./synthetic { Peak, draw_count }

type Tail = exponential | wing | tall_wing | lorentzian | square_law

// The floor at a position from 0 to 2000.
fn Tail.at(self, x: F64) -> F64 {
  100.0 + match self {
    :exponential => 3000.0 * (-x / 20.0).exp()
    :wing => 20_000.0 / (x + 20.0)
    :tall_wing => 200_000.0 / (x + 20.0)
    :lorentzian => 3000.0 / (1.0 + (x / 20.0).powi(2))
    :square_law => 10_000.0 * (50.0 / (x + 50.0)).powi(2)
  }
}

fn six_peaks(height: F64) -> List<Peak> {
  List.filled_by(6, number => Peak { center: 300.0 * F64(number + 1), width: 4.0, height })
}

// Mirroring keeps each value's position, so the tail is then at the trace's last sample.
fn separate_draws(
  tail: Tail,
  peaks: [Peak],
  widest_peak: F64? = none,
  direction: Direction = :up,
  is_mirrored: Bool = false,
) -> List<Separation> {
  positions = List.filled_by(2001, at => F64(if is_mirrored { 2000 - at } else { at }))
  sign = if direction == :up { 1.0 } else { -1.0 }
  means = positions.map(x => tail.at(x) + peaks.sum(peak => peak.at(x)))
  List.filled_by(100, seed => {
    var rng = random.new(seed)
    trace = Trace.new(positions, means.map(mean => sign * (mean + rng.normal())))
    separate(trace, direction, :fraction(0.1), [], Options { widest_peak })
  })
}

fn count_measured(all: [Separation], peak: Peak, tolerance: F64) -> Int {
  all.count(found => found.regions.any(region => peak.is_measured_by(region, tolerance)))
}

// Whether each region is a peak's, or reaches no further than this position.
fn has_nothing_else(regions: [Region], peaks: [Peak], limit: F64) -> Bool {
  regions.all(region => {
    max(region.from, region.to) <= limit
      or peaks.any(peak => peak.is_measured_by(region, F64.infinity()))
  })
}

// The peaks within `width` of the tail's end only have to be found.
fn expect_just(all: [Separation], peaks: [Peak], width: F64) {
  for peak in peaks {
    expect count_measured(all, peak, if peak.center < width { F64.infinity() } else { 0.1 }) >= 90
  }

  expect all.count(found => has_nothing_else(found.regions, peaks, width)) >= 90
}

test "six peaks are found after a short tail, at either end and in either direction" {
  set_time_limit(120s)
  (direction, is_mirrored) =
    each((Direction.up, false), (Direction.up, true), (Direction.down, false))
  peaks = six_peaks(20.0)
  expect_just(separate_draws(:exponential, peaks, none, direction, is_mirrored), peaks, 400.0)
}

test "six peaks are found on a long wing" {
  set_time_limit(120s)
  (tail, height) = each(
    (Tail.wing, 20.0),
    (Tail.tall_wing, 20.0),
    (Tail.tall_wing, 1000.0),
    (Tail.lorentzian, 100.0),
  )

  expect_just(separate_draws(tail, six_peaks(height)), six_peaks(height), 400.0)
}

test "six peaks are found on a wing that's still steep beyond the widest peak" {
  set_time_limit(120s)
  expect_just(separate_draws(:square_law, six_peaks(20.0), 100.0), six_peaks(20.0), 100.0)
}

test "a bare tail makes no region beyond the widest peak" {
  set_time_limit(120s)
  expect_just(separate_draws(each(Tail.all), []), [], 400.0)
}

fn direct_beam(angle: F64) -> F64 { 30.0 + 40_000.0 / angle.powi(2) }

const powder_lines = [
  Peak { center: 21.0, width: 0.06, height: 1500.0 },
  Peak { center: 26.6, width: 0.06, height: 9000.0 },
  Peak { center: 36.5, width: 0.07, height: 600.0 },
  Peak { center: 50.1, width: 0.08, height: 900.0 },
  Peak { center: 60.0, width: 0.09, height: 60.0 },
  Peak { center: 68.0, width: 0.1, height: 45.0 },
  Peak { center: 75.0, width: 0.1, height: 35.0 },
]

test "a powder scan from 2 degrees keeps its background and its weak lines" {
  set_time_limit(120s)
  angles = List.filled_by(3901, at => 2.0 + 0.02 * F64(at))
  options = if each(true, false) {
    Options { varying_noise: :counts(Counts {}) }
  } else {
    Options { varying_noise: :per_sample(angles.map(angle => direct_beam(angle).sqrt())) }
  }

  means = angles.map(angle => direct_beam(angle) + powder_lines.sum(line => line.at(angle)))
  all = List.filled_by(100, seed => {
    var rng = random.new(seed)
    trace = Trace.new(angles, means.map(mean => draw_count(edit rng, mean)))
    separate(trace, :up, :fraction(0.1), [], options)
  })

  expect all.count(found => {
    List
      .filled_by(3101, at => found.background[800 + at] / direct_beam(angles[800 + at]))
      .all(ratio => ratio.is_near(1.0, 0.2))
  }) >= 95

  for number, line in powder_lines {
    expect count_measured(all, line, if number < 4 { 0.1 } else { 0.4 }) >= 90
  }

  expect all.count(found => has_nothing_else(found.regions, powder_lines, 17.6)) >= 90
}
