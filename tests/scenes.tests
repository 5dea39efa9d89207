// Sharp peaks on a given floor, to be separated under many draws of the noise.

import backdrop { Options, Separation, Stretch, Trace, separate }
import random
import ./synthetic { Peak }

// With this tolerance, a peak only has to be found.
pub const any_area = F64.infinity()

// Each peak has the fraction that its area may be off by.
pub data Scene {
  positions: List<F64>,
  floor: List<F64>,
  peaks: List<(Peak, F64)>,
  options: Options = Options {},
  empty: List<Stretch> = [],
}

// The positions 0, 1, … `last`.
pub fn up_to(last: Size) -> List<F64> { List.filled_by(last + 1, at => F64(at)) }

pub fn Scene.new(
  positions: [F64],
  floor_at: fn(F64) -> F64,
  take peaks: List<(Peak, F64)>,
) -> Scene {
  Scene { positions: copy positions, floor: positions.map(x => floor_at(x)), peaks }
}

// Adds normal noise of 1, or with no seed adds none and gives the noise as 1. If it's turned, the
// samples are in reverse order and the peaks point down.
pub fn Scene.separated(self, seed: Int?, is_turned: Bool) -> Separation {
  var rng = random.new(seed else 0), options = @options
  if seed is none { options.noise = 1.0 }
  values = List.filled_by(@positions.size, at => {
    noise = if seed is none { 0.0 } else { rng.normal() }
    @floor[at] + @peaks.sum(((peak, _)) => peak.at(@positions[at])) + noise
  })

  if not is_turned {
    return separate(Trace.new(@positions, values), :up, :fraction(0.1), @empty, options)
  }

  turned = Trace.new(@positions.reversed(), values.reversed().map(value => -value))
  separate(turned, :down, :fraction(0.1), @empty, options)
}

pub fn Scene.keeps_peaks(self, found: Separation) -> Bool {
  @peaks.all(
    ((peak, tolerance)) => found.regions.any(region => peak.is_measured_by(region, tolerance))
  )
}

pub fn Scene.has_only_peaks(self, found: Separation) -> Bool {
  @keeps_peaks(found) and found.regions.size == @peaks.size
}

// Expects the right answer with no noise, and in 90 draws of 100, whichever way it's turned.
pub fn Scene.expect_usually(self, is_right: fn(Separation) -> Bool) {
  is_turned = each(false, true)
  expect is_right(@separated(none, is_turned))
  expect List.filled_by(100, seed => seed).count(seed => is_right(@separated(seed, is_turned)))
    >= 90
}
