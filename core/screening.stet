// Finds a trace's noise and its dead samples, before anything is fitted.

import ./counts
import ./dead
import ./noise
import ./runs
import ./samples { Trace }
import ./settings { Settings }

// `values` have their peaks pointing up, and a neighbor's value in the place of each dropout.
// `deviations` has the standard deviation of the noise at each.
pub data Screened { values: List<F64>, is_dead: List<Bool>, deviations: List<F64> }
  where is_dead.size == values.size and deviations.size == values.size

// `upright` has the trace's values with their peaks pointing up, and `places` is as in a Frame.
pub fn screen(trace: Trace, upright: [F64], places: [F64], settings: Settings) -> Screened {
  require upright.size == trace.values.size, places.size == trace.values.size
  proved require settings.are_for(trace)
  claim result.values.size == trace.values.size and result.is_dead.has(false)
  claim every at, is_dead in result.is_dead { not (is_dead and settings.is_empty[at]) }

  var values = copy upright, deviations = first_deviations(trace, upright, settings)
  is_dead = dead.find(places, edit values, settings.is_empty, deviations)

  // It takes the noise to find the dead samples, and they add to an estimate of it.
  if settings.noise is none and settings.varying_noise is none and is_dead.has(true) {
    live = runs.unmarked(is_dead)
    positions = live.map(at => trace.positions[at])
    is_empty = live.map(at => settings.is_empty[at])
    deviations.fill(noise.estimate(positions, live.map(at => upright[at]), is_empty))
  }

  Screened { values, is_dead, deviations }
}

// The noise as it was given, or else as it seems with the dead samples still in.
fn first_deviations(trace: Trace, upright: [F64], settings: Settings) -> List<F64> {
  require upright.size == trace.values.size
  proved require settings.are_for(trace)
  claim result.size == trace.values.size

  match settings.varying_noise {
    some(:counts(given)) => counts.noise_nearby(trace.values, settings.is_empty, given.one_count)
    some(:per_sample(figures)) => copy figures
    none => List.filled(
      upright.size,
      settings.noise else noise.estimate(trace.positions, upright, settings.is_empty),
    )
  }
}
