// Separates a million samples with a thousand peaks. The noise reaches lower among so many samples,
// and that once let the floor sink away from the steep end.

import backdrop { Trace, separate }
import random

const size = 1_000_000

// Each peak is a Gaussian of height 50 and standard deviation 4.
const true_area = 501.3

data Mismatch { what: Text }

fn main() {
  var rng = random.new(1)
  values = List.filled_by(size, at => {
    peak = 50.0 * (-0.5 * (F64(at % 1000 - 500) / 4.0).powi(2)).exp()
    100.0 * (-3.0 * F64(at) / F64(size)).exp() + peak + rng.normal()
  })

  found = separate(Trace.from_values(values), :up, :fraction(0.1))
  if found.regions.size != 1000 { fail Mismatch { what: "{found.regions.size} regions" } }
  for region in found.regions {
    if not region.area.is_near(true_area, 30.0) or region.is_uncertain {
      fail Mismatch { what: "{region}" }
    }
  }
}
