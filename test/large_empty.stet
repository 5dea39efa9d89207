// Separates a million samples with a thousand peaks, and with a front, a step, a long bare stretch
// and two hundred single positions declared empty.

import backdrop { Stretch, Trace, separate }
import random

const size = 1_000_000

// Each peak is a Gaussian of height 50 and standard deviation 4.
const true_area = 501.3

data Mismatch { what: Text }

fn main() {
  var rng = random.new(1)
  values = List.filled_by(size, at => {
    peak = 50.0 * (-0.5 * (F64(at % 1000 - 500) / 4.0).powi(2)).exp()
    front = 3000.0 * (-0.5 * (F64(at - 100_000) / 30.0).powi(2)).exp()
    step = if at > 600_000 { 30.0 } else { 0.0 }
    100.0 * (-3.0 * F64(at) / F64(size)).exp() + peak + front + step + rng.normal()
  })

  var empty = List.filled_by(200, at => Stretch { from: 5000.0 * F64(at), to: 5000.0 * F64(at) })
  for center in [100_000.0, 300_000.0, 600_000.0] {
    empty.push(Stretch { from: center - 300.0, to: center + 300.0 })
  }

  found = separate(Trace.from_values(values), :up, :fraction(0.1), empty)
  if found.regions.size != 1000 { fail Mismatch { what: "{found.regions.size} regions" } }
  for region in found.regions {
    if not region.area.is_near(true_area, 30.0) or region.is_uncertain {
      fail Mismatch { what: "{region}" }
    }
  }
}
