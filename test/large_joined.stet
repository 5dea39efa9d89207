// Joins the lines of a million samples into triplets, apart from those that an empty stretch cuts.

import backdrop { Options, Stretch, Trace, separate }
import random

const size = 1_000_000

// Each line is a Gaussian of height 50 and standard deviation 2.
const line_area = 250.7

data Mismatch { what: Text }

fn main() {
  var rng = random.new(1)
  values = List.filled_by(size, at => {
    lines =
      [470, 500, 530].sum(center => 50.0 * (-0.5 * (F64(at % 1000 - center) / 2.0).powi(2)).exp())
    100.0 + 1e-4 * F64(at) + lines + rng.normal()
  })

  empty = [Stretch { from: 484.0, to: 486.0 }]
  options = Options { joining_distance: 30.0 }
  found = separate(Trace.from_values(values), :up, :fraction(0.1), empty, options)
  if found.regions.size != 1001 { fail Mismatch { what: "{found.regions.size} regions" } }
  for number, region in found.regions {
    if not region.area.is_near(line_area * F64(min(number + 1, 3)), 40.0) or region.is_uncertain {
      fail Mismatch { what: "{region}" }
    }
  }
}
