// Joins the lines of a million samples into triplets, apart from those that an empty stretch cuts.

import backdrop { Options, Stretch, Trace, separate }
import ./long_trace { Mismatch, bell, expect_regions, million, with_noise }

// Each line is a Gaussian of height 50 and standard deviation 2.
const line_area = 250.7

fn main() {
  values = with_noise(million, at => {
    100.0 + 1e-4 * F64(at) + [470, 500, 530].sum(center => 50.0 * bell(at % 1000 - center, 2.0))
  })

  empty = [Stretch { from: 484.0, to: 486.0 }]
  options = Options { joining_distance: 30.0 }
  found = separate(Trace.from_values(values), :up, :fraction(0.1), empty, options)
  expect_regions(found.regions, 1001, 1001, region => not region.is_uncertain)
  for number, region in found.regions {
    if not region.area.is_near(line_area * F64(min(number + 1, 3)), 40.0) {
      fail Mismatch { what: "{region}" }
    }
  }
}
