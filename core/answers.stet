// What `separate` returns.

import ./areas { Areas }

// The number is an index into the separation's regions.
pub type Label = background | region(Size)

// Consecutive samples that stand out from the background. It may hold several overlapping peaks.
// If regions were joined to make it, it has the samples between them too.
pub data Region {
  // The indexes of its samples are start..end, which leaves out `end`.
  start: Size,
  end: Size,

  // The positions of its first and last samples.
  from: F64,
  to: F64,

  // Its area under the chosen method, and under each.
  area: F64,
  areas: Areas,

  // The standard deviation that the readings' noise gives `area`, if the background is exact.
  standard_error: F64,

  // Whether two methods' areas differ by more than the margin.
  is_uncertain: Bool,
}

pub data Separation {
  // These have an item for each sample, in the trace's order. Corrected peaks keep their direction.
  background: List<F64>,
  corrected: List<F64>,
  labels: List<Label>,

  // The standard deviation of the noise at each sample.
  local_noise: List<F64>,

  // These are in the trace's order too.
  regions: List<Region>,

  // The indexes of the dead samples outside the empty stretches, rising. In an area, each counts as
  // lying on the line between its neighbors' corrected values.
  dead_samples: List<Size>,

  // What was used, whether it was given or worked out. If the noise varies, this is its median.
  noise: F64,
  widest_peak: F64,
}

pub fn is_finite(found: Separation) -> Bool {
  found.noise.is_finite()
    and found.widest_peak.is_finite()
    and found.background.all(value => value.is_finite())
    and found.corrected.all(value => value.is_finite())
    and found.local_noise.all(value => value.is_finite())
    and found.regions.all(region => region.areas.is_finite() and region.standard_error.is_finite())
}
