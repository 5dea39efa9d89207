// The ways of saying how the noise varies along a trace.

import ./problem { Problem }

// `per_sample` has a standard deviation for each sample, in the trace's order.
pub type VaryingNoise = | per_sample(List<F64>)

pub fn VaryingNoise.check(self, values: [F64]) fails Problem {
  match self {
    :per_sample(figures) => {
      if figures.size != values.size { fail :noise_sizes_differ(figures.size, values.size) }
      if figures.find_where(figure => not is_positive(figure)) is some(at) {
        fail :invalid_noise_at(at)
      }
    }
  }
}

fn is_positive(number: F64) -> Bool { number.is_finite() and number > 0.0 }
