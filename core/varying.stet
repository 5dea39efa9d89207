// The ways of saying how the noise varies along a trace.

import ./problem { Problem }

// The values are counts, or multiples of what one count is worth. They needn't be whole.
pub data Counts { one_count: F64 = 1.0 }

// `per_sample` has a standard deviation for each sample, in the trace's order.
pub type VaryingNoise = counts(Counts) | per_sample(List<F64>)

pub fn VaryingNoise.check(self, values: [F64], is_empty: [Bool]) fails Problem {
  require is_empty.size == values.size

  match self {
    :counts(given) => {
      if not is_positive(given.one_count) { fail :invalid_count }
      for at, value in values {
        if value < 0.0 and not is_empty[at] { fail :negative_count(at) }
      }
    }
    :per_sample(figures) => {
      if figures.size != values.size { fail :noise_sizes_differ(figures.size, values.size) }
      if figures.find_where(figure => not is_positive(figure)) is some(at) {
        fail :invalid_noise_at(at)
      }
    }
  }
}

fn is_positive(number: F64) -> Bool { number.is_finite() and number > 0.0 }
