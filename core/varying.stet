// The ways of saying how the noise varies along a trace.

// The values are counts, or multiples of what one count is worth. They needn't be whole.
pub data Counts { one_count: F64 = 1.0 }

// `per_sample` has a standard deviation for each sample, in the trace's order.
pub type VaryingNoise = counts(Counts) | per_sample(List<F64>)
