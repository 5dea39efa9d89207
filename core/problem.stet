// The reasons for which the package refuses its input.

// A lone Int in a case is the index of the sample or the stretch that's at fault.
pub type Problem =
  | too_few_samples
  | sizes_differ
  | position_not_finite(Int)
  | value_not_finite(Int)
  | position_out_of_order(Int)
  | stretch_not_a_number(Int)
  | invalid_margin
  | invalid_noise
  | noise_given_twice
  | noise_sizes_differ(figures: Int, samples: Int)
  | invalid_noise_at(Int)
  | invalid_count
  | negative_count(Int)
  | invalid_threshold
  | invalid_joining_distance
  | widest_peak_below(F64)
  | overflow

pub Problem is Shown {
  fn text(self) -> Text {
    match self {
      :too_few_samples => "a trace needs at least three samples"
      :sizes_differ => "a trace needs one position for each value"
      :position_not_finite(at) => "the position of sample {at} isn't finite"
      :value_not_finite(at) => "the value of sample {at} isn't finite"
      :position_out_of_order(at) => "the positions stop rising or falling steadily at sample {at}"
      :stretch_not_a_number(at) => "an end of empty stretch {at} isn't a number"
      :invalid_margin => "the margin has to be finite, and not negative"
      :invalid_noise => "noise has to be finite, and not negative"
      :noise_given_twice => "noise and varying_noise can't both be given"
      :noise_sizes_differ(figures, samples) =>
        "the noise has {figures} figures for {samples} samples"
      :invalid_noise_at(at) => "the noise of sample {at} has to be finite, and above 0"
      :invalid_count => "one_count has to be finite, and above 0"
      :negative_count(at) => "the value of sample {at} is negative, so it can't be a count"
      :invalid_threshold => "threshold has to be finite, and at least 1"
      :invalid_joining_distance => "the joining distance has to be finite, and not negative"
      :widest_peak_below(least) => "widest_peak has to be at least {least} for this trace"
      :overflow => "the trace's numbers are too large to work with in 64-bit floats"
    }
  }
}
