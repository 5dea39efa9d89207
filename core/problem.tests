test "each refusal says what's wrong, and where" {
  (problem, text) = each(
    (Problem.too_few_samples, "a trace needs at least three samples"),
    (Problem.sizes_differ, "a trace needs one position for each value"),
    (Problem.position_not_finite(4), "the position of sample 4 isn't finite"),
    (Problem.value_not_finite(4), "the value of sample 4 isn't finite"),
    (Problem.position_out_of_order(4), "the positions stop rising or falling steadily at sample 4"),
    (Problem.stretch_not_a_number(4), "an end of empty stretch 4 isn't a number"),
    (Problem.invalid_margin, "the margin has to be finite, and not negative"),
    (Problem.invalid_noise, "noise has to be finite, and not negative"),
    (Problem.noise_given_twice, "noise and varying_noise can't both be given"),
    (Problem.noise_sizes_differ(99, 100), "the noise has 99 figures for 100 samples"),
    (Problem.invalid_noise_at(4), "the noise of sample 4 has to be finite, and above 0"),
    (Problem.invalid_count, "one_count has to be finite, and above 0"),
    (Problem.negative_count(4), "the value of sample 4 is negative, so it can't be a count"),
    (Problem.invalid_threshold, "threshold has to be finite, and at least 1"),
    (Problem.invalid_joining_distance, "the joining distance has to be finite, and not negative"),
    (Problem.widest_peak_below(2.5), "widest_peak has to be at least 2.5 for this trace"),
    (Problem.overflow, "the trace's numbers are too large to work with in 64-bit floats"),
  )

  expect "{problem}" == text
}
