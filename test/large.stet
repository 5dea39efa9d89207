// Separates a million samples with a thousand peaks. The noise reaches lower among so many samples,
// and that once let the floor sink away from the steep end.

import backdrop { Trace, separate }
import ./long_trace { expect_certain_peaks, million, peak_at, with_noise }

fn main() {
  values = with_noise(million, at => 100.0 * (-3.0 * F64(at) / F64(million)).exp() + peak_at(at))
  expect_certain_peaks(separate(Trace.from_values(values), :up, :fraction(0.1)).regions)
}
