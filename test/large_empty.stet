// Separates a million samples with a thousand peaks, and with a front, a step, a long bare stretch
// and two hundred single positions declared empty.

import backdrop { Stretch, Trace, separate }
import ./long_trace { bell, expect_certain_peaks, million, peak_at, with_noise }

fn main() {
  values = with_noise(million, at => {
    front = 3000.0 * bell(at - 100_000, 30.0)
    step = if at > 600_000 { 30.0 } else { 0.0 }
    100.0 * (-3.0 * F64(at) / F64(million)).exp() + peak_at(at) + front + step
  })

  var empty = List.filled_by(200, at => Stretch { from: 5000.0 * F64(at), to: 5000.0 * F64(at) })
  for center in [100_000.0, 300_000.0, 600_000.0] {
    empty.push(Stretch { from: center - 300.0, to: center + 300.0 })
  }

  expect_certain_peaks(separate(Trace.from_values(values), :up, :fraction(0.1), empty).regions)
}
