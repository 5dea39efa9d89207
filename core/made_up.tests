// What the tests in this folder make their frames with.

import ./frame { Direction, Frame }
import ./samples { Trace }
import ./settings { Options, Settings, Stretch }

pub fn bell(x: F64, center: F64, width: F64) -> F64 {
  (-0.5 * ((x - center) / width).powi(2)).exp()
}

pub fn framed(
  trace: Trace,
  empty: [Stretch] = [],
  options: Options = Options {},
  direction: Direction = :up,
) -> Frame {
  Frame.new(trace, direction, Settings.new(trace, :area(0.0), empty, options))
}
