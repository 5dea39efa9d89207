// Declares every third sample empty, one by one, as a mask of bad channels would. Whether they're
// bare or marked, that shouldn't take much longer than declaring nothing.

import backdrop { Stretch, Trace, separate }
import ./long_trace { Mismatch, peak_at, with_noise }

const size = 300_000

// It takes under twice as long. The rest is for a busy machine.
const slowest = 10

fn time_of(values: [F64], empty: [Stretch]) -> Duration {
  start = Clock.monotonic()
  found = separate(Trace.from_values(values), :up, :fraction(0.1), empty)
  if found.regions.size != size / 1000 { fail Mismatch { what: "{found.regions.size} regions" } }
  Clock.monotonic() - start
}

fn is_masked(at: Int) -> Bool { at % 3 == 0 and (at % 1000 - 500).abs() > 30 }

fn main() {
  bare = with_noise(size, at => peak_at(at))
  marked = List.filled_by(size, at => if is_masked(at) { 9999.0 } else { bare[at] })
  var empty = List<Stretch>()
  for at in 0..size {
    if is_masked(at) { empty.push(Stretch { from: F64(at), to: F64(at) }) }
  }

  plain = time_of(bare, [])
  for taken in [time_of(bare, empty), time_of(marked, empty)] {
    if taken > plain * slowest { fail Mismatch { what: "it took {taken}, against {plain}" } }
  }
}
