// Finds the regions that are only where a floor has sunk under the background. A sharp peak that
// stands on such a pedestal would have all of that in its area.

import ./envelope
import ./floor { Floor }
import ./frame { Frame }
import ./raised
import ./runs { Run }
import ./sharp { Peak, beyond_noise }

// How many standard deviations a floor has to be off by to count as wrong: under a peak, and on
// the whole beside a region.
const least_depth = 2.0
const least_stray = 2.5

// A broad peak bulges by at least this share of its height.
const least_bulge = 0.25

// Drops those that hold or touch one of the peaks, along with the peak.
pub fn drop(frame: Frame, peaks: [Peak], edit floor: Floor) {
  require peaks.all(peak => peak.span.end <= frame.places.size)
  require floor.heights.size == frame.places.size
  claim floor.heights.size == old floor.heights.size

  // The background is surely no lower than this. A sharp peak's floor may be a broad peak, and it's
  // then that one's floor that counts.
  var lowest = List.filled(frame.places.size, F64.infinity())
  for peak in peaks {
    for at in peak.run.start - 1..=peak.run.end {
      slack = least_depth * (frame.least_noise_at(at) + peak.doubt)
      lowest[at] = min(lowest[at], peak.floor_at(at) - slack)
    }
  }

  suspects = runs.find(floor.is_raised).filter(run => {
    not run.samples_where(at => floor.heights[at] < lowest[at] < F64.infinity()).is_empty()
  })

  if suspects.is_empty() { return }
  bare = without_peaks(frame, peaks)
  is_kept = raised.without_sags(bare, floor.heights, floor.is_raised)
  for run in suspects {
    if not is_kept[run.start]
        or (strays_beside(bare, floor, run) and not bulges(bare, floor, run)) {
      floor.is_raised[run.start..run.end].fill(false)
    }
  }
}

// The trace with the peaks' own floors in the place of the peaks, and of the noise around them.
fn without_peaks(frame: Frame, peaks: [Peak]) -> Frame {
  require peaks.all(peak => peak.span.end <= frame.places.size)
  claim result.places.size == frame.places.size

  var bare = copy frame
  for peak in peaks {
    for at in peak.span.start..peak.span.end {
      if frame.heights[at] - peak.floor_at(at) < beyond_noise * frame.least_noise_at(at) {
        bare.heights[at] = peak.floor_at(at)
      }
    }
  }

  for peak in peaks {
    for at in peak.run.start..peak.run.end {
      bare.heights[at] = min(bare.heights[at], peak.floor_at(at))
    }
  }

  bare
}

// Whether the floor misses the background on either side of a region.
fn strays_beside(frame: Frame, floor: Floor, run: Run) -> Bool {
  require run.end <= frame.places.size, floor.heights.size == frame.places.size

  beside =
    run.widened(run.size() / 2 + 2, frame.places.size).samples_where(at => not floor.is_raised[at])
  squares =
    beside.sum(at => ((frame.heights[at] - floor.heights[at]) / frame.least_noise_at(at)).powi(2))
  squares > least_stray * least_stray * F64(beside.size)
}

// Whether the trace arches across a region, as it does across a broad peak.
fn bulges(frame: Frame, floor: Floor, run: Run) -> Bool {
  require run.end <= frame.places.size, floor.heights.size == frame.places.size

  var bulge = 0.0, height = 0.0
  for at in run.start + 1..run.end - 1 {
    chord = envelope.on_chord(frame.places, frame.heights, run.start, run.end - 1, at)
    bulge = max(bulge, frame.heights[at] - chord - beyond_noise * frame.noise_at(at))
    height = max(height, frame.heights[at] - floor.heights[at])
  }

  bulge >= least_bulge * height
}
