// Laws that compare two calls. This file is only here for its proofs.

import ./backdrop { Direction, Margin, Options, Separation, Stretch, Trace, separate }

pub proof fn joining_changes_only_regions(
  trace: Trace,
  direction: Direction,
  margin: Margin,
  empty: [Stretch],
  options: Options,
) {
  spec unjoined = Options { ..options, joining_distance: 0.0 }

  claim if separate(trace, direction, margin, empty, unjoined) returns apart
      and separate(trace, direction, margin, empty, options) returns found {
    identical(found, Separation { ..apart, regions: found.regions, labels: found.labels })
  }

  // A region that isn't joined stays as it is.
  claim if separate(trace, direction, margin, empty, unjoined) returns apart
      and separate(trace, direction, margin, empty, options) returns found {
    every region in found.regions {
      every part in apart.regions {
        if region.start == part.start and region.end == part.end { identical(region, part) }
      }
    }
  }
}
