// The order in which a floor is fitted. Each layer makes the trace easier, has the next one fit
// what's left, and then undoes its own change on the floor that comes back.
//
//   1. pieces.stet leaves out the artifacts, and takes out the steps across them.
//   2. windows.stet brings narrow windows to one level.
//   3. steep_parts.stet cuts off the steepest part of each tail, and fits that apart.
//   4. floor.stet levels a dome, and then fits again and again until the floor settles.
//
// Once all three methods have a floor, restoring.stet gives back the sharp peaks that they lost.

import ./floor { Floor, is_floor_of }
import ./frame { Frame }
import ./methods { ByMethod, Method }
import ./pieces { Artifact }
import ./restoring { are_floors_of }
import ./steep_parts
import ./windows

// Every method's floor, with its sharp peaks restored.
pub fn fit_all(frame: Frame, artifacts: [Artifact], threshold: F64) -> ByMethod<Floor> {
  require artifacts.all(artifact => artifact.run.end <= frame.places.size)
  claim are_floors_of(result, frame)

  floors = ByMethod.of(method => fit(frame, artifacts, method, threshold))
  restoring.restore(frame, artifacts, threshold, floors)
}

// One method's floor, through all four layers. Only the default method levels the windows.
pub fn fit(frame: Frame, artifacts: [Artifact], method: Method, threshold: F64) -> Floor {
  require artifacts.all(artifact => artifact.run.end <= frame.places.size)
  claim is_floor_of(result, frame)

  pieces.fit_around(frame, artifacts, piece => {
    if method != :asymmetric_smoothing { return steep_parts.fit_apart(piece, method, threshold) }
    windows.fit_at_one_level(piece, level => steep_parts.fit_apart(level, method, threshold))
  })
}

// The default method's floor, for a frame in which nothing may be taken for a dome or a steep tail.
pub fn fit_flat(frame: Frame, artifacts: [Artifact], threshold: F64) -> Floor {
  require artifacts.all(artifact => artifact.run.end <= frame.places.size)
  claim is_floor_of(result, frame)

  pieces.fit_around(frame, artifacts, piece => {
    windows.fit_at_one_level(
      piece,
      level => floor.fit_flat(level, :asymmetric_smoothing, threshold),
    )
  })
}
