// Joins the regions that lie close together, such as the lines of a multiplet.

import ./runs { Run }

// Makes one run of each row of parts that are no further than `distance` from one to the next. An
// empty sample is always background, so it keeps the parts on each side of it apart.
pub fn join(parts: [Run], positions: [F64], is_empty: [Bool], distance: F64) -> List<Run> {
  require is_empty.size == positions.size
  proved require parts.all(part => part.end <= positions.size)
  proved require every later in 0..parts.size {
    every earlier in 0..later { parts[earlier].end < parts[later].start }
  }

  claim every run in result { run.end <= positions.size }
  claim every later in 0..result.size {
    every earlier in 0..later { result[earlier].end < result[later].start }
  }

  // Each run reaches from the start of a part to the end of one, and no part is lost.
  claim every run in result {
    parts.any(part => part.start == run.start) and parts.any(part => part.end == run.end)
  }

  claim every part in parts {
    any run in result { run.start <= part.start and part.end <= run.end }
  }

  // Two neighbors are in one run exactly when they belong together.
  claim every later in 1..parts.size {
    belong_together(parts[later - 1], parts[later], positions, is_empty, distance)
      == any run in result {
        run.start <= parts[later - 1].start and parts[later].end <= run.end
      }
  }

  claim every later in 1..result.size {
    not belong_together(result[later - 1], result[later], positions, is_empty, distance)
  }

  // No empty sample is added.
  claim every run in result {
    every at in run.start..run.end {
      if is_empty[at] { parts.any(part => part.start <= at < part.end) }
    }
  }

  var joined = List<Run>()
  for part in parts {
    if edit joined.last() is some(run)
        and (positions[part.start] - positions[run.end - 1]).abs() <= distance
        and not is_empty[run.end..part.start].has(true) {
      run.end = part.end
    } else {
      joined.push(part)
    }
  }

  joined
}

pub spec fn belong_together(
  earlier: Run,
  later: Run,
  positions: [F64],
  is_empty: [Bool],
  distance: F64,
) -> Bool {
  earlier.end <= later.start < positions.size
    and is_empty.size == positions.size
    and (positions[later.start] - positions[earlier.end - 1]).abs() <= distance
    and every at in earlier.end..later.start { not is_empty[at] }
}
