// Joins the regions that lie close together, such as the lines of a multiplet.

import ./runs { Run }

// Makes one run of each row of parts that are no further than `distance` from one to the next. An
// empty sample is always background, so it keeps the parts on each side of it apart.
pub fn join(parts: [Run], positions: [F64], is_empty: [Bool], distance: F64) -> List<Run> {
  require is_empty.size == positions.size
  proved require parts.all(part => part.end <= positions.size)
  proved require every later in 0..parts.size {
    every earlier in 0..later { parts[earlier].end < parts[later].start }
  }

  var joined = List<Run>()
  for part in parts {
    if edit joined.last() is some(run)
        and (positions[part.start] - positions[run.end - 1]).abs() <= distance
        and not is_empty[run.end..part.start].has(true) {
      run.end = part.end
    } else {
      joined.push(part)
    }
  }

  joined
}
