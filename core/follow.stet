// Draws the background in an empty stretch, where it follows whatever isn't noise.

// A detail of more than this many standard deviations isn't noise.
const largest_noise = 4.0

// Returns the floor where only noise sets the values apart from it, and elsewhere the values with
// their noise taken out. `noise` is its standard deviation.
pub fn background(values: [F64], floor: [F64], noise: F64) -> List<F64> {
  require floor.size == values.size
  claim result.size == values.size

  // Averaging neighbors that are ever further apart splits the excess into details of every length.
  // The small ones are taken off the values, which is exact however large the others are. A large
  // detail has longer ones that belong to it, so those are left too.
  size = values.size
  var followed = copy values, fine = List.filled_by(size, at => values[at] - floor[at])
  var is_quiet = List.filled(size, true), reach = 1
  while reach < size {
    coarse = blur(fine, reach)
    limit = largest_noise * noise / (2.0 * F64(reach)).sqrt()
    for at in 0..size {
      detail = fine[at] - coarse[at]
      if not detail.abs() <= limit { is_quiet[at] = false }
      if is_quiet[at] { followed[at] -= detail }
    }

    fine = coarse
    reach *= 2
  }

  for at, mean in fine {
    if is_quiet[at] and mean.abs() <= largest_noise * noise / F64(size).sqrt() {
      followed[at] -= mean
    }
  }

  followed
}

// Mixes each value with the two that are `reach` away. The ends act as mirrors.
fn blur(values: [F64], reach: Size) -> List<F64> {
  require reach < values.size
  claim result.size == values.size

  size = values.size
  List.filled_by(size, at => {
    left = if at >= reach { at - reach } else { reach - at - 1 }
    right = if at + reach < size { at + reach } else { 2 * size - 1 - at - reach }
    0.25 * values[left] + 0.5 * values[at] + 0.25 * values[right]
  })
}
