// Draws the background in an empty stretch, where it follows whatever isn't noise.

// A detail of more than this many standard deviations isn't noise.
const largest_noise = 4.0

// A height above the floor, and the noise of the samples that went into it.
data Excess { height: F64, noise: F64 }

// Returns the floor where only noise sets the values apart from it, and elsewhere the values with
// their noise taken out. `noise` has its standard deviation at each.
pub fn background(values: [F64], floor: [F64], noise: [F64]) -> List<F64> {
  require floor.size == values.size, noise.size == values.size
  claim result.size == values.size

  // Averaging neighbors that are ever further apart splits the excess into details of every length.
  // The small ones are taken off the values, which is exact however large the others are. A large
  // detail has longer ones that belong to it, so those are left too.
  size = values.size
  var followed = copy values
  var fine = List.filled_by(size, at => Excess { height: values[at] - floor[at], noise: noise[at] })
  var is_quiet = List.filled(size, true), reach = 1
  while reach < size {
    coarse = blur(fine, reach)
    for at in 0..size {
      detail = fine[at].height - coarse[at].height
      limit = largest_noise * fine[at].noise / (2.0 * F64(reach)).sqrt()
      if not detail.abs() <= limit { is_quiet[at] = false }
      if is_quiet[at] { followed[at] -= detail }
    }

    fine = coarse
    reach *= 2
  }

  for at, mean in fine {
    if is_quiet[at] and mean.height.abs() <= largest_noise * mean.noise / F64(size).sqrt() {
      followed[at] -= mean.height
    }
  }

  followed
}

// Mixes each value with the two that are `reach` away. The ends act as mirrors.
fn blur(values: [Excess], reach: Size) -> List<Excess> {
  require reach < values.size
  claim result.size == values.size

  size = values.size
  List.filled_by(size, at => {
    left = if at >= reach { at - reach } else { reach - at - 1 }
    right = if at + reach < size { at + reach } else { 2 * size - 1 - at - reach }
    mix(values[left], values[at], values[right])
  })
}

// The middle one counts twice, and a quiet one counts for more.
fn mix(left: Excess, middle: Excess, right: Excess) -> Excess {
  quietest = min(middle.noise, min(left.noise, right.noise))
  (a, b, c) =
    (0.25 * left.worth(quietest), 0.5 * middle.worth(quietest), 0.25 * right.worth(quietest))
  Excess {
    height: (a * left.height + b * middle.height + c * right.height) / (a + b + c),
    noise: quietest / (a + b + c).sqrt(),
  }
}

fn Excess.worth(self, quietest: F64) -> F64 {
  if @noise == quietest { 1.0 } else { (quietest / @noise).powi(2) }
}
