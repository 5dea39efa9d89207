// Measures a floor's errors apart for each grade of loudness. One figure for the whole trace would
// be set by its loud parts, and would hide the peaks in its quiet ones.
//
// A loudness is a noise as a share of the trace's loudest. Each grade has half the variance of the
// one before, so noise that doesn't vary has only the first.

// A figure for each grade, from the loudest. The last one goes for all the quieter grades too.
pub data Graded { figures: List<F64> } where not figures.is_empty()

// Something that was measured at one place, such as how far a floor is from a cell.
pub data Error { size: F64, noise: F64, loudness: F64 }

// The errors that one grade is judged by.
pub data Peers { errors: List<Error> } where not errors.is_empty()

pub fn Peers.sizes(self) -> List<F64> { @errors.map(error => error.size) }
pub fn Peers.noises(self) -> List<F64> { @errors.map(error => error.noise) }

// Errors within this many grades are always peers.
const closest_grades = 2

// Further ones are taken in until there are this many.
const enough_peers = 8

const quietest_grade = 200

fn grade_of(loudness: F64) -> Size {
  claim result <= quietest_grade

  if loudness >= 1.0 { return 0 }
  (_, exponent) = (loudness * loudness).frexp()
  (-exponent).clamp(0, quietest_grade)
}

pub fn Graded.even(figure: F64) -> Graded { Graded { figures: [figure] } }

pub fn Graded.at(self, loudness: F64) -> F64 { @of_grade(grade_of(loudness)) }

pub fn Graded.quietest(self) -> F64 { @of_grade(quietest_grade) }

fn Graded.of_grade(self, grade: Size) -> F64 { @figures[min(grade, @figures.size - 1)] }

pub fn Graded.map(self, change: fn(F64) -> F64) -> Graded {
  Graded { figures: @figures.map(figure => change(figure)) }
}

pub fn Graded.max(self, other: Graded) -> Graded { @combine(other, (a, b) => max(a, b)) }

pub fn Graded.combine(self, other: Graded, merge: fn(F64, F64) -> F64) -> Graded {
  size = max(@figures.size, other.figures.size)
  Graded { figures: List.filled_by(size, grade => merge(@of_grade(grade), other.of_grade(grade))) }
}

// Sums up the errors for each grade, going by those that are closest to it in loudness. With no
// errors, every figure is 0.
pub fn estimate(take errors: List<Error>, sum_up: fn(Peers) -> F64) -> Graded {
  if errors.is_empty() { return Graded.even(0.0) }
  if errors.all(error => grade_of(error.loudness) == 0) {
    return Graded.even(sum_up(Peers { errors }))
  }

  var members: List<List<Error>> = [[]]
  for error in errors {
    grade = grade_of(error.loudness)
    members.grow_to(grade + 1, [])
    members[grade].push(error)
  }

  Graded { figures: List.filled_by(members.size, grade => sum_up(peers_of(grade, members))) }
}

// A louder error is scaled down to the grade. A quieter one isn't scaled up, since what a floor
// misses of a clean background is no larger where that's noisy.
fn peers_of(grade: Size, members: [List<Error>]) -> Peers {
  require grade < members.size

  var peers = copy members[grade]
  for distance in 1..members.size {
    if distance > closest_grades and peers.size >= enough_peers { break }
    if members.get(grade + distance) is some(quieter) { peers.extend(quieter) }
    if members.get(grade - distance) is some(louder) {
      scale = (-0.5 * F64(distance)).exp2()
      peers.append(louder.map(error => Error {
        size: scale * error.size,
        noise: scale * error.noise,
        loudness: scale * error.loudness,
      }))
    }
  }

  if peers.is_empty() { panic("some grade has members") }
  Peers { errors: peers }
}
