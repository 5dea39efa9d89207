// Fits polynomials of ever higher degree by weighted least squares. Each degree adds one term
// that's orthogonal to those before it, by Forsythe's recurrence, so there's no system to solve.

pub type Fitter {
  // How far each point is above the polynomial so far.
  pub readonly misses: List<F64>,

  // The polynomial's variance, summed over all the points, if a point of weight 1 has a variance
  // of 1. That's the number of terms, or much more if it's free to swing where the weights are low.
  pub readonly variance: F64 = 0.0,

  // The places, from -1 to 1.
  along: List<F64>,
  weights: [F64],

  // The next term and the last one, at each point, and the last one's weighted sum of squares.
  term: List<F64>,
  pub readonly last_term: List<F64>,
  pub readonly last_norm: F64 = 1.0,
}
  where along.size == misses.size
    and weights.size == misses.size
    and term.size == misses.size
    and last_term.size == misses.size

// It starts with no terms. The places have to rise.
pub fn Fitter.new(places: [F64], heights: [F64], weights: [F64]) -> Fitter {
  require not places.is_empty(), heights.size == places.size, weights.size == places.size
  claim result.misses.size == places.size

  length = places[places.size - 1] - places[0]
  Fitter {
    misses: copy heights,
    along: places.map(place => 2.0 * (place - places[0]) / length - 1.0),
    weights,
    term: List.filled(places.size, 1.0),
    last_term: List.filled(places.size, 0.0),
  }
}

// Gives a point this share of the others' noise, before any term is added. Its miss, its terms and
// its part of the variance are then all in units of that share.
pub fn Fitter.set_loudness(edit self, at: Size, loudness: F64) {
  require at < @misses.size
  claim @misses.size == old @misses.size

  @misses[at] /= loudness
  @term[at] /= loudness
}

pub fn Fitter.add_term(edit self) {
  claim @misses.size == old @misses.size

  var norm = 0.0, pull = 0.0, moment = 0.0, squares = 0.0
  for at, term in @term {
    weighted = @weights[at] * term
    norm += weighted * term
    pull += weighted * @misses[at]
    moment += weighted * term * @along[at]
    squares += term * term
  }

  (amount, center, shrink) = (pull / norm, moment / norm, norm / @last_norm)
  for at in 0..@misses.size {
    term = @term[at]
    @misses[at] -= amount * term
    @term[at] = (@along[at] - center) * term - shrink * @last_term[at]
    @last_term[at] = term
  }

  @last_norm = norm
  @variance += squares / norm
}

// The weighted sum of the squared misses.
pub fn Fitter.squares(self) -> F64 {
  var squares = 0.0
  for at, miss in @misses { squares += @weights[at] * miss * miss }
  squares
}

// How far each point is above the polynomial of this degree.
pub fn misses(places: [F64], heights: [F64], weights: [F64], degree: Size) -> List<F64> {
  require not places.is_empty(), heights.size == places.size, weights.size == places.size
  claim result.size == places.size

  var fitter = Fitter.new(places, heights, weights)
  for _ in 0..=degree { fitter.add_term() }
  fitter.misses
}
