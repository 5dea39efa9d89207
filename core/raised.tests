import random
import ./made_up { framed }
import ./samples { Trace }
import ./settings { Options, Stretch }

// The raised runs of a trace over a floor, both given as functions of the sample's index.
fn runs_of(
  value: fn(F64) -> F64,
  floor: fn(F64) -> F64,
  noise: F64,
  empty: [Stretch] = [],
  misfit: F64 = 0.0,
) -> List<(Int, Int)> {
  var rng = random.new(7)
  trace = Trace.from_values(List.filled_by(2001, at => value(F64(at)) + noise * rng.normal()))
  frame = framed(trace, empty, Options { noise: noise })
  heights = trace.positions.map(x => (floor(x) - frame.origin) / frame.unit)
  runs.find(find(frame, heights, Graded.even(misfit / frame.unit), 5.0))
    .map(run => (run.start, run.end))
}

fn block(x: F64, from: F64, to: F64, height: F64) -> F64 {
  if from <= x < to { height } else { 0.0 }
}

expect runs_of(_ => 0.0, _ => 0.0, 1.0).is_empty()

test "a tall, narrow peak isn't smeared into its neighbors" {
  expect runs_of(x => block(x, 500.0, 505.0, 1e4) + block(x, 510.0, 515.0, 1e4), _ => 0.0, 0.0)
    == [(500, 505), (510, 515)]
}

test "a broad feature is found whole, though none of its samples would stand out" {
  found = runs_of(x => block(x, 800.0, 1000.0, 1.5), _ => 0.0, 1.0)
  expect found is [(start, end)] and 750 <= start <= 810 and 990 <= end <= 1050
}

test "a bump that's within the floor's misfit isn't raised" {
  expect runs_of(x => block(x, 800.0, 1000.0, 1.5), _ => 0.0, 1.0, misfit: 0.5).is_empty()
}

test "an empty stretch cuts a region in two" {
  empty = [Stretch { from: 520.0, to: 529.0 }]
  expect runs_of(x => block(x, 500.0, 550.0, 9.0), _ => 0.0, 0.0, empty) == [(500, 520), (530, 550)]
}

test "a swell that's wider than any peak isn't raised, but a peak on top of it is" {
  expect runs_of(x => block(x, 500.0, 1500.0, 9.0) + block(x, 900.0, 910.0, 9.0), _ => 0.0, 0.0)
    == [(900, 910)]
}

fn arch(x: F64) -> F64 { -(x - 1000.0) * (x - 1000.0) / 100.0 }

test "on an arch, a bump has to be high enough not to be more of the arch" {
  expect runs_of(x => arch(x) + block(x, 900.0, 1100.0, 5.0), x => arch(x), 0.0).is_empty()
  expect runs_of(x => arch(x) + block(x, 900.0, 1100.0, 90.0), x => arch(x), 0.0) == [(900, 1100)]
}

test "on an arch, a peak's tails are cut to its own length if they're low enough to be the arch" {
  (skirt, floor_bows, kept) =
    each((5.0, 1.0, (980, 1010)), (60.0, 1.0, (900, 1100)), (5.0, 0.0, (900, 1100)))

  found = runs_of(
    x => floor_bows * arch(x) + block(x, 900.0, 1100.0, skirt) + block(x, 990.0, 1000.0, 500.0),
    x => floor_bows * arch(x),
    0.0,
  )

  expect found == [kept]
}

test "the tail that an empty stretch cuts off a region isn't a region by itself" {
  found = runs_of(
    x => block(x, 500.0, 520.0, 9.0) + block(x, 520.0, 530.0, 0.3),
    _ => 0.0,
    0.0,
    [Stretch { from: 522.0, to: 522.0 }],
    misfit: 0.1,
  )

  expect found == [(500, 522)]
}
