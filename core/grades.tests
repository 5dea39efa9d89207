fn errors(count: Size, size: F64, loudness: F64) -> List<Error> {
  List.filled(count, Error { size, noise: loudness, loudness })
}

fn largest(peers: Peers) -> F64 { peers.sizes().max() else panic("there are peers") }

test "loud errors don't count against the quiet parts, nor quiet ones against the loud" {
  graded = estimate(errors(20, 3.0, 1.0) + errors(20, 5.0, 0.1) + errors(20, 0.001, 0.01), largest)
  expect [1.0, 0.1, 0.01, 1e-9].map(loudness => graded.at(loudness)) == [3.0, 5.0, 0.001, 0.001]
}

test "a grade with few errors of its own takes louder ones scaled down, and quieter ones as they are" {
  expect estimate(errors(20, 8.0, 1.0) + errors(2, 0.1, 0.24), largest).at(0.24) == 2.0
  expect estimate(errors(2, 0.1, 1.0) + errors(20, 8.0, 0.01), largest).at(1.0) == 8.0
}

expect estimate([], largest).at(0.5) == 0.0
