test "a dead sample lies between its live neighbors, or level with the only one, or at 0" {
  positions = [9.0, 8.0, 7.0, 4.0, 3.0, 2.0, 1.0, 0.0, -1.0]
  values = [-99.0, 4.0, -99.0, 12.0, -99.0, -99.0, -99.0, 7.0, -99.0]
  expect List.filled_by(9, at => bridged(positions, values, values.map(y => y < 0.0), at))
    == [4.0, 4.0, 6.0, 12.0, 12.0, 0.0, 7.0, 7.0, 7.0]
}

test "a reading's part in a sample is what a reading of 1 among zeros would give it" (
  is_dead: [Bool; 6],
) {
  positions = [9.0, 8.0, 5.0, 4.5, 2.0, -7.0]
  for reading in 0..6 {
    values = List.filled_by(6, at => if at == reading { 1.0 } else { 0.0 })
    for at in 0..6 {
      expect part_in(positions, is_dead, reading, at)
        .is_near(bridged(positions, values, is_dead, at), 1e-12)
    }
  }
}

const close = [0.0, 0.1, 0.2, 0.3, 0.4, 0.5, 0.6]

expect is_dropout(close, [9.0, 9.5, 9.0, 0.0, 9.5, 9.0, 9.0], 3, 0.5)
expect is_dropout(close[..4], [0.0, 9.5, 9.0, 9.0], 0, 0.5)
expect not is_dropout(close, [9.0, 9.5, 9.0, 7.0, 9.5, 9.0, 9.0], 3, 0.5)
expect not is_dropout(close, [5.0, 20.0, 9.0, 0.0, 9.0, 20.0, 5.0], 3, 0.5)

expect not is_dropout([0.0, 4.5, 4.6, 4.7], [0.0, 9.5, 9.0, 9.0], 0, 0.5)
