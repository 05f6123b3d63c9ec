import random

test "the spare units go where they do least harm" {
  expect table_to(1, [0.2, 0.7, 0.0], 3) == [0, 1, 0]
  expect table_to(0, [], 3) == []

  // Rounding the first two up would leave the first column 0.8 off, and the second too.
  expect table_to(2, [0.65, 0.0, 0.55, 0.0, 0.0, 0.45, 0.0, 0.35], 2) == [1, 0, 0, 0, 0, 1, 0, 0]
}

// Eighths are exact in a float, and often make a total that's whole and so mustn't move at all.
test "no amount, row or column is as much as one off, however the total was rounded" (seed: u32) {
  var rng = random.new(seed)
  for rows in 1..=20 {
    amounts = List.filled_by(3 * rows, _ => {
      if rng.chance(0.4) { 0.0 } else { F64(rng.between(-20, 20)) / 8.0 }
    })

    for total in [amounts.sum().floor(), amounts.sum().ceil()] {
      wholes = table_to(total.to_int_clamped(), amounts, 3)
      errors = List.filled_by(3 * rows, at => F64(wholes[at]) - amounts[at])
      expect F64(wholes.sum()) == total and errors.all(error => error.abs() < 1.0)
      for row in errors.chunks(3) { expect row.sum().abs() < 1.0 }
      for column in 0..3 {
        expect List.filled_by(rows, row => errors[3 * row + column]).sum().abs() < 1.0
      }
    }
  }
}
