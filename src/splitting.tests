test "leftover cents go to the shares that were cut the most, and in a tie to the first" {
  // The exact shares are 14.29, 28.57 and 57.14 cents.
  expect split(1, [1, 2, 4]) == some([Money(0.14), 0.29, 0.57])

  // These are 0, 0.5, 1, 1.5 and 3 cents, so the second and the fourth tie.
  expect split(0.06, [0, 1, 2, 3, 6]) == some([Money(0), 0.01, 0.01, 0.01, 0.03])
}

test "huge costs and volumes don't overflow" {
  expect split(90_000_000_000.01, [2_000_000_000, 1_000_000_000])
    == some([Money(60_000_000_000.01), 30_000_000_000])
}

test "the shares are the ones that the library's method gives" (cents: u32, drawn: List<u8>) {
  (amount, weights) = (Money.units(Int(cents) + 1), drawn.map(weight => Int(weight)))
  expect split(amount, weights) == amount.split_by_weights(weights)
}
