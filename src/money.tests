test "a cost is rounded up to a hundredth, and is exact at any size" {
  expect "{cost_of(26, 2.5)}" == "65.00" and "{cost_of(0, 2.5)}" == "0.00"
  expect "{cost_of(3, 0.333333)}" == "1.00" and "{cost_of(1, 0.000001)}" == "0.01"
  expect "{cost_of(999_999_999_999, 999_999.999999)}" == "999999999998000000.01"
  expect "{cost_of(100_000_000_000_000_000, Money.units(Int.max_value()))}"
    == "922337203685477580700000000000.00"
}

test "an amount is written with its sign and two decimals" {
  expect [-2940, -5, 0, 5, 100].map(hundredths => "{Amount { hundredths }}")
    == ["-29.40", "-0.05", "0.00", "0.05", "1.00"]
  expect ["1", "1.5", "1.500", "1.-5", "NaN"].all(text => Amount.read(text) is none)
}

test "an amount reads back" (amount: Amount) { expect Amount.read("{amount}") == some(amount) }
