import decimal

test "products are exact" {
  // In binary floating point, 0.1 * 3 is more than 0.3.
  expect Exact.of(0.1).times(Exact.of_int(3)).compare(Exact.of(0.3)) == 0

  tiny = Exact.of(0.000001)
  expect "{tiny.times(tiny).times(tiny).times(tiny).round_down(24)}" == "0.{"0".repeat(23)}1"

  huge = Exact.of_int(1_000_000_000_000_000_000)
  expect "{huge.times(huge).times(huge).round_down(0)}" == "1{"0".repeat(54)}"
}

test "percentages" {
  expect Exact.of(80).plus_percent(12.5).compare(Exact.of(90)) == 0
  expect Exact.of(1).percent_of(Exact.of(8))?.compare(Exact.of(12.5)) == 0
  expect Exact.of(1).percent_of(Exact.of(0)) is none
}

test "rounding goes the same way on both sides of zero" {
  expect "{Exact.of(2.349).round_down(2)} {Exact.of(2.341).round_up(2)}" == "2.34 2.35"
  expect "{Exact.of(-0.001).round_down(2)} {Exact.of(-0.009).round_up(2)}" == "-0.01 0.00"
  expect "{Exact.of(7).round_down(1)} {Exact.of(7).round_up(0)}" == "7.0 7"
}

test "a rounded number prints as std's decimals do" (steps: Int, places: decimal.Places) {
  rounded = Rounded { steps: Integer.from_int(steps), places: Places(places) }
  expect "{rounded}" == decimal.text(steps, places)
}

test "a number prints with the most places that there can be" {
  expect "{Exact.of(-0.5).round_down(255)}" == "-0.5{"0".repeat(254)}"
}

test "a number is read exactly or not at all, and an amount can't be negative" {
  expect Number.read("-2.000001") == Number.units(-2_000_001)
  expect Number.read(each("2.0000001", "9300000000000", "two")) is none
  expect Amount.of(Number.units(0)) is not none and Amount.of(Number.units(-1)) is none
}
