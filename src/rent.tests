const tube = Prices { daily: 1, weekly: 4, monthly: 12, replacement: 50 }

test "a longer period takes over once it's cheaper, and not at a tie" {
  expect cheapest_mix(tube, 0) == Mix {}
  expect cheapest_mix(tube, 4) == Mix { days: 4 }
  expect cheapest_mix(tube, 5) == Mix { weeks: 1 }
  expect cheapest_mix(tube, 9) == Mix { weeks: 1, days: 2 }
  expect cheapest_mix(tube, 21) == Mix { weeks: 3 }
  expect cheapest_mix(tube, 22) == Mix { months: 1 }
  expect cheapest_mix(tube, 66) == Mix { months: 2, weeks: 1, days: 3 }
}

test "a period that's priced badly is never used" {
  expect cheapest_mix(Prices { ..tube, weekly: 8, monthly: 29 }, 60) == Mix { days: 60 }
  expect cheapest_mix(Prices { ..tube, weekly: 8 }, 38) == Mix { months: 1, days: 10 }
  expect cheapest_mix(Prices { ..tube, monthly: 0.50 }, 1) == Mix { months: 1 }
}

test "the highest prices for the longest time still fit" {
  dear = Prices { daily: 100_000, weekly: 100_000, monthly: 100_000, replacement: 0 }
  expect cheapest_mix(dear, 36_525).cost(dear) == 130_500_000
}
