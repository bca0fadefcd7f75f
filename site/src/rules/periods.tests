fn period(from: Time, to: Time) -> Period { Period { from, to } }

test "each moment stands for the time halfway to its neighbors, and the outer ones to the ends" {
  parts = divide(period(0, 100), [10, 20, 61])
  expect parts == [period(0, 15), period(15, 40), period(40, 100)]
}

test "a single moment stands for everything" {
  expect divide(period(5, 9), [5]) == [period(5, 9)]
  expect divide(period(5, 9), []).is_empty()
}

test "runoff counts just the part of each stretch that's in the period" {
  stretches = [
    Stretch { period: period(0, 10), flow: 1 },
    Stretch { period: period(10, 30), flow: 2.5 },
    Stretch { period: period(30, 40), flow: 100 },
  ]
  expect runoff_during(stretches, period(6, 20)) == 4 * 1000 + 10 * 2500
  expect runoff_during(stretches, period(20, 20)) == 0
}
