import ./samples { day_of, march }

test "totals, rates and the lift leave out an excluded day" {
  days = [
    day_of(march(1), (100, 5), (110, 11)),
    Day { ..day_of(march(2), (900, 90), (700, 7)), excluded_for: "Outage" },
    day_of(march(3), (300, 15), (290, 19)),
  ]
  sums = totals(counted(days))
  expect sums.a == Total { visitors: 400, signups: 20 }
  expect sums.b == Total { visitors: 400, signups: 30 }
  expect sums.b.rate() == 0.075
  expect sums.lift()?.to_fixed(6) == "0.500000"
}

test "there's no lift over a version that has no sign-ups" {
  expect totals([]).lift() is none
  expect totals([day_of(march(1), (10, 0), (10, 5))]).lift() is none
  expect totals([day_of(march(1), (10, 5), (0, 0))]).lift() is none
}
