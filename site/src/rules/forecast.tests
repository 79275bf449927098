import ./samples { same_days }

const twenty = Plan { lift: 20 }

test "a forecast is the distance to each line at the average pace" {
  // A sign-up is worth 0.004138 on average if B is better, and −0.004149 if it isn't.
  expect before_start(twenty, 55) == Forecast { if_better: 14, if_same: 11 }

  // Four such days put the path at 0.9103.
  days = same_days(4, (500, 25), (500, 30))
  expect after(twenty, days) == Forecast { if_better: 10, if_same: 15 }
}

test "an uneven split takes longer" {
  expect before_start(Plan { lift: 20, share_b: 10 }, 55) == Forecast { if_better: 34, if_same: 27 }
}

test "a forecast is never shorter than what's left of the week" {
  expect before_start(twenty, 100_000) == Forecast { if_better: 7, if_same: 7 }
  expect after(twenty, same_days(2, (9000, 500), (9000, 900)))?.if_better == 5
}

test "there's no forecast without sign-ups" {
  expect before_start(twenty, 0) is none
  expect after(twenty, []) is none
  expect after(twenty, same_days(3, (50, 0), (50, 0))) is none
}
