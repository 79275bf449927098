import ./samples { steady }

const twenty = Plan { lift: 20 }

test "a forecast is the distance to each line at the average pace" {
  // A sign-up is worth 0.004138 on average if B is better, and −0.004149 if it isn't.
  expect before_start(twenty, 55) == Forecast { if_better: 14, if_same: 11 }

  // Four such days put the path at 0.9103.
  days = steady(4, (500, 25), (500, 30))
  expect after(twenty, days) == Forecast { if_better: 10, if_same: 15 }
}

test "an uneven split takes longer" {
  expect before_start(Plan { lift: 20, share_b: 10 }, 55) == Forecast { if_better: 34, if_same: 27 }
}

test "a forecast is never shorter than what's left of the week" {
  expect before_start(twenty, 100_000) == Forecast { if_better: 7, if_same: 7 }
  expect after(twenty, steady(2, (9000, 500), (9000, 900)))?.if_better == 5
}

test "there's no forecast without sign-ups" {
  expect before_start(twenty, 0) is none
  expect after(twenty, []) is none
  expect after(twenty, steady(3, (50, 0), (50, 0))) is none
}

test "the smallest improvement that fits a limit goes by the plan's split and caution" {
  expect smallest_lift_within(twenty, 5, 28) == 52
  expect smallest_lift_within(Plan { lift: 20, share_b: 10 }, 5, 28) == 81
  expect smallest_lift_within(Plan { lift: 20, caution: :careful }, 5, 28) == 69
  expect smallest_lift_within(twenty, 1_000_000_000, 7) == 1
  expect smallest_lift_within(twenty, 1, 7) is none
}

type Usual = Int where 1 <= it <= 2000

test "any larger improvement fits too, so \"at least\" is true" (
  planned: Plan,
  usual: Usual,
  limit: Limit,
) {
  smallest = smallest_lift_within(planned, usual, limit)
  ahead = before_start(planned, usual) else panic("there are sign-ups")
  expect (max(ahead.if_better, ahead.if_same) <= limit)
    == (smallest is some(lift) and planned.lift >= lift)
}
