import random
import ./doubts { rests_on_exclusions }
import ./samples { day_of, days_after, february, steady }
import ./textbook

const twenty = Plan { lift: 20 }

test "a runaway result has to wait for the seventh day" {
  expect judge(twenty, []) == :first_week
  expect judge(twenty, steady(6, (1000, 10), (1000, 200))) == :first_week
  expect judge(twenty, steady(7, (1000, 10), (1000, 200))) == :switch_to_b
  expect judge(twenty, steady(6, (1000, 200), (1000, 10))) == :first_week
  expect judge(twenty, steady(7, (1000, 200), (1000, 10))) == :keep_a
}

test "an excluded day doesn't count toward the week" {
  var days = steady(7, (1000, 10), (1000, 200))
  days[2].excluded_for = "Outage"
  expect judge(twenty, days) == :first_week
}

test "the test goes on until the path gets to a line" {
  // Each of these days adds 0.2276, and the upper line is at 2.9957.
  expect judge(twenty, steady(13, (500, 25), (500, 30))) == :keep_going
  expect judge(twenty, steady(14, (500, 25), (500, 30))) == :switch_to_b

  // Each of these takes off 0.2075, and the lower line is at −2.3026.
  expect judge(twenty, steady(11, (500, 25), (500, 25))) == :keep_going
  expect judge(twenty, steady(12, (500, 25), (500, 25))) == :keep_a
}

test "a flagged split holds back a winner until its day is excluded" {
  var days = steady(7, (1000, 10), (1000, 200))
  days.push(day_of(february(8), (3000, 10), (1000, 200)))
  expect judge(twenty, days) == :check_split
  days[7].excluded_for = "A bot"
  expect judge(twenty, days) == :switch_to_b
  expect not rests_on_exclusions(twenty, days)
}

test "B never wins with no more sign-ups than A from the same traffic" (
  lift: plan.Lift,
  caution: plan.Caution,
  signups: List<(u8, u8)>,
) {
  var days = steady(7, (300, 0), (300, 0))
  for (x, y) in signups {
    days.push(day_of(days_after(february(1), days.size), (300, max(x, y)), (300, min(x, y))))
  }

  expect judge(Plan { lift, caution }, days) != :switch_to_b
}

// Generated days are nearly always flagged, so these are drawn to be near the plan.
test "each morning's verdict is the textbook's, under any plan" {
  var rng = random.new(1), seen = List<Verdict>()
  for _ in 0..300 {
    planned = Plan {
      lift: 1 + rng.below(if rng.below(4) == 0 { 300 } else { 40 }),
      share_b: 10 + rng.below(81),
      caution: plan.Caution.all[rng.below(3)],
    }

    wobble = 1 + rng.below(70)
    rate_b = 40 + rng.below(40)

    var days = List<Day>()
    for number in 1..=20 {
      b = 10 * planned.share_b + rng.below(2 * wobble) - wobble
      a = 1000 - b
      entry = day_of(february(number), (a, a * (40 + rng.below(20)) / 1000), (b, b * rate_b / 1000))
      days.push(if rng.below(6) == 0 { Day { ..entry, excluded_for: "Outage" } } else { entry })
      expect judge(planned, days) == textbook.ending(planned, days)
      seen.push(judge(planned, days))
    }
  }

  for wanted in Verdict.all { expect seen.count(it => it == wanted) >= 200 }
}
