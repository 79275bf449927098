import ./samples { day_of, march }
import ./textbook

const twenty = Plan { lift: 20 }

test "a day's evidence matches the formula worked by hand" {
  // 60 ln 1.2 − 110 ln 1.1
  expect of_day(twenty, day_of(march(1), (1000, 50), (1000, 60))).is_near(0.455174, 1e-6)

  // B had a quarter of the visitors: 20 ln 1.2 − 65 ln 1.05
  expect of_day(twenty, day_of(march(1), (900, 45), (300, 20))).is_near(0.475070, 1e-6)
}

test "any day's evidence is the textbook's likelihood ratio" (any_plan: Plan, drawn: Day) {
  entry = Day { ..drawn, excluded_for: none }

  // Each sign-up's weight is rounded, so the two may drift apart by a little for each.
  margin = 1e-14 * F64(entry.signups())
  expect (of_day(any_plan, entry) - textbook.evidence(any_plan, [entry])).abs() <= margin
}

test "a day with no sign-ups, or with one version only, says nothing" {
  expect of_day(twenty, day_of(march(1), (500, 0), (500, 0))) == 0.0
  expect of_day(twenty, day_of(march(1), (500, 40), (0, 0))) == 0.0
  expect of_day(twenty, day_of(march(1), (0, 0), (500, 40))) == 0.0
}

test "the path adds up the days" {
  days = [day_of(march(1), (1000, 50), (1000, 60)), day_of(march(2), (1000, 50), (1000, 50))]
  expect path(twenty, days).map(point => point.to_fixed(4)) == ["0.4552", "0.0402"]
  expect total(twenty, days).to_fixed(4) == "0.0402"
  expect total(twenty, []) == 0.0
}

test "the standard lines are at 20 to 1 for B and 10 to 1 against" {
  expect twenty.upper_line().is_near(2.995732, 1e-6)
  expect twenty.lower_line().is_near(-2.302585, 1e-6)
}

test "evidence is a finite number for any day" (any_plan: Plan, day: Day) {
  expect of_day(any_plan, day).is_finite()
}

// The weight is smallest when nearly everyone saw B.
test "B's weight is never negative of itself, so the floor under it changes nothing" {
  for lift in 1..=300 {
    ratio = 1.0 + F64(lift) / 100.0
    for visitors_a in [0, 1, 2, 1000, 1_000_000_000] {
      share_b = 1e9 / F64(1_000_000_000 + visitors_a)
      expect weights(Plan { lift }, share_b).b
        == ratio.ln() - (1.0 - share_b + share_b * ratio).ln()
    }
  }
}

fn binomial(trials: Int, hits: Int, rate: F64) -> F64 {
  var ways = 1.0
  for i in 0..hits { ways *= F64(trials - i) / F64(i + 1) }
  ways * rate.powi(hits) * (1.0 - rate).powi(trials - hits)
}

// Averages `value` over everything that could happen to these visitors at these sign-up rates.
fn expected(visitors: (Int, Int), rates: (F64, F64), value: fn(Day) -> F64) -> F64 {
  var sum = 0.0
  for a in 0..=visitors.0 {
    for b in 0..=visitors.1 {
      chance = binomial(visitors.0, a, rates.0) * binomial(visitors.1, b, rates.1)
      sum += chance * value(day_of(march(1), (visitors.0, a), (visitors.1, b)))
    }
  }

  sum
}

type Few = Int where 1 <= it <= 25
type Percent = Int where 0 <= it <= 100

// These two are what Ville's inequality needs, and so what both promised risks rest on.
test "on average, a day never favors a B that's no better" (
  any_plan: Plan,
  visitors: (Few, Few),
  rate_a: Percent,
  b_of_a: Percent,
) {
  rate = F64(rate_a) / 100.0
  for rate_b in [rate, rate * F64(b_of_a) / 100.0] {
    ratio = expected(visitors, (rate, rate_b), day => of_day(any_plan, day).exp())
    expect ratio <= 1.0 + 1e-9
  }
}

test "on average, a day never goes against a B that has the planned lift" (
  any_plan: Plan,
  visitors: (Few, Few),
  rate_b: Percent,
) {
  rate = F64(rate_b) / 100.0
  rates = (rate / (1.0 + F64(any_plan.lift) / 100.0), rate)
  expect expected(visitors, rates, day => (-of_day(any_plan, day)).exp()) <= 1.0 + 1e-9
}

test "the drawn path ends at the evidence that's judged" (any_plan: Plan, days: List<Day>) {
  expect (steps(any_plan, days).last()?.so_far else 0.0) == total(any_plan, day.counted(days))
}
