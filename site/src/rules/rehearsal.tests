import ./samples { day_of, march }

// How many of 1,000 two-month experiments end this way, when they're checked every morning.
fn endings(rate_b: F64, wanted: Verdict, follow: fn([Day]) -> Run) -> Int {
  var rng = random.new(7), count = 0
  for _ in 0..1000 {
    if follow(invent_days(edit rng, 60, 0.05, rate_b)).ending == wanted { count += 1 }
  }

  count
}

const twenty = Plan { lift: 20 }

test "a B that's no better wins under 1 time in 20, where a calculator is fooled over 1 in 4" {
  expect endings(0.05, :switch_to_b, days => follow_the_diary(twenty, days)) <= 50
  expect endings(0.05, :keep_a, days => follow_the_diary(twenty, days)) >= 900
  expect endings(0.05, :switch_to_b, days => follow_a_calculator(days)) > 250
}

test "a B that has the planned lift is turned down under 1 time in 10, and mostly wins" {
  expect endings(0.06, :keep_a, days => follow_the_diary(twenty, days)) <= 100
  expect endings(0.06, :switch_to_b, days => follow_the_diary(twenty, days)) >= 880
}

test "the calculator is the usual z-test" {
  // 0.02 ÷ √(0.06 × 0.94 × 0.002)
  run = follow_a_calculator([
    day_of(march(1), (1000, 50), (1000, 70)), day_of(march(2), (9, 9), (9, 0)),
  ])
  expect run.path.map(score => score.to_fixed(3)) == ["1.883"]
  expect run.ending == :switch_to_b
}
