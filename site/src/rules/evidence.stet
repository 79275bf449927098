// The sequential probability ratio test.
//
// It asks of each sign-up which version it came from. If the versions are equally good, it came
// from B as often as that day's visitors did. If B has the planned lift, it came from B somewhat
// more often. The evidence is the logarithm of how much better the second story fits.
//
// Each day is weighed against its own traffic, so the test needs no guess at the usual sign-up
// rate, and isn't fooled if that rate changes from day to day.
import ./day { Day }
import ./plan { Plan }

// The evidence from one sign-up on each version. A's is negative, and B's is positive.
pub data Weights { a: F64, b: F64 }

// `share_b` is the fraction of the visitors who saw B.
pub fn weights(plan: Plan, share_b: F64) -> Weights {
  claim not (result.b < 0.0)
  claim if share_b == 0.0 { result.a == 0.0 }

  // If nobody saw B, this is the logarithm of exactly 1.
  prove 1.0 <= plan.rate_ratio() <= 5.0
  prove F64(1).ln() == 0.0
  a = -(1.0 - share_b + share_b * plan.rate_ratio()).ln()

  // The sum is never negative, but only `max` lets the prover know that, since it can't follow
  // `ln`.
  Weights { a, b: max(0.0, plan.rate_ratio().ln() + a) }
}

pub fn of_day(plan: Plan, day: Day) -> F64 {
  claim if result < 0.0 { day.a.signups > 0 and day.b.visitors > 0 }

  weigh(plan, day, F64(day.b.visitors) / F64(day.visitors()))
}

fn weigh(plan: Plan, day: Day, share_b: F64) -> F64 {
  weight = weights(plan, share_b)
  F64(day.a.signups) * weight.a + F64(day.b.signups) * weight.b
}

// What evidence is, for the claims: each of these days once, added up from the first.
pub spec fn added_up(plan: Plan, days: [Day]) -> F64 {
  // The path only falls when A has sign-ups and B has visitors.
  claim if result < 0.0 {
    days.sum(day => day.a.signups) > 0 and days.sum(day => day.b.visitors) > 0
  }

  last = days.last() else return 0.0
  added_up(plan, days[..days.size - 1]) + of_day(plan, last)
}

// The evidence so far, after each of these days.
pub fn path(plan: Plan, days: [Day]) -> List<F64> {
  claim result.size == days.size
  claim every i, so_far in result { identical(so_far, added_up(plan, days[..=i])) }

  var totals = List<F64>(), total = 0.0
  for day in days {
    total += of_day(plan, day)
    totals.push(total)
  }

  totals
}

pub fn total(plan: Plan, days: [Day]) -> F64 {
  claim identical(result, added_up(plan, days))

  path(plan, days).last() else 0.0
}

// The evidence as if B's visitors on each day were multiplied by `factor`, unrounded.
pub fn total_if_scaled(plan: Plan, days: [Day], factor: F64) -> F64 {
  claim if factor == 1.0 { identical(result, added_up(plan, days)) }

  var sum = 0.0
  for day in days { sum += weigh(plan, day, scaled_share(day, factor)) }

  sum
}

fn scaled_share(day: Day, factor: F64) -> F64 {
  claim if factor == 1.0 { identical(result, F64(day.b.visitors) / F64(day.visitors())) }

  // None of these is rounded, since the counts are far below 2^53.
  prove if factor == 1.0 { identical(factor, 1.0) }
  prove identical(F64(day.b.visitors) * 1.0, F64(day.b.visitors))
  prove identical(F64(day.a.visitors) + F64(day.b.visitors), F64(day.visitors()))
  visitors_b = F64(day.b.visitors) * factor
  visitors_b / (F64(day.a.visitors) + visitors_b)
}

// A day, and where the path was after it.
pub data Step { day: Day, so_far: F64 }

// The path with the excluded days put back as level steps, for the chart and the log.
pub fn steps(plan: Plan, days: [Day]) -> List<Step> {
  claim result.size == days.size
  claim every i, step in result { step.day == days[i] }

  // Each step is at the evidence of the days that were counted by then.
  claim every i, step in result {
    identical(step.so_far, added_up(plan, days[..=i].filter(day => day.excluded_for is none)))
  }

  // The path ends at the evidence that the verdict goes by.
  claim identical(
    result.last()?.so_far else 0.0,
    added_up(plan, days.filter(day => day.excluded_for is none)),
  )

  // An excluded day never moves the path, which starts at even odds.
  claim every i, day in days {
    day.excluded_for is none
      or identical(result[i].so_far, if i == 0 { 0.0 } else { result[i - 1].so_far })
  }

  var found = List<Step>(), so_far = 0.0
  for at, day in days {
    invariant identical(so_far, added_up(plan, days[..at].filter(it => it.excluded_for is none)))

    if day.is_counted() { so_far += of_day(plan, day) }
    found.push(Step { day, so_far })
  }

  found
}
