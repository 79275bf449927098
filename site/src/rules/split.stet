// Whether the visitors were split between the versions as planned. If they weren't, something such
// as a bot, a cache or a broken redirect has picked who sees what, and the comparison is unfair.
import ./day { Day, totals }
import ./overflow { most_visitors }
import ./plan { Share }

// These are limits on the chi-squared statistic. They're far stricter than the usual 5%, since the
// split is checked every morning too. Chance passes the first about once in 2,000 checks, and the
// second about once in 16,000.
const overall_limit = 12
const one_day_limit = 16

// Pearson's statistic with Yates's correction, as a textbook has it: the sum, over both versions,
// of (|seen − expected| − ½)² ÷ expected. The counts are in hundredths and the fractions are
// cleared, so nothing is rounded.
pub spec fn chi_squared_exceeds(a: Int, b: Int, share_b: Int, limit: Int) -> Bool {
  expected_a = (100 - share_b) * (a + b)
  expected_b = share_b * (a + b)
  off_a = max((100 * a - expected_a).abs() - 50, 0)
  off_b = max((100 * b - expected_b).abs() - 50, 0)
  off_a * off_a * expected_b + off_b * off_b * expected_a > 100 * limit * expected_a * expected_b
}

// What the README calls a flagged split, for the days that are counted.
pub spec fn is_past_a_limit(days: [Day], share_b: Int) -> Bool {
  (a, b) = (days.sum(day => day.a.visitors), days.sum(day => day.b.visitors))
  chi_squared_exceeds(a, b, share_b, 12) or any day in days {
    chi_squared_exceeds(day.a.visitors, day.b.visitors, share_b, 16)
  }
}

fn is_uneven(a: Int, b: Int, share_b: Share, limit: Int) -> Bool {
  require 0 <= a <= most_visitors, 0 <= b <= most_visitors, 0 <= limit <= one_day_limit

  claim never panics
  claim result == chi_squared_exceeds(a, b, share_b, limit)
  claim if a + b >= 500 and (100 * b - share_b * (a + b)).abs() >= 10 * (a + b) { result }

  visitors = i128(a) + b

  // This is in hundredths of a visitor. Half a visitor is forgiven, since they only come whole.
  gap = (100 * i128(b) - share_b * visitors).abs() - 50

  // Without this, the search for the first claim's algebra only sometimes succeeds.
  proof textbook_simplifies(a, b, share_b, limit)

  // An even split has the highest limit.
  prove share_b * (100 - share_b) <= 2500

  // Ten points off, among 500 visitors, is over even that.
  prove if visitors >= 500 and gap >= 9 * visitors { gap * gap > 40_000 * visitors }
  gap > 0 and gap * gap > limit * share_b * (100 - share_b) * visitors
}

pub fn is_lopsided(day: Day, share_b: Share) -> Bool {
  spec points_off = (100 * day.b.visitors - share_b * day.visitors()).abs()

  claim result == chi_squared_exceeds(day.a.visitors, day.b.visitors, share_b, 16)

  // A day that's as close to the plan as whole visitors allow is never blamed.
  claim if points_off <= 50 { not result }

  // A day of 500 visitors or more is never let off if it's ten points from the plan.
  claim if day.visitors() >= 500 and points_off >= 10 * day.visitors() { result }

  is_uneven(day.a.visitors, day.b.visitors, share_b, one_day_limit)
}

pub fn is_uneven_overall(days: [Day], share_b: Share) -> Bool {
  spec b = days.sum(day => day.b.visitors)
  spec visitors = days.sum(day => day.a.visitors) + b
  spec points_off = (100 * b - share_b * visitors).abs()

  claim result == chi_squared_exceeds(visitors - b, b, share_b, 12)
  claim if points_off <= 50 { not result }
  claim if visitors >= 500 and points_off >= 10 * visitors { result }

  sums = totals(days)
  is_uneven(sums.a.visitors, sums.b.visitors, share_b, overall_limit)
}

// Each day is checked too, since two bad days could cancel out and a long test could hide one.
pub fn is_flagged(days: [Day], share_b: Share) -> Bool {
  claim result == is_past_a_limit(days, share_b)

  is_uneven_overall(days, share_b) or days.any(day => is_lopsided(day, share_b))
}

// Both versions are off by the same amount, so the textbook's two terms come to one.
proof fn textbook_simplifies(a: Int, b: Int, share_b: Share, limit: Int) {
  spec visitors = a + b
  spec gap = (100 * b - share_b * visitors).abs() - 50
  spec bound = limit * share_b * (100 - share_b) * visitors

  claim if a >= 0 and b >= 0 and limit >= 0 {
    chi_squared_exceeds(a, b, share_b, limit) == (gap > 0 and gap * gap > bound)
  }

  if a >= 0 and b >= 0 and limit >= 0 {
    // A's distance from the plan is B's, the other way.
    prove 100 * a - (100 - share_b) * visitors == share_b * visitors - 100 * b
    product_is_not_negative(limit, share_b, visitors)

    // What's left is the algebra.
    common_factor_cancels(max(gap, 0), share_b, visitors, limit)
  }
}

proof fn product_is_not_negative(limit: Int, share_b: Share, visitors: Int) {
  require limit >= 0 and visitors >= 0

  claim limit * share_b * (100 - share_b) * visitors >= 0
}

proof fn common_factor_cancels(off: Int, share_b: Int, visitors: Int, limit: Int) {
  spec expected_a = (100 - share_b) * visitors
  spec expected_b = share_b * visitors
  spec bound = limit * share_b * (100 - share_b) * visitors

  claim if visitors > 0 {
    (off * off * expected_b + off * off * expected_a > 100 * limit * expected_a * expected_b)
      == (off * off > bound)
  }

  // Each side is a multiple of 100 times the visitors.
  prove off * off * expected_b + off * off * expected_a == 100 * visitors * (off * off)
  prove 100 * limit * expected_a * expected_b == 100 * visitors * bound
}
