// What the founder decides before the first day, and the stopping lines that follow from it.

// The smallest improvement worth having, as a percentage of A's sign-up rate.
pub type Lift = Int where 1 <= it <= 300

// The percentage of visitors who are meant to see B.
pub type Share = Int where 10 <= it <= 90

// The longest that she'll wait, in counted days. It's no part of Plan, since no line depends on it
// and it can change after the first day.
pub type Limit = Int where 7 <= it <= 365

// At most one test in `false_win_odds` crowns a B that's no better than A, and at most one in
// `miss_odds` turns down a B that has the whole of the planned lift.
pub table Caution | label: Str | false_win_odds: Int | miss_odds: Int {
  quick           | "Quick"    | 10                  | 5
  standard        | "Standard" | 20                  | 10
  careful         | "Careful"  | 100                 | 20
}

pub data Plan { lift: Lift, share_b: Share = 50, caution: Caution = :standard }

// How many times A's sign-up rate B's would be, if it had the planned lift.
pub fn Plan.rate_ratio(self) -> F64 { 1.0 + F64(@lift) / 100.0 }

// Evidence is the logarithm of a likelihood ratio. By Ville's inequality, the chance that such a
// ratio ever gets to n in favor of the wrong answer is at most 1/n, however often it's looked at.
// Wald's usual lines are a little closer together, but only keep those risks approximately.
pub fn Plan.upper_line(self) -> F64 {
  claim match @caution {
    :quick => is_height(result, ln_10)
    :standard => is_height(result, ln_20)
    :careful => is_height(result, ln_100)
  }

  // The prover only works out a logarithm of a constant.
  prove is_height(F64(10).ln(), ln_10) and is_height(F64(20).ln(), ln_20)
  prove is_height(F64(100).ln(), ln_100)
  F64(@caution.false_win_odds).ln()
}

pub fn Plan.lower_line(self) -> F64 {
  claim match @caution {
    :quick => is_height(result, -ln_5)
    :standard => is_height(result, -ln_10)
    :careful => is_height(result, -ln_20)
  }

  prove is_height(-F64(5).ln(), -ln_5) and is_height(-F64(10).ln(), -ln_10)
  prove is_height(-F64(20).ln(), -ln_20)
  -F64(@caution.miss_odds).ln()
}

// These are from a table of logarithms, so the claims share nothing with the code.
const ln_5 = 1.609437912434
const ln_10 = 2.302585092994
const ln_20 = 2.995732273554
const ln_100 = 4.605170185988

spec fn is_height(line: F64, wanted: F64) -> Bool { wanted - 1e-12 < line < wanted + 1e-12 }

// The odds that the page prints beside each line are the ones that it's drawn at.
claim Caution.quick.false_win_odds == 10 and Caution.quick.miss_odds == 5
claim Caution.standard.false_win_odds == 20 and Caution.standard.miss_odds == 10
claim Caution.careful.false_win_odds == 100 and Caution.careful.miss_odds == 20

// Even odds are between the lines, so no evidence is past both.
claim every plan: Plan { plan.lower_line() < 0.0 < plan.upper_line() }
