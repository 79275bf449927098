// What the founder decides before the first day, and the stopping lines that follow from it.

// The smallest improvement worth having, as a percentage of A's sign-up rate.
pub type Lift = Int where 1 <= it <= 300

// The percentage of visitors who are meant to see B.
pub type Share = Int where 10 <= it <= 90

// At most one test in `false_win_odds` crowns a B that's no better than A, and at most one in
// `miss_odds` turns down a B that has the whole of the planned lift.
pub table Caution | label: Str | false_win_odds: Int | miss_odds: Int {
  quick           | "Quick"    | 10                  | 5
  standard        | "Standard" | 20                  | 10
  careful         | "Careful"  | 100                 | 20
}

pub data Plan { lift: Lift, share_b: Share = 50, caution: Caution = :standard }

// How many times A's sign-up rate B's would be, if it had the planned lift.
pub fn Plan.rate_ratio(self) -> F64 { 1.0 + F64(@lift) / 100.0 }

// Evidence is the logarithm of a likelihood ratio. By Ville's inequality, the chance that such a
// ratio ever gets to n in favor of the wrong answer is at most 1/n, however often it's looked at.
// Wald's usual lines are a little closer together, but only keep those risks approximately.
pub fn Plan.upper_line(self) -> F64 { F64(@caution.false_win_odds).ln() }

pub fn Plan.lower_line(self) -> F64 { -F64(@caution.miss_odds).ln() }
