// The README's statistics, worked out slowly and plainly. This uses none of the rules' functions,
// so that a slip in one of them can't be in both.
import ./day { Day }
import ./plan { Caution, Plan }
import ./verdict { Verdict }

// The log of how much likelier B's part of each day's sign-ups is with the planned lift than with
// none. B's visitors are first multiplied by `factor`.
pub fn evidence(planned: Plan, days: [Day], factor: F64 = 1.0) -> F64 {
  var sum = 0.0
  for entry in days {
    if entry.excluded_for is not none { continue }
    (a, b) = (F64(entry.a.visitors), F64(entry.b.visitors) * factor)
    lifted_b = b * F64(100 + planned.lift) / 100.0
    if entry.a.signups > 0 {
      sum += F64(entry.a.signups) * ((a / (a + lifted_b)) / (a / (a + b))).ln()
    }

    if entry.b.signups > 0 {
      sum += F64(entry.b.signups) * ((lifted_b / (a + lifted_b)) / (b / (a + b))).ln()
    }
  }

  sum
}

fn chi_squared(planned: Plan, days: [Day]) -> F64 {
  (a, b) = (F64(days.sum(it => it.a.visitors)), F64(days.sum(it => it.b.visitors)))
  var sum = 0.0
  for (seen, percent) in [(a, 100 - planned.share_b), (b, planned.share_b)] {
    expected = (a + b) * F64(percent) / 100.0
    sum += max((seen - expected).abs() - 0.5, 0.0).powi(2) / expected
  }

  sum
}

// The odds for B at which to switch, and the odds against at which to keep A.
table odds(caution: Caution) -> (F64, F64) {
  :quick    => (10.0, 5.0)
  :standard => (20.0, 10.0)
  :careful  => (100.0, 20.0)
}

pub fn ending(planned: Plan, days: [Day]) -> Verdict {
  kept = days.filter(it => it.excluded_for is none)
  if kept.is_empty() { return :first_week }
  if chi_squared(planned, kept) > 12.0 or kept.any(it => chi_squared(planned, [it]) > 16.0) {
    return :check_split
  }

  if kept.size < 7 { return :first_week }

  ratio = evidence(planned, kept).exp()
  (to_switch, to_keep) = odds(planned.caution)
  if ratio >= to_switch { return :switch_to_b }
  if ratio <= 1.0 / to_keep { :keep_a } else { :keep_going }
}

// The low end and the high end of the likely range, found by trying every percentage.
pub fn ends(planned: Plan, days: [Day]) -> (Int?, Int?) {
  (to_switch, to_keep) = odds(planned.caution)
  var low: Int? = none, high: Int? = none
  for p in -99..=1000 {
    if evidence(planned, days, factor: F64(100 + p) / 100.0).exp() >= to_switch { low = p }
  }

  for p in reverse -99..=1000 {
    factor = F64(100 + p) / F64(100 + planned.lift)
    if evidence(planned, days, factor: factor).exp() <= 1.0 / to_keep { high = p }
  }

  (low, high)
}
