// A rough idea of how long a test has left. Nothing is decided by it.
import ./day { Day }
import ./evidence
import ./plan { Lift, Limit, Plan }
import ./verdict { full_week }

// The days to go if B has just the planned lift, and if it's no different from A.
pub data Forecast { if_better: Int, if_same: Int }

pub fn before_start(plan: Plan, signups_a_day: Int) -> Forecast? {
  from_position(plan, 0.0, full_week, F64(signups_a_day))
}

pub fn Forecast.fits(self, limit: Limit) -> Bool {
  claim result == (max(@if_better, @if_same) <= limit)

  @if_better <= limit and @if_same <= limit
}

// The smallest improvement for which both estimates fit the limit, with the rest of this plan.
pub fn smallest_lift_within(plan: Plan, signups_a_day: Int, limit: Limit) -> Lift? {
  claim if result is some(found) {
    is_quick_enough(Plan { ..plan, lift: found }, signups_a_day, limit)
  }

  claim every lift in 1..=300 {
    (result is some(found) and found <= lift)
      or not is_quick_enough(Plan { ..plan, lift }, signups_a_day, limit)
  }

  for lift in 1..=300 {
    if is_quick_enough(Plan { ..plan, lift }, signups_a_day, limit) { return lift }
  }

  none
}

fn is_quick_enough(plan: Plan, signups_a_day: Int, limit: Limit) -> Bool {
  before_start(plan, signups_a_day) is some(ahead) and ahead.fits(limit)
}

pub fn after(plan: Plan, counted_days: [Day]) -> Forecast? {
  if counted_days.is_empty() { return none }

  signups_a_day = F64(counted_days.sum(day => day.signups())) / F64(counted_days.size)
  least = max(1, full_week - counted_days.size)
  from_position(plan, evidence.total(plan, counted_days), least, signups_a_day)
}

fn from_position(plan: Plan, position: F64, least: Int, signups_a_day: F64) -> Forecast? {
  if signups_a_day <= 0.0 { return none }

  rise = signups_a_day * average_step(plan, plan.rate_ratio())
  fall = signups_a_day * average_step(plan, 1.0)
  Forecast {
    if_better: ((plan.upper_line() - position) / rise).ceil().to_int_clamped(least),
    if_same: ((plan.lower_line() - position) / fall).ceil().to_int_clamped(least),
  }
}

// How far one sign-up moves the path on average, if B's rate is really `rate_ratio` times A's.
fn average_step(plan: Plan, rate_ratio: F64) -> F64 {
  share_b = F64(plan.share_b) / 100.0
  weight = evidence.weights(plan, share_b)
  from_b = share_b * rate_ratio / (1.0 - share_b + share_b * rate_ratio)
  from_b * weight.b + (1.0 - from_b) * weight.a
}
