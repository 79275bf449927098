// Made-up experiments whose truth is known, to show and to test how often each method is fooled.
import random { Rng }
import time { Date }
import ./day { Day, Tally }
import ./evidence
import ./plan { Plan }
import ./verdict { Verdict }

pub const visitors = 500

// The z-score at which the usual calculator is "95% confident" that B is better.
pub const usual_threshold = 1.645

const first_date = Date { year: 2000, month: 1, day: 1 }

pub fn invent_days(edit rng: Rng, count: Int, rate_a: F64, rate_b: F64) -> List<Day> {
  var days = List<Day>()
  for i in 0..count {
    date = first_date.plus_days(i) else panic("no rehearsal lasts for centuries")
    days.push(Day { date, a: invent_tally(edit rng, rate_a), b: invent_tally(edit rng, rate_b) })
  }

  days
}

// This uses the normal approximation, which is close at these sizes and far quicker.
fn invent_tally(edit rng: Rng, rate: F64) -> Tally {
  mean = F64(visitors) * rate
  signups = mean + rng.normal() * (mean * (1.0 - rate)).sqrt()
  Tally { visitors, signups: signups.round().to_int_clamped(0, visitors) }
}

// What someone saw each morning until they stopped, and what they decided.
pub data Run { path: List<F64>, ending: Verdict }

pub fn follow_the_diary(plan: Plan, days: [Day]) -> Run {
  for count in 1..=days.size {
    ending = verdict.judge(plan, days[..count])
    if ending.names_winner() {
      return Run { path: evidence.path(plan, days[..count]), ending }
    }
  }

  Run { path: evidence.path(plan, days), ending: :keep_going }
}

// Runs a two-proportion z-test every morning, and stops as soon as it favors B.
pub fn follow_a_calculator(days: [Day]) -> Run {
  var path = List<F64>()
  for count in 1..=days.size {
    score = z_score(day.totals(days[..count]))
    path.push(score)
    if score >= usual_threshold { return Run { path, ending: :switch_to_b } }
  }

  Run { path, ending: :keep_going }
}

fn z_score(totals: day.Totals) -> F64 {
  (a, b) = (F64(totals.a.visitors), F64(totals.b.visitors))
  pooled = F64(totals.a.signups + totals.b.signups) / (a + b)
  error = (pooled * (1.0 - pooled) * (1.0 / a + 1.0 / b)).sqrt()
  if error == 0.0 {
    0.0
  } else {
    (F64(totals.b.signups) / b - F64(totals.a.signups) / a) / error
  }
}
