// What the diary says to do.
import ./day { Day, counted }
import ./evidence
import ./plan { Plan }
import ./split

pub const full_week = 7

pub type Verdict = check_split | first_week | keep_going | switch_to_b | keep_a

// Keeping A is a result as much as switching is, so the same rules hold for both.
pub fn Verdict.names_winner(self) -> Bool {
  claim result == (self is not :check_split | :first_week | :keep_going)

  self is :switch_to_b | :keep_a
}

pub fn judge(plan: Plan, days: [Day]) -> Verdict {
  spec kept = days.filter(day => day.excluded_for is none)
  spec is_flagged = split.is_flagged(kept, plan.share_b)
  spec is_allowed = kept.size >= 7 and not is_flagged
  spec so_far = evidence.total(plan, kept)

  // No winner is declared before a full week, or while the traffic split is flagged.
  claim (result == :check_split) == is_flagged
  claim (result == :first_week) == (kept.size < 7 and not is_flagged)

  // However the flag is worked out, no winner rests on a busy day that was ten points off the plan.
  claim if result is :switch_to_b | :keep_a {
    every day in kept {
      visitors = day.a.visitors + day.b.visitors
      visitors < 500 or (100 * day.b.visitors - plan.share_b * visitors).abs() < 10 * visitors
    }
  }

  // Apart from that, there's a winner just when the path is on or past a line.
  claim (result == :switch_to_b) == (is_allowed and so_far >= plan.upper_line())
  claim (result == :keep_a) == (is_allowed and so_far <= plan.lower_line())

  judge_counted(plan, counted(days))
}

fn judge_counted(plan: Plan, days: [Day]) -> Verdict {
  if split.is_flagged(days, plan.share_b) { return :check_split }
  if days.size < full_week { return :first_week }

  total = evidence.total(plan, days)
  if total >= plan.upper_line() { return :switch_to_b }
  if total <= plan.lower_line() { return :keep_a }
  :keep_going
}

// An excluded day is gone from both versions: the totals, the path and the verdict are those of a
// diary that never had it.
pub proof fn excluded_day_is_gone(plan: Plan, before: [Day], left_out: Day, after: [Day]) {
  require left_out.excluded_for is not none
  require before.size + after.size < Size.max_items()

  claim identical(counted(before + [left_out] + after), counted(before + after))
  claim judge(plan, before + [left_out] + after) == judge(plan, before + after)
}
