// The reasons to doubt a verdict. She's warned of each, and none holds the verdict back.
import ./day { Day, counted }
import ./evidence
import ./plan { Plan }
import ./running_totals
import ./typos { Suspect }
import ./verdict { judge }

// A new case won't compile until it has a rule in `applies`, and both a warning and a mark for the
// history in views/warnings.stet.
pub type Doubt = rests_on_exclusions | unusual_figures(List<Suspect>) | looks_like_totals

// They're in the order that they're shown beside the verdict.
pub fn about(plan: Plan, days: [Day]) -> List<Doubt> {
  claim every doubt: Doubt { result.has(doubt) == applies(doubt, plan, days) }

  kept = counted(days)
  suspects = typos.suspects(kept)
  var found = List<Doubt>()
  if rests_on_exclusions(plan, days) { found.push(:rests_on_exclusions) }
  if not suspects.is_empty() { found.push(:unusual_figures(suspects)) }
  if running_totals.look_likely(kept) { found.push(:looks_like_totals) }
  found
}

spec fn applies(doubt: Doubt, plan: Plan, days: [Day]) -> Bool {
  kept = days.filter(day => day.excluded_for is none)
  match doubt {
    :rests_on_exclusions => rests_on_exclusions(plan, days)
    :unusual_figures(suspects) => suspects.size > 0 and suspects == typos.suspects(kept)
    :looks_like_totals => kept.size >= 5 and every i in 1..kept.size {
      (was, now) = (kept[i - 1], kept[i])
      now.a.visitors + now.b.visitors > was.a.visitors + was.b.visitors
        and now.a.visitors >= was.a.visitors
        and now.a.signups >= was.a.signups
        and now.b.visitors >= was.b.visitors
        and now.b.signups >= was.b.signups
    }
  }
}

// Whether the winner would go, or change, if the path counted the excluded days too. Leaving days
// out until a line is crossed would be another way to make a false winner.
pub fn rests_on_exclusions(plan: Plan, days: [Day]) -> Bool {
  spec with_all = evidence.added_up(plan, days)

  claim if judge(plan, days) == :switch_to_b { result == (with_all < plan.upper_line()) }
  claim if judge(plan, days) == :keep_a { result == (with_all > plan.lower_line()) }

  // She's never warned about a winner that she doesn't have, or days that she didn't exclude.
  claim if result {
    judge(plan, days).names_winner() and any day in days { not day.is_counted() }
  }

  match judge(plan, days) {
    :switch_to_b => evidence.total(plan, days) < plan.upper_line()
    :keep_a => evidence.total(plan, days) > plan.lower_line()
    else => false
  }
}
