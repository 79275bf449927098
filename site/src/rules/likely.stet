// The likely range for B's true improvement over A.
//
// A B that's p% better brings the sign-ups that an equal page would with p% more visitors. So
// scaling B's visitors turns the test into one of any other improvement, and the range is what's
// left once the two lines have ruled out all that they can. That makes it as safe to read every
// morning as the verdict is.
import ./day { Day, counted }
import ./evidence
import ./plan { Plan }
import ./verdict

// The percentages that are tried.
const least = -99
const most = 1000

// Both are percentages. With no low end, `low` is −100.
pub data Ends { low: Int, high: Int? }

pub type LikelyRange = split_flagged | first_week | too_few_signups | between(Ends)

pub fn LikelyRange.ends(self) -> Ends? {
  if self is :between(ends) { ends } else { none }
}

pub fn range(plan: Plan, days: [Day]) -> LikelyRange {
  spec reached = verdict.judge(plan, days)

  claim (result == :split_flagged) == (reached == :check_split)
  claim (result == :first_week) == (reached == :first_week)

  // It starts at 0% or above just when B wins, and ends at or below the stated improvement just
  // when A is kept.
  claim (result is :between(ends) and ends.low >= 0) == (reached == :switch_to_b)
  claim (result is :between(ends) and ends.high is some(high) and high <= plan.lift)
    == (reached == :keep_a)

  match verdict.judge(plan, days) {
    :check_split => :split_flagged
    :first_week => :first_week
    else => search(plan, counted(days))
  }
}

fn search(plan: Plan, days: [Day]) -> LikelyRange {
  // Each search starts where the factor is 1, which is the verdict's own evidence, so that no
  // rounding can make the two disagree.
  low = last_that_holds(0, percent => is_too_low(plan, days, percent))
  high = last_that_holds(plan.lift, percent => not is_too_high(plan, days, percent)) + 1

  if high <= most { return :between(Ends { low, high }) }
  if low >= least { :between(Ends { low, high: none }) } else { :too_few_signups }
}

fn is_too_low(plan: Plan, days: [Day], percent: Int) -> Bool {
  evidence.total_if_scaled(plan, days, F64(100 + percent) / 100.0) >= plan.upper_line()
}

fn is_too_high(plan: Plan, days: [Day], percent: Int) -> Bool {
  claim if percent == plan.lift {
    result == (evidence.added_up(plan, days) <= plan.lower_line())
  }

  factor = F64(100 + percent) / F64(100 + plan.lift)
  prove if percent == plan.lift { factor == 1.0 }
  evidence.total_if_scaled(plan, days, factor) <= plan.lower_line()
}

// The evidence only falls as the factor grows, so halving finds what trying every percentage would.
// The answer is −100 if it holds for none.
fn last_that_holds(first_try: Int, holds: fn(Int) -> Bool) -> Int {
  require least <= first_try <= most

  claim least - 1 <= result <= most
  claim (result >= first_try) == holds(first_try)
  claim (result < least or holds(result)) and (result == most or not holds(result + 1))

  var yes = least - 1, no = most + 1, trying = first_try
  while no - yes > 1 {
    invariant least - 1 <= yes < no <= most + 1 and (no - yes == 1 or yes < trying < no)

    // After the first try, the search stays on that side of it.
    invariant (trying == first_try and yes < least and no > most)
      or if holds(first_try) { yes >= first_try } else { no <= first_try }

    if holds(trying) { yes = trying } else { no = trying }
    trying = (yes + no) / 2
  }

  yes
}
