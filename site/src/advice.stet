// Puts the verdict into words.
import locale
import ./rules/experiment { Experiment }
import ./rules/forecast
import ./rules/split
import ./rules/verdict { Verdict, full_week }
import ./words

pub data Advice { headline: Text, detail: Text }

pub fn on(trial: Experiment) -> Advice {
  spec reached = trial.verdict()
  spec is_running = trial.finished_on is none

  // The headline names a winner just when the verdict does, and it's the same one.
  claim (result.headline == "Stop and switch to B") == (is_running and reached == :switch_to_b)
  claim (result.headline == "Stop and keep A") == (is_running and reached == :keep_a)
  claim (result.headline == "B won") == (not is_running and reached == :switch_to_b)
  claim (result.headline == "A was kept") == (not is_running and reached == :keep_a)
  claim (result.headline == "Check the traffic split")
    == (is_running and not trial.days.is_empty() and reached == :check_split)
  claim (result.headline == "Time's up") == (is_running and trial.is_out_of_time())
  claim (result.headline == "Out of time") == (not is_running and trial.is_out_of_time())
  claim if reached is :first_week | :keep_going and not trial.is_out_of_time() {
    result.headline is "Ready for the first day" | "Keep going" | "No verdict"
  }

  // Advice to keep A ends with the "B against A" figure in words.
  claim if reached == :keep_a {
    trial.totals().lift() is some(lift) and result.detail.ends_with(words.gap(lift).sentence())
  }

  // So does advice to switch, if that figure shows no gain.
  claim if reached == :switch_to_b and trial.totals().lift() is some(lift) {
    words.gap(lift) is :higher(_) or result.detail.ends_with(words.gap(lift).sentence())
  }

  if trial.days.is_empty() {
    return Advice {
      headline: "Ready for the first day",
      detail: "Put both versions live, and enter their figures each morning.",
    }
  }

  if not trial.is_running() { return looking_back(trial) }

  (headline, detail) = match trial.verdict() {
    :check_split => ("Check the traffic split", split_warning(trial))
    :first_week => ("Keep going", with_limit(first_week(trial), trial))
    :keep_going if trial.is_out_of_time() => ("Time's up", times_up(trial))
    :keep_going =>
      ("Keep going", with_limit(with_outlook("The path is between the lines.", trial), trial))
    :switch_to_b => ("Stop and switch to B", why_b(trial))
    :keep_a => ("Stop and keep A", why_a(trial))
  }

  Advice { headline, detail }
}

// How a finished experiment came out, in a word or two.
pub table outcome(reached: Verdict, is_out_of_time: Bool) -> Str {
  :switch_to_b | _    => "B won"
  :keep_a      | _    => "A was kept"
  :keep_going  | true => "Out of time"
  _            | _    => "No verdict"
}

fn looking_back(trial: Experiment) -> Advice {
  detail: Text = match trial.verdict() {
    :check_split => "It ended with the traffic split flagged, so its figures can't be trusted."
    :first_week => "It ended before a full week had been counted."
    :keep_going if trial.is_out_of_time() => "It reached its limit with the path between the lines."
    :keep_going => "It ended with the path between the lines, so it shows nothing either way."
    :switch_to_b => why_b(trial)
    :keep_a => why_a(trial)
  }

  Advice { headline: outcome(trial.verdict(), trial.is_out_of_time()), detail }
}

fn split_warning(trial: Experiment) -> Text {
  planned = trial.plan.share_b
  totals = trial.totals()
  lopsided = trial.counted_days().filter(day => split.is_lopsided(day, planned))
  symptom = match lopsided[..] {
    [] => "B has had {words.share(totals.a.visitors, totals.b.visitors)} of all visitors"
    [day] => "On {words.short_date(day.date)}, B had {words.share(day.a.visitors, day.b.visitors)} of the visitors"
    [_, _] | [_, _, _] =>
      "The split was lopsided on {locale.list(lopsided.map(day => words.short_date(day.date)))}"
    else => "The split was lopsided on {lopsided.size} days"
  }

  "{symptom}, and chance can't explain that if B is meant to get {planned}%. "
    + "Look for a typo, a bot or a broken redirect, then correct or exclude the days that it touched. "
    + "No winner is declared until then."
    + if lopsided.size == 1 and trial.days.size > 1 {
      ""
    } else {
      " If you meant this split, it needs a new experiment with that in its plan."
    }
}

fn first_week(trial: Experiment) -> Text {
  left = (full_week - trial.counted_days().size).with_noun("more day", "more days")
  if trial.plan.lower_line() < trial.evidence() < trial.plan.upper_line() {
    with_outlook("The first week needs {left}.", trial)
  } else {
    "The path is past a line, but no winner is declared before a full week, since weekends and "
      + "weekdays bring different people. That needs {left}."
  }
}

fn with_outlook(opening: Str, trial: Experiment) -> Text {
  ahead = forecast.after(trial.plan, trial.counted_days()) else return opening
  "{opening} At this pace, a verdict is {words.rough_days(ahead.if_better)} away if B is "
    + "{trial.plan.lift}% better, or {words.rough_days(ahead.if_same)} if they're the same."
}

fn with_limit(opening: Str, trial: Experiment) -> Text {
  // She's never told to keep going toward a limit that she has already reached.
  proved require trial.days_to_limit() is not some(ahead) or ahead > 0

  left = trial.days_to_limit() else return opening
  "{opening} Your limit is {words.days(left)} away."
}

fn times_up(trial: Experiment) -> Text {
  next_step = if trial.likely_range() == :too_few_signups {
    "Try a bolder change."
  } else {
    "Weigh the range and choose, or try a bolder change."
  }

  "There's no winner after {words.days(trial.counted_days().size)}. {next_step}"
}

fn why_b(trial: Experiment) -> Text {
  "“{trial.labels.b}” beat “{trial.labels.a}”. A page that's no better would get this far in at "
    + "most 1 test in {trial.plan.caution.false_win_odds}. {gain_to_expect(trial)}"
}

// Each day is weighed against its own traffic. So B can win with totals that show no gain, if it
// had more of its visitors on the days when few people signed up.
fn gain_to_expect(trial: Experiment) -> Text {
  if trial.totals().lift().map(it => words.gap(it)) is some(gap) and gap is not :higher(_) {
    "The test compares them day by day, but the totals show no gain. {gap.sentence()}"
  } else {
    "Expect a somewhat smaller gain than the one measured, since winners tend to have been lucky too."
  }
}

fn why_a(trial: Experiment) -> Text {
  proved require trial.verdict() == :keep_a

  claim never panics
  claim trial.totals().lift() is some(lift) and result.ends_with(words.gap(lift).sentence())

  lift = trial.totals().lift() else panic("the path only falls when A has sign-ups and B visitors")

  // As with a win for B, the totals can point the other way from the days.
  caveat: Text = if words.shows_at_least(lift, trial.plan.lift) {
    "The test compares them day by day, but the totals do show that gain. "
  } else {
    ""
  }

  "“{trial.labels.b}” doesn't bring the {trial.plan.lift}% you were looking for. A page that did "
    + "would fall this far in at most 1 test in {trial.plan.caution.miss_odds}. {caveat}"
    + words.gap(lift).sentence()
}
