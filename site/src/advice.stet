// Puts the verdict into words.
import locale
import ./rules/experiment { Experiment }
import ./rules/forecast
import ./rules/split
import ./rules/verdict { Verdict, full_week }
import ./words

pub data Advice { headline: Text, detail: Text }

pub fn on(experiment: Experiment) -> Advice {
  spec reached = experiment.verdict()
  spec is_running = experiment.finished_on is none

  // The headline names a winner just when the verdict does, and it's the same one.
  claim (result.headline == "Stop and switch to B") == (is_running and reached == :switch_to_b)
  claim (result.headline == "Stop and keep A") == (is_running and reached == :keep_a)
  claim (result.headline == "B won") == (not is_running and reached == :switch_to_b)
  claim (result.headline == "A was kept") == (not is_running and reached == :keep_a)
  claim (result.headline == "Check the traffic split")
    == (is_running and not experiment.days.is_empty() and reached == :check_split)
  claim (result.headline == "Time's up") == (is_running and experiment.is_out_of_time())
  claim (result.headline == "Out of time") == (not is_running and experiment.is_out_of_time())
  claim if reached is :first_week | :keep_going and not experiment.is_out_of_time() {
    result.headline is "Ready for the first day" | "Keep going" | "No verdict"
  }

  // Advice to keep A ends with the "B against A" figure in words.
  claim if reached == :keep_a {
    experiment.totals().lift() is some(lift) and result.detail.ends_with(words.gap(lift).sentence())
  }

  // So does advice to switch, if that figure shows no gain.
  claim if reached == :switch_to_b and experiment.totals().lift() is some(lift) {
    words.gap(lift) is :higher(_) or result.detail.ends_with(words.gap(lift).sentence())
  }

  if experiment.days.is_empty() {
    return Advice {
      headline: "Ready for the first day",
      detail: "Put both versions live, and enter their figures each morning.",
    }
  }

  if not experiment.is_running() { return looking_back(experiment) }

  (headline, detail) = match experiment.verdict() {
    :check_split => ("Check the traffic split", split_warning(experiment))
    :first_week => ("Keep going", with_limit(first_week(experiment), experiment))
    :keep_going if experiment.is_out_of_time() => ("Time's up", times_up(experiment))
    :keep_going => (
      "Keep going",
      with_limit(with_outlook("The path is between the lines.", experiment), experiment),
    )
    :switch_to_b => ("Stop and switch to B", why_b(experiment))
    :keep_a => ("Stop and keep A", why_a(experiment))
  }

  Advice { headline, detail }
}

// How a finished experiment came out, in a word or two.
pub table outcome(reached: Verdict, is_out_of_time: Bool) -> Str {
  :switch_to_b | _    => "B won"
  :keep_a      | _    => "A was kept"
  :keep_going  | true => "Out of time"
  _            | _    => "No verdict"
}

fn looking_back(experiment: Experiment) -> Advice {
  detail: Text = match experiment.verdict() {
    :check_split => "It ended with the traffic split flagged, so its figures can't be trusted."
    :first_week => "It ended before a full week had been counted."
    :keep_going if experiment.is_out_of_time() =>
      "It reached its limit with the path between the lines."
    :keep_going => "It ended with the path between the lines, so it shows nothing either way."
    :switch_to_b => why_b(experiment)
    :keep_a => why_a(experiment)
  }

  Advice { headline: outcome(experiment.verdict(), experiment.is_out_of_time()), detail }
}

fn split_warning(experiment: Experiment) -> Text {
  planned = experiment.plan.share_b
  totals = experiment.totals()
  lopsided = experiment.counted_days().filter(day => split.is_lopsided(day, planned))
  symptom = match lopsided[..] {
    [] => "B has had {words.share(totals.a.visitors, totals.b.visitors)} of all visitors"
    [day] => "On {words.short_date(day.date)}, B had {words.share(day.a.visitors, day.b.visitors)} of the visitors"
    [_, _] | [_, _, _] =>
      "The split was lopsided on {locale.list(lopsided.map(day => words.short_date(day.date)))}"
    else => "The split was lopsided on {lopsided.size} days"
  }

  "{symptom}, and chance can't explain that if B is meant to get {planned}%. "
    + "Look for a typo, a bot or a broken redirect, then correct or exclude the days that it touched. "
    + "No winner is declared until then."
    + if lopsided.size == 1 and experiment.days.size > 1 {
      ""
    } else {
      " If you meant this split, it needs a new experiment with that in its plan."
    }
}

fn first_week(experiment: Experiment) -> Text {
  left = (full_week - experiment.counted_days().size).with_noun("more day", "more days")
  if experiment.plan.lower_line() < experiment.evidence() < experiment.plan.upper_line() {
    with_outlook("The first week needs {left}.", experiment)
  } else {
    "The path is past a line, but no winner is declared before a full week, since weekends and "
      + "weekdays bring different people. That needs {left}."
  }
}

fn with_outlook(opening: Str, experiment: Experiment) -> Text {
  ahead = forecast.after(experiment.plan, experiment.counted_days()) else return opening
  "{opening} At this pace, a verdict is {words.rough_days(ahead.if_better)} away if B is "
    + "{experiment.plan.lift}% better, or {words.rough_days(ahead.if_same)} if they're the same."
}

fn with_limit(opening: Str, experiment: Experiment) -> Text {
  // She's never told to keep going toward a limit that she has already reached.
  proved require experiment.days_to_limit() is not some(ahead) or ahead > 0

  left = experiment.days_to_limit() else return opening
  "{opening} Your limit is {words.days(left)} away."
}

fn times_up(experiment: Experiment) -> Text {
  next_step = if experiment.likely_range() == :too_few_signups {
    "Try a bolder change."
  } else {
    "Weigh the range and choose, or try a bolder change."
  }

  "There's no winner after {words.days(experiment.counted_days().size)}. {next_step}"
}

fn why_b(experiment: Experiment) -> Text {
  "“{experiment.labels.b}” beat “{experiment.labels.a}”. A page that's no better would get this far in at "
    + "most 1 test in {experiment.plan.caution.false_win_odds}. {gain_to_expect(experiment)}"
}

// Each day is weighed against its own traffic. So B can win with totals that show no gain, if it
// had more of its visitors on the days when few people signed up.
fn gain_to_expect(experiment: Experiment) -> Text {
  if experiment.totals().lift().map(it => words.gap(it)) is some(gap) and gap is not :higher(_) {
    "The test compares them day by day, but the totals show no gain. {gap.sentence()}"
  } else {
    "Expect a somewhat smaller gain than the one measured, since winners tend to have been lucky too."
  }
}

fn why_a(experiment: Experiment) -> Text {
  proved require experiment.verdict() == :keep_a

  claim never panics
  claim experiment.totals().lift() is some(lift) and result.ends_with(words.gap(lift).sentence())

  lift =
    experiment.totals().lift() else panic("the path only falls when A has sign-ups and B visitors")

  // As with a win for B, the totals can point the other way from the days.
  caveat: Text = if words.shows_at_least(lift, experiment.plan.lift) {
    "The test compares them day by day, but the totals do show that gain. "
  } else {
    ""
  }

  "“{experiment.labels.b}” doesn't bring the {experiment.plan.lift}% you were looking for. A page that did "
    + "would fall this far in at most 1 test in {experiment.plan.caution.miss_odds}. {caveat}"
    + words.gap(lift).sentence()
}
