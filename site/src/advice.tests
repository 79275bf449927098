import ./rules/day { Day }
import ./rules/experiment
import ./rules/plan { Caution, Plan }
import ./rules/samples { date_of, day_of, experiment_of, february, march, steady }

// Every day here is over by then.
const later = date_of(2027, 6, 7)

type Percent = Int where 0 <= it <= 100
type Visitors = Int where 30 <= it <= 100_000
type Tilt = Int where 0 <= it <= 30

// Two kinds of day take turns. A has `tilt` more visitors on the first and B on the second, so the
// split is fair, and yet the totals can point the other way from the days. Each pair of rates is
// A's and then B's.
data Traffic {
  visitors: Visitors,
  tilt: Tilt,
  first: (Percent, Percent),
  second: (Percent, Percent),
}

fn Traffic.day(self, number: Int) -> Day {
  (few, many) = (@visitors, @visitors + @tilt)
  (a, b, rates) = if number % 2 == 1 { (many, few, @first) } else { (few, many, @second) }
  day_of(march(number), (a, a * rates.0 / 100), (b, b * rates.1 / 100))
}

// The sentence that goes with a figure such as "−50.0%".
fn sentence_for(figure: Str) -> Text {
  if figure.strip_prefix("−") is some(size) { return "B's sign-up rate was {size} lower than A's." }
  if figure.strip_prefix("+") is some(size) {
    return "B's sign-up rate was {size} higher than A's."
  }

  expect figure == "0.0%"
  "B's sign-up rate was about the same as A's."
}

fn expect_agreement(experiment: Experiment) {
  figure = words.lift(experiment.totals().lift())
  said = on(experiment).detail
  if experiment.verdict() == :keep_a or said.contains("sign-up rate") {
    expect said.ends_with(sentence_for(figure))
  }

  // There's no figure for B's gain over an A that had no sign-ups, but it's still a gain.
  if said.contains("smaller gain") {
    expect figure.starts_with("+") or experiment.totals().a.signups == 0
  }

  // The advice explains itself just when the figure goes against the winner.
  size = figure.replace("−", "-").replace("%", "").to_float() else return
  is_contrary = match experiment.verdict() {
    :switch_to_b => size <= 0.0
    :keep_a => size >= F64(experiment.plan.lift)
    else => false
  }

  expect said.contains("day by day") == is_contrary
}

fn expect_agreement_throughout(planned: Plan, traffic: Traffic) {
  var experiment = experiment_of([], planned: planned)
  for number in 1..=14 {
    experiment.add_day(traffic.day(number), march(15))
    expect_agreement(experiment)
  }

  experiment.finish(march(15))
  expect_agreement(experiment)
}

test "what the advice says of B's rate agrees with B against A" (planned: Plan, traffic: Traffic) {
  expect_agreement_throughout(Plan { ..planned, share_b: 50 }, traffic)
}

test "the advice agrees with B against A even where the days and the totals don't" {
  rates: List<Percent> = [0, 10, 30, 90, 100]
  traffic = Traffic {
    visitors: 30,
    tilt: 30,
    first: (each(rates), each(rates)),
    second: (each(rates), each(rates)),
  }

  expect_agreement_throughout(Plan { lift: 20 }, traffic)
}

test "with no sign-ups there's no forecast, and no winner however long it runs" {
  var experiment = experiment_of(steady(1, (500, 0), (500, 0)))
  expect on(experiment)
    == Advice { headline: "Keep going", detail: "The first week needs 6 more days." }

  for day in steady(59, (500, 0), (500, 0), from: february(2)) { experiment.add_day(day, later) }

  expect on(experiment)
    == Advice { headline: "Keep going", detail: "The path is between the lines." }
}

test "more than three lopsided days are counted, and not listed" {
  var experiment = experiment_of(steady(4, (900, 9), (100, 1)))
  experiment.add_day(day_of(february(5), (500, 5), (500, 5)), march(9))
  expect on(experiment).detail.starts_with("The split was lopsided on 4 days, and chance can't")
}

test "the risk that the advice quotes is the plan's own" {
  for (caution, false_win, miss) in [
    (Caution.quick, 10, 5),
    (:standard, 20, 10),
    (:careful, 100, 20),
  ] {
    won = experiment_of(steady(7, (1000, 30), (1000, 60)), planned: Plan { lift: 35, caution })
    expect on(won).detail.contains("at most 1 test in {false_win}. ")
    lost = experiment_of(steady(7, (1000, 60), (1000, 30)), planned: Plan { lift: 35, caution })
    expect on(lost).detail.contains("at most 1 test in {miss}. ")
    expect on(lost).detail.starts_with("“Short” doesn't bring the 35% ")
  }
}

test "in the first week, a path that's past either line is told to wait" {
  (a, b): (day.Count, day.Count) = each((30, 60), (60, 30))
  expect on(experiment_of(steady(5, (1000, a), (1000, b)))).detail
    == "The path is past a line, but no winner is declared before a full week, since weekends and weekdays bring different people. That needs 2 more days."
}

test "an experiment that's filed with no verdict says why, and names neither version" {
  for (days, detail) in [
    (steady(6, (1000, 30), (1000, 60)), "It ended before a full week had been counted."),
    (
      steady(7, (3000, 30), (1000, 60)),
      "It ended with the traffic split flagged, so its figures can't be trusted.",
    ),
    (
      steady(13, (500, 25), (500, 30)),
      "It ended with the path between the lines, so it shows nothing either way.",
    ),
  ] {
    var experiment = experiment_of(days)
    experiment.finish(later)
    expect on(experiment) == Advice { headline: "No verdict", detail }
  }
}
