// How figures and refusals are put into words.
import locale
import time { Date }
import ./rules/day { Tally }
import ./rules/experiment { Refusal }
import ./rules/figures { Mistake, Version }
import ./rules/likely { Ends, LikelyRange }

pub fn short_date(date: Date) -> Text { locale.date(date, :month_and_day) }

pub fn weekday_and_date(date: Date) -> Text { "{locale.date(date, :weekday)}, {short_date(date)}" }

// The year is only given if it isn't this one, which also shows up a slip in typing it.
pub fn diary_date(date: Date, today: Date) -> Text {
  if date.year == today.year {
    weekday_and_date(date)
  } else {
    "{weekday_and_date(date)}, {date.year}"
  }
}

pub fn days(count: Int) -> Text { count.with_noun("day", "days") }

// A forecast of years would only look more exact than it is.
pub fn rough_days(count: Int) -> Text {
  if count > 365 { "over a year" } else { "about {days(count)}" }
}

pub fn refusal(refused: Refusal) -> Text {
  match refused {
    :plan_is_fixed => "The plan was fixed when the first day was entered."
    :limit_is_fixed => "This experiment has finished, so its limit can't change."
    :finished => "This experiment has finished, so its days can't change."
    :nothing_entered => "Enter a day before you finish."
    :not_over(date) => "{short_date(date)} isn't over yet. Enter it the morning after."
    :already_entered(date) => "{short_date(date)} is already in the diary."
    :moved(date) => "{short_date(date)} has been moved in another tab."
    :no_such_day => "That day has been moved in another tab."
    :no_such_experiment => "This experiment has been deleted."
    :nothing_to_undo => "The experiment has changed, so there's nothing to undo."
  }
}

pub fn letter(version: Version) -> Str {
  if version == :a { "A" } else { "B" }
}

pub fn mistake(made: Mistake) -> Text {
  match made {
    :visitors(version) => "Enter {letter(version)}'s visitors as a whole number, up to a billion."
    :signups(version) => "Enter {letter(version)}'s sign-ups as a whole number, or 0 for none."
    :ambiguous(it) =>
      "{it.typed} could mean {it.if_decimals} or {it.if_thousands}. Enter one of those."
    :too_many_signups(version) => "{letter(version)} has more sign-ups than visitors."
    :no_visitors => "Neither version had a visitor, so leave this day out."
  }
}

pub fn tally(of: Tally) -> Text { "{of.signups.with_commas()} of {of.visitors.with_commas()}" }

pub fn rate(fraction: F64?) -> Text {
  if fraction is some(known) { "{(known * 100.0).to_fixed(2)}%" } else { "–" }
}

// B's part of the visitors.
pub fn share(a: Int, b: Int) -> Text {
  if a + b == 0 { "–" } else { "{(100.0 * F64(b) / F64(a + b)).to_fixed(1)}%" }
}

// B's sign-up rate against A's, rounded as it's shown. The figure and the sentence both come from
// this, so that they agree.
pub type Gap = higher(Text) | lower(Text) | level

pub fn gap(fraction: F64) -> Gap {
  size = "{(100.0 * fraction).abs().to_fixed(1)}%"
  if size == "0.0%" { :level } else if fraction > 0.0 { :higher(size) } else { :lower(size) }
}

// Whether the gain comes to this percentage, once it's rounded as it's shown.
pub fn shows_at_least(fraction: F64, percent: Int) -> Bool {
  (100.0 * fraction).to_fixed(1).to_float() is some(shown) and shown >= F64(percent)
}

pub fn Gap.sentence(self) -> Text {
  match self {
    :higher(size) => "B's sign-up rate was {size} higher than A's."
    :lower(size) => "B's sign-up rate was {size} lower than A's."
    :level => "B's sign-up rate was about the same as A's."
  }
}

pub fn lift(fraction: F64?) -> Text {
  match gap(fraction else return "–") {
    :higher(size) => "+{size}"
    :lower(size) => "−{size}"
    :level => "0.0%"
  }
}

pub fn likely_range(range: LikelyRange) -> Text {
  match range {
    :split_flagged => "No range while the split is flagged."
    :first_week => "No range before a full week."
    :too_few_signups => "Too few sign-ups for a range."
    :between(found) => "Likely range for B against A: {ends(found)}"
  }
}

pub fn ends(of: Ends) -> Text {
  high = of.high else return "{signed_percent(of.low)} or more"
  "{signed_percent(of.low)} to {signed_percent(high)}"
}

fn signed_percent(percent: Int) -> Text {
  size = "{percent.abs().with_commas()}%"
  if percent > 0 { "+{size}" } else if percent < 0 { "−{size}" } else { size }
}

// Evidence as odds. They're rounded down, so that 19.97 isn't shown as if it were on the line
// at 20.
pub fn odds(evidence: F64) -> Text {
  ratio = evidence.abs().exp()
  if ratio < 1.1 { return "even" }

  size = if ratio > 10_000.0 {
    "over 10,000"
  } else if ratio >= 10.0 {
    ratio.floor().to_int_clamped().with_commas()
  } else {
    ((ratio * 10.0).floor() / 10.0).to_fixed(1)
  }

  "{size} to 1 {if evidence > 0.0 { "for" } else { "against" }} B"
}

test "odds are rounded down, and say whose side they're on" {
  expect odds(0.05) == "even"
  expect odds(F64(2.49).ln()) == "2.4 to 1 for B"
  expect odds(F64(19.97).ln()) == "19 to 1 for B"
  expect odds(-F64(1234.5).ln()) == "1,234 to 1 against B"
  expect odds(1e6) == "over 10,000 to 1 for B"
}

test "a lift has a sign unless it rounds to nothing" {
  expect [lift(0.2), lift(-0.031), lift(-0.0001), lift(none)] == ["+20.0%", "−3.1%", "0.0%", "–"]
}

test "each end of a range has a sign unless it's 0" {
  expect ends(Ends { low: -100, high: -99 }) == "−100% to −99%"
  expect ends(Ends { low: -17, high: 0 }) == "−17% to 0%"
  expect ends(Ends { low: 816, high: 1000 }) == "+816% to +1,000%"
  expect ends(Ends { low: 0, high: none }) == "0% or more"
}
