// How figures and refusals are put into words.
import locale
import time { Date }
import ./rules/experiment { Refusal }
import ./rules/figures { Mistake, Version }

pub fn short_date(date: Date) -> Text { locale.date(date, :month_and_day) }

pub fn weekday_and_date(date: Date) -> Text { "{locale.date(date, :weekday)}, {short_date(date)}" }

pub fn days(count: Int) -> Text { count.with_noun("day", "days") }

// A forecast of years would only look more exact than it is.
pub fn rough_days(count: Int) -> Text {
  if count > 365 { "over a year" } else { "about {days(count)}" }
}

pub fn refusal(refused: Refusal) -> Text {
  match refused {
    :plan_is_fixed => "The plan was fixed when the first day was entered."
    :finished => "This experiment has finished, so its days can't change."
    :nothing_entered => "Enter a day before you finish."
    :not_over(date) => "{short_date(date)} isn't over yet. Enter it the morning after."
    :already_entered(date) => "{short_date(date)} is already in the diary."
    :no_such_day => "That day has been moved in another tab."
    :no_such_experiment => "This experiment has been deleted."
  }
}

pub fn letter(version: Version) -> Str {
  if version == :a { "A" } else { "B" }
}

pub fn mistake(made: Mistake) -> Text {
  match made {
    :visitors(version) => "Enter {letter(version)}'s visitors as a whole number, up to a billion."
    :signups(version) => "Enter {letter(version)}'s sign-ups as a whole number, or 0 for none."
    :too_many_signups(version) => "{letter(version)} has more sign-ups than visitors."
    :no_visitors => "Neither version had a visitor, so leave this day out."
  }
}

pub fn rate(fraction: F64?) -> Text {
  if fraction is some(known) { "{(known * 100.0).to_fixed(2)}%" } else { "–" }
}
