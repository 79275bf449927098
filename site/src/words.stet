// How figures and refusals are put into words.
import locale
import time { Date }
import ./rules/experiment { Refusal }

pub fn short_date(date: Date) -> Text { locale.date(date, :month_and_day) }

pub fn days(count: Int) -> Text { count.with_noun("day", "days") }

// A forecast of years would only look more exact than it is.
pub fn rough_days(count: Int) -> Text {
  if count > 365 { "over a year" } else { "about {days(count)}" }
}

pub fn refusal(refused: Refusal) -> Text {
  match refused {
    :plan_is_fixed => "The plan was fixed when the first day was entered."
    :finished => "This experiment has finished, so its days can't change."
    :nothing_entered => "Enter a day before you finish."
    :not_over(date) => "{short_date(date)} isn't over yet. Enter it the morning after."
    :already_entered(date) => "{short_date(date)} is already in the diary."
    :no_such_day => "That day has been moved in another tab."
    :no_such_experiment => "This experiment has been deleted."
  }
}
