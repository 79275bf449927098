// Made-up data for all the tests. In a page test, today is Monday, March 1, 2027.
import time { Date }
import ./day { Count, Day, Tally }
import ./diary { Diary }
import ./experiment { Experiment, Labels }
import ./plan { Limit, Plan }

pub fn date_of(year: Int, month: Int, number: Int) -> Date {
  Date.of(year, month, number) else panic("there's no such date")
}

pub fn february(number: Int) -> Date { date_of(2027, 2, number) }

pub fn march(number: Int) -> Date { date_of(2027, 3, number) }

pub fn days_after(date: Date, count: Int) -> Date {
  date.plus_days(count) else panic("there's no such date")
}

// Each version is given as its visitors and then its sign-ups.
pub fn day_of(date: Date, a: (Count, Count), b: (Count, Count)) -> Day {
  Day { date, a: Tally { visitors: a.0, signups: a.1 }, b: Tally { visitors: b.0, signups: b.1 } }
}

// A run of days that all have the same figures.
pub fn steady(
  count: Int,
  a: (Count, Count),
  b: (Count, Count),
  from: Date = february(1),
) -> List<Day> {
  List.filled_by(count, i => day_of(days_after(from, i), a, b))
}

// It's still running. Each day was added the morning after, even if that's still to come.
pub fn experiment_of(
  days: [Day],
  name: Str = "Headline",
  planned: Plan = Plan { lift: 20 },
  limit: Limit? = none,
) -> Experiment {
  var made = Experiment(Labels { name, a: "Long", b: "Short" }, planned, limit: limit)
  for day in days {
    made.add_day(day, days_after(day.date, 1)) catch _ { panic("{day.date} is there twice") }
  }

  made
}

// Each one's id is its name in lower case.
pub fn diary_of(experiments: [Experiment]) -> Diary {
  var made = Diary()
  for added in experiments { expect made.add(added.labels.name.lower_ascii(), added) }
  made
}
