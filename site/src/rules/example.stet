// A made-up experiment, for the welcome screen and for trying things out.
import time { Date }
import ./day { Count, Day, Tally }
import ./experiment { Experiment, Labels }
import ./plan { Plan }

pub const id = "example"

// A's visitors and sign-ups, and then B's.
const rows: List<(Count, Count, Count, Count)> = [
  (612, 24, 598, 31),
  (640, 31, 655, 28),
  (410, 16, 395, 19),
  (388, 19, 402, 15),
  (671, 25, 690, 36),
  (1702, 29, 684, 33),
  (698, 27, 671, 34),
  (655, 29, 668, 35),
  (603, 22, 621, 34),
  (421, 18, 409, 20),
  (397, 17, 415, 23),
  (664, 26, 649, 33),
  (689, 25, 702, 38),
]

const bot_row = 5

// The example ends yesterday, whenever it's opened.
fn day_at(row: Int, today: Date) -> Day {
  (a_visitors, a_signups, b_visitors, b_signups) = rows[row]
  Day {
    date: today.plus_days(row - rows.size) else panic("the clock is set to the year 0"),
    a: Tally { visitors: a_visitors, signups: a_signups },
    b: Tally { visitors: b_visitors, signups: b_signups },
  }
}

pub fn last_day(today: Date) -> Day { day_at(rows.size - 1, today) }

// It has two things left to do: a bot's day to exclude, and yesterday to enter.
pub fn unfinished(today: Date) -> Experiment {
  labels = Labels {
    name: "Example: a plainer headline",
    a: "Invoicing, reimagined",
    b: "Get paid in two days",
  }

  var made = Experiment(labels, Plan { lift: 20 })
  for row in 0..rows.size - 1 {
    made.add_day(day_at(row, today), today) catch _ { panic("the example's days are in the past") }
  }

  made
}

// How it looks once those are done.
pub fn won(today: Date) -> Experiment {
  var made = unfinished(today)
  {
    made.set_exclusion(day_at(bot_row, today).date, "A bot crawled version A")
    made.add_day(last_day(today), today)
  } catch _ {
    panic("the example is still running")
  }

  made
}
