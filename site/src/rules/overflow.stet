// Why no total can overflow: an experiment has each date at most once, and dates run out.
import time { Date }
import ./day { Day }

// A Date's year is at most 9999, so its `place` is at most 3,720,031. This is that, rounded up.
pub const most_days = 4_000_000

// No version gets to this, even with the largest count on every date that there is.
pub const most_visitors = most_days * day.max_count

pub proof fn calendar_runs_out(days: [Day]) {
  require every i in 1..days.size { days[i - 1].date < days[i].date }

  claim days.size <= most_days

  if days.size > 0 { comes_after_the_others(days, days.size - 1) }
}

proof fn comes_after_the_others(days: [Day], position: Int) {
  require every i in 1..days.size { days[i - 1].date < days[i].date }
  require 0 <= position < days.size

  claim position <= place(days[position].date)

  if position > 0 { comes_after_the_others(days, position - 1) }
}

// All that the proof needs is a number that grows with the date. Giving each of the 12 months 31
// days makes one that needs no rule for short months or leap years.
spec fn place(date: Date) -> Int { 31 * (12 * date.year + date.month) + date.day }
