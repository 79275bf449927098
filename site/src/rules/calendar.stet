// Which date to ask for next.
import time { Date }
import ./day { Day }

// The day after the last entry, or yesterday in a new diary. It's none if she's up to date.
pub fn due(days: [Day], today: Date) -> Date? {
  last = days.last() else return today.plus_days(-1)
  next = try last.date.plus_days(1)
  if next < today { next } else { none }
}

// The latest day that's over and has no entry.
pub fn latest_missing(days: [Day], today: Date) -> Date? {
  var date = try today.plus_days(-1)
  for _, day in reverse days {
    if day.date == date { date = try date.plus_days(-1) }
  }

  date
}
