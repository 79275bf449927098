// Days for the tests of the rules.
import time { Date }
import ./day { Count, Day, Tally }

// Day 1 is March 1, 2027.
pub fn march(number: Int) -> Date {
  Date { year: 2027, month: 3, day: 1 }.plus_days(number - 1) else panic("that's out of range")
}

// Each version is given as its visitors and then its sign-ups.
pub fn day_of(number: Int, a: (Count, Count), b: (Count, Count)) -> Day {
  Day {
    date: march(number),
    a: Tally { visitors: a.0, signups: a.1 },
    b: Tally { visitors: b.0, signups: b.1 },
  }
}

pub fn same_days(count: Int, a: (Count, Count), b: (Count, Count)) -> List<Day> {
  List.filled_by(count, i => day_of(i + 1, a, b))
}
