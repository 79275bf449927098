// One day's entry in the diary.
import time { Date }

// No landing page gets near this, and it keeps every total and its square in range.
pub const max_count = 1_000_000_000

pub type Count = Int where 0 <= it <= max_count

// What one version of the page got in one day.
pub data Tally { visitors: Count, signups: Count } where signups <= visitors

// A is the page that she has, and B is the one that hopes to replace it. The exclusion belongs to
// the day and not to a tally, so there's no way to write a day that's excluded from one version.
pub data Day { date: Date, a: Tally, b: Tally, excluded_for: Text? = none }
  where a.visitors + b.visitors > 0

pub fn Day.is_counted(self) -> Bool { @excluded_for is none }

pub fn Day.visitors(self) -> Int { @a.visitors + @b.visitors }

pub fn Day.signups(self) -> Int { @a.signups + @b.signups }

// The days that haven't been excluded. Everything that's added up or judged starts from these.
pub fn counted(days: [Day]) -> List<Day> { days.filter(day => day.is_counted()) }

// One version's figures over several days.
pub data Total { visitors: Int, signups: Int }

pub fn Total.rate(self) -> F64? {
  if @visitors == 0 { none } else { F64(@signups) / F64(@visitors) }
}

pub data Totals { a: Total, b: Total }

pub fn totals(days: [Day]) -> Totals {
  Totals {
    a: Total { visitors: days.sum(day => day.a.visitors), signups: days.sum(day => day.a.signups) },
    b: Total { visitors: days.sum(day => day.b.visitors), signups: days.sum(day => day.b.signups) },
  }
}

// How much higher B's sign-up rate is than A's, as a fraction of A's.
pub fn Totals.lift(self) -> F64? {
  claim (result is none) == (@a.signups == 0 or @a.visitors == 0 or @b.visitors == 0)

  if @a.signups == 0 { return none }
  (try @b.rate()) / (try @a.rate()) - 1.0
}
