// One day's entry in the diary.
import time { Date }

// No landing page gets near this, and it keeps every total and its square in range.
pub const max_count = 1_000_000_000

pub type Count = Int where 0 <= it <= max_count

// What one version of the page got in one day.
pub data Tally { visitors: Count, signups: Count } where signups <= visitors

// A is the page that she has, and B is the one that hopes to replace it. The exclusion belongs to
// the day and not to a tally, so there's no way to write a day that's excluded from one version.
pub data Day { date: Date, a: Tally, b: Tally, excluded_for: Text? = none }
  where a.visitors + b.visitors > 0

pub fn Day.is_counted(self) -> Bool { @excluded_for is none }

pub fn Day.visitors(self) -> Int { @a.visitors + @b.visitors }

pub fn Day.signups(self) -> Int { @a.signups + @b.signups }
