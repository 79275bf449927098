// One day in the diary.
import json { Json }
import time { Date }

// No landing page gets near this, and it keeps every total and its square in range.
pub const max_count = 1_000_000_000

pub type Count = Int where 0 <= it <= max_count

// What one version of the page got in one day.
pub data Tally { visitors: Count, signups: Count } where signups <= visitors

// A date and its four figures, which is all that a sheet's row says.
pub data Reading { date: Date, a: Tally, b: Tally }

// A is the page that she has, and B is the one that hopes to replace it. The exclusion belongs to
// the day and not to a tally, so there's no way to write a day that's excluded from one version.
pub data Day {
  date: Date,
  a: Tally,
  b: Tally,
  excluded_for: Text? = none,
  corrected_from: List<Reading> = [],  // Her sheet may still have any of these.
} where a.visitors + b.visitors > 0

// Few days are corrected, and the browser's storage is small.
pub Day is Json { omits_defaults = true }

pub fn Day.is_counted(self) -> Bool { @excluded_for is none }

pub fn Day.visitors(self) -> Int { @a.visitors + @b.visitors }

pub fn Day.signups(self) -> Int { @a.signups + @b.signups }

pub fn Day.reading(self) -> Reading { Reading { date: @date, a: @a, b: @b } }

// Whether it has this date and these figures, or had them before one of its corrections.
pub fn Day.has_been(self, reading: Reading) -> Bool {
  @reading() == reading or @corrected_from.has(reading)
}

// It takes the correction's date and figures, stays excluded if it was, and forgets nothing that
// it has been.
pub fn Day.corrected_to(self, correction: Day) -> Day {
  claim result.date == correction.date and result.a == correction.a and result.b == correction.b
  claim result.excluded_for == @excluded_for
  claim every reading: Reading {
    result.has_been(reading) == (reading == correction.reading() or @has_been(reading))
  }

  var corrected_from = @corrected_from
  if correction.reading() != @reading() { corrected_from.push(@reading()) }
  Day { ..correction, excluded_for: @excluded_for, corrected_from }
}

// Whether nothing would be lost if `other`, another copy of this day, were thrown away.
pub fn Day.has_all_of(self, other: Day) -> Bool {
  other.reading() == @reading()
    and other.excluded_for == @excluded_for
    and other.corrected_from.all(reading => @has_been(reading))
}

// The present date of a day that once had this reading, and has been moved from its date.
pub fn moved_to(days: [Day], reading: Reading) -> Date? {
  claim (result is none)
    == every day in days { day.date == reading.date or not day.has_been(reading) }
  claim if result is some(date) {
    any day in days { day.date == date and day.has_been(reading) }
  }

  days.first_where(day => day.corrected_from.has(reading) and day.date != reading.date)?.date
}

// The days that haven't been excluded. Everything that's added up or judged starts from these.
pub fn counted(days: [Day]) -> List<Day> { days.filter(day => day.is_counted()) }

// One version's figures over several days.
pub data Total { visitors: Int, signups: Int }

pub fn Total.rate(self) -> F64? {
  if @visitors == 0 { none } else { F64(@signups) / F64(@visitors) }
}

pub data Totals { a: Total, b: Total }

pub fn totals(days: [Day]) -> Totals {
  Totals {
    a: Total { visitors: days.sum(day => day.a.visitors), signups: days.sum(day => day.a.signups) },
    b: Total { visitors: days.sum(day => day.b.visitors), signups: days.sum(day => day.b.signups) },
  }
}

// How much higher B's sign-up rate is than A's, as a fraction of A's.
pub fn Totals.lift(self) -> F64? {
  claim (result is none) == (@a.signups == 0 or @a.visitors == 0 or @b.visitors == 0)

  if @a.signups == 0 { return none }
  (try @b.rate()) / (try @a.rate()) - 1.0
}
