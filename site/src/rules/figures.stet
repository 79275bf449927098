// Reads a day's four figures as a person types or pastes them.
import time { Date }
import unicode
import ./day { Count, Day, Tally }

pub type Version = a | b

pub data TypedTally { visitors: Text = "", signups: Text = "" }
pub data Figures { a: TypedTally = TypedTally {}, b: TypedTally = TypedTally {} }

pub type Mistake = visitors(Version) | signups(Version) | too_many_signups(Version) | no_visitors

pub fn Figures.of(day: Day) -> Figures {
  Figures {
    a: TypedTally { visitors: "{day.a.visitors}", signups: "{day.a.signups}" },
    b: TypedTally { visitors: "{day.b.visitors}", signups: "{day.b.signups}" },
  }
}

pub fn Figures.read(self, date: Date) -> Day {
  (a, b) = (@a.read(:a), @b.read(:b))
  if a.visitors + b.visitors == 0 { fail Mistake.no_visitors }
  Day { date, a, b }
}

fn TypedTally.read(self, version: Version) -> Tally {
  visitors = read_count(@visitors) else fail Mistake.visitors(version)
  signups = read_count(@signups) else fail Mistake.signups(version)
  if signups > visitors { fail Mistake.too_many_signups(version) }
  Tally { visitors, signups }
}

// The sign-up rate so far as it's been typed, which makes a slipped digit easy to see.
pub fn TypedTally.rate(self) -> F64? {
  (visitors, signups) = (try read_count(@visitors), try read_count(@signups))
  if visitors == 0 { none } else { F64(signups) / F64(visitors) }
}

const group_marks: List<Text> = [",", ".", " ", "'", "\u{a0}", "\u{202f}"]

// Dashboards write 1204 as 1,204 or 1.204 or 1 204. A mark is only accepted between whole groups of
// three digits, so that a rate such as 4.5 is never taken for 45. With two kinds of mark, as in
// 1,204.000, the last is a decimal point, so that's no count either.
pub fn read_count(typed: Str) -> Count? {
  var text: Text = unicode.trim(typed)
  if group_marks.count(mark => text.contains(mark)) > 1 { return none }
  for mark in group_marks { text = text.replace(mark, ",") }

  groups = text.split(',').list()
  if groups.size > 1 {
    if not (1 <= groups[0].size <= 3) or groups[0].starts_with("0") { return none }
    if groups[1..].any(group => group.size != 3) { return none }
  }

  Count.of(try groups.join("").parse_digits(10))
}

test "a count may have its thousands marked in any of the usual ways" {
  for typed in ["1204", " 1,204 ", "1.204", "1 204", "1'204", "1\u{202f}204"] {
    expect read_count(typed) == 1204
  }
}

test "anything else isn't a count" {
  for typed in ["", "4.5", "0.045", "12,04", ",204", "1204,000", "-3", "5%", "1.2k", "1000000001"] {
    expect read_count(typed) is none
  }
}

test "three decimals after a marked thousand aren't taken for another group" {
  for typed in ["1,204.000", "1.204,000", "1 204,500", "1'204.000"] {
    expect read_count(typed) is none
  }

  for typed in ["1,204,000", "1.204.000", " 1 204 000 "] { expect read_count(typed) == 1_204_000 }
}

test "a day's figures read back as they're shown for correcting" (entry: Day) {
  expect Figures.of(entry).read(entry.date) == Day { ..entry, excluded_for: none }
}
