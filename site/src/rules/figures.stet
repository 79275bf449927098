// Reads a day's four figures as a person types or pastes them.
import time { Date }
import unicode
import ./day { Count, Day, Tally }

pub type Version = a | b

pub data TypedTally { visitors: Text = "", signups: Text = "" }
pub data Figures { a: TypedTally = TypedTally {}, b: TypedTally = TypedTally {} }

// A figure such as 640.000, whose point may mark either decimals or thousands.
pub data Ambiguous { typed: Text, if_decimals: Int, if_thousands: Int }

pub type Mistake =
  | visitors(Version)
  | signups(Version)
  | ambiguous(Ambiguous)
  | too_many_signups(Version)
  | no_visitors

pub fn Figures.of(day: Day) -> Figures {
  Figures {
    a: TypedTally { visitors: "{day.a.visitors}", signups: "{day.a.signups}" },
    b: TypedTally { visitors: "{day.b.visitors}", signups: "{day.b.signups}" },
  }
}

pub fn Figures.read(self, date: Date) -> Day {
  (a, b) = (@a.read(:a), @b.read(:b))
  if a.visitors + b.visitors == 0 { fail Mistake.no_visitors }
  Day { date, a, b }
}

fn TypedTally.read(self, version: Version) -> Tally {
  visitors = read_field(@visitors, :visitors(version))
  signups = read_field(@signups, :signups(version))
  if signups > visitors { fail Mistake.too_many_signups(version) }
  Tally { visitors, signups }
}

fn read_field(typed: Str, if_unreadable: Mistake) -> Count {
  if ambiguity(typed) is some(found) { fail Mistake.ambiguous(found) }
  read_count(typed) else fail if_unreadable
}

// The sign-up rate so far as it's been typed, which makes a slipped digit easy to see.
pub fn TypedTally.rate(self) -> F64? {
  (visitors, signups) = (try read_count(@visitors), try read_count(@signups))
  if visitors == 0 { none } else { F64(signups) / F64(visitors) }
}

pub fn read_count(typed: Str) -> Count? {
  if ambiguity(typed) is none { read_groups(typed) } else { none }
}

pub fn ambiguity(typed: Str) -> Ambiguous? {
  text = unicode.trim(typed)
  (before, after) = text.cut('.')
  if after != "000" { return none }

  // 0.000 has only one meaning, and is refused as any other decimal is.
  whole: Int = try read_groups(before)
  if whole == 0 { return none }
  Ambiguous { typed: text, if_decimals: whole, if_thousands: whole * 1000 }
}

// Whether it's meant as a count, even if there's no telling which.
pub fn looks_like_count(typed: Str) -> Bool {
  read_count(typed) is not none or ambiguity(typed) is not none
}

const group_marks: List<Text> = [",", ".", " ", "'", "\u{a0}", "\u{202f}"]

// Dashboards write 1204 as 1,204 or 1.204 or 1 204. A mark is only accepted between whole groups of
// three digits, so that a rate such as 4.5 is never taken for 45. With two kinds of mark, as in
// 1,204.000, the last is a decimal point, so that's no count either.
fn read_groups(typed: Str) -> Count? {
  var text: Text = unicode.trim(typed)
  if group_marks.count(mark => text.contains(mark)) > 1 { return none }
  for mark in group_marks { text = text.replace(mark, ",") }

  groups = text.split(',').list()
  if groups.size > 1 {
    if not (1 <= groups[0].size <= 3) or groups[0].starts_with("0") { return none }
    if groups[1..].any(group => group.size != 3) { return none }
  }

  Count.of(try groups.join("").parse_digits(10))
}

test "a count may have its thousands marked in any of the usual ways" {
  for typed in ["1204", " 1,204 ", "1.204", "1 204", "1'204", "1\u{202f}204"] {
    expect read_count(typed) == 1204
  }
}

test "anything else isn't a count" {
  for typed in ["", "4.5", "0.045", "12,04", ",204", "1204,000", "-3", "5%", "1.2k", "1000000001"] {
    expect read_count(typed) is none
  }
}

test "three decimals after a marked thousand aren't taken for another group" {
  for typed in ["1,204.000", "1.204,000", "1 204,500", "1'204.000"] {
    expect read_count(typed) is none
  }

  for typed in ["1,204,000", "1.204.000", " 1 204 000 "] { expect read_count(typed) == 1_204_000 }
}

test "one point and then 000 could mean two things, and no other count could" {
  for (typed, whole) in [("640.000", 640), ("1.000", 1), ("1204.000", 1204), ("1,204.000", 1204)] {
    expect read_count(typed) is none
    expect ambiguity(" {typed} ")
      == Ambiguous { typed, if_decimals: whole, if_thousands: whole * 1000 }
  }

  expect read_count("640,000") == 640_000 and read_count("1.000.000") == 1_000_000
  expect not looks_like_count("0.000")
}

test "a day's figures read back as they're shown for correcting" (day: Day) {
  expect Figures.of(day).read(day.date) == Day { date: day.date, a: day.a, b: day.b }
}
