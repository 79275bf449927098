// Reads a date as a spreadsheet or a dashboard writes it.
import time { Date }

pub table DateOrder | label: Str {
  day_first         | "Day first"
  month_first       | "Month first"
}

// `order` only settles a date such as 3/2/2027. One with dots always has the day first.
pub fn read(typed: Str, order: DateOrder) -> Date? {
  var spaced: Text = typed.lower_ascii()
  for mark in ["/", "-", ".", ","] { spaced = spaced.replace(mark, " ") }

  match spaced.words().list()[..] {
    [digits] if digits.size == 8 and digits.parse_digits(10) is not none =>
      of(digits[..4], digits[4..6], digits[6..])
    [year, month, day] if year.size == 4 and year.parse_digits(10) is not none =>
      of(year, month, day)
    [month, day, year] if named_month(month) is not none => of(year, month, day)
    [day, month, year] if order == :day_first or typed.has('.') or named_month(month) is not none =>
      of(year, month, day)
    [month, day, year] => of(year, month, day)
    else => none
  }
}

fn of(year: Str, month: Str, day: Str) -> Date? {
  full_year = match year.size {
    2 => 2000 + (try year.parse_digits(10))
    4 => try year.parse_digits(10)
    else => return none
  }

  month_number = named_month(month) else try month.parse_digits(10)
  Date.of(full_year, month_number, try day.parse_digits(10))
}

fn named_month(word: Str) -> Int? {
  if word.size < 3 { return none }
  1 + (try time.month_names.find_where(name => name.lower_ascii().starts_with(word)))
}

test "the usual ways to write a date are read" {
  for typed in ["2027-02-03", "20270203", "2/3/27", "3.2.2027", "Feb 3, 2027", "3 February 2027"] {
    expect read(typed, :month_first) == Date.of(2027, 2, 3)
  }

  expect read("3/2/2027", :day_first) == Date.of(2027, 2, 3)
  expect read("June 3 2027", :day_first) == Date.of(2027, 6, 3)
}

test "anything else isn't a date" {
  for typed in ["", "Date", "2/3", "13/2/2027", "2027-02-30", "2/3/202", "1204", "ééééé"] {
    expect read(typed, :month_first) is none
  }
}

test "no text makes it panic" (typed: Text, order: DateOrder) { _ = read(typed, order) }
