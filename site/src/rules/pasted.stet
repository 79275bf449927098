// Reads rows that were copied from a spreadsheet. Each has a date, A's visitors and sign-ups, and
// then B's.
import csv
import time { Date }
import unicode
import ./day { Day, moved_to }
import ./figures { Figures, Mistake, TypedTally }
import ./headings
import ./typed_date { DateOrder }

// What becomes of a row.
pub type Outcome =
  // It's offered.
  | new(Day)
  // It's passed by, so that the whole sheet can be pasted every morning.
  | known(Date)
  | differs(Date)
  | moved(from: Date, to: Date)
  | not_over(Date)
  | no_visitors(Date)
  | no_visitors_and_differs(Date)
  | heading
  // It's a problem, which holds back the whole paste.
  | headings_out_of_order
  | wrong_columns
  | no_date
  | repeated(Date)
  | mistaken(Mistake)

pub fn Outcome.is_problem(self) -> Bool {
  // No row is passed by for any other reason.
  claim result
    == (self is not :new(_)
      | :known(_)
      | :differs(_)
      | :moved(_, _)
      | :not_over(_)
      | :no_visitors(_)
      | :no_visitors_and_differs(_)
      | :heading)

  self is :headings_out_of_order | :wrong_columns | :no_date | :repeated(_) | :mistaken(_)
}

pub data Line { key number: Int, outcome: Outcome }

pub data Preview { lines: List<Line>, does_order_matter: Bool }

pub fn Preview.can_be_added(self) -> Bool {
  @lines.any(line => line.outcome is :new(_)) and not @lines.any(line => line.outcome.is_problem())
}

// Where the order of day and month matters, there are no lines until she has chosen one.
pub fn preview(text: Str, days: [Day], today: Date, choice: DateOrder?) -> Preview {
  spec day_first = read(text, Context { days, today, order: :day_first })
  spec month_first = read(text, Context { days, today, order: :month_first })

  claim result.does_order_matter == (day_first != month_first)
  claim if choice is none and result.does_order_matter { result.lines.is_empty() }

  // Nothing is offered on a guess: the lines are the same in every order that she hasn't ruled out.
  claim every order: DateOrder {
    if choice == order or not result.does_order_matter {
      result.lines == read(text, Context { days, today, order })
    }
  }

  order = choice else :day_first
  other: DateOrder = if order == :day_first { :month_first } else { :day_first }
  lines = read(text, Context { days, today, order })
  does_order_matter = lines != read(text, Context { days, today, order: other })
  Preview {
    lines: if does_order_matter and choice is none { [] } else { lines },
    does_order_matter,
  }
}

data Context { days: List<Day>, today: Date, order: DateOrder }

fn read(text: Str, context: Context) -> List<Line> {
  // Whatever the text is, a day that's offered is over, isn't in the diary under this date or
  // another, and is offered once.
  claim every line in result { is_fit_to_offer(line.outcome, context) }
  claim has_no_new_date_twice(result)

  // She's told what became of every row that has anything in it.
  claim every i, line in text.lines() {
    cells(line).is_empty() or any found in result { found.number == i + 1 }
  }

  var lines = List<Line>(), seen = Set<Date>(), is_at_top = true
  for i, line in text.lines() {
    invariant every found in lines {
      if found.outcome is :new(day) { seen.has(day.date) }
    }

    row = cells(line)
    if row.is_empty() { continue }
    is_at_top = is_at_top and is_heading(row, context)
    outcome: Outcome = if is_at_top { read_heading(row) } else { read_row(row, context, edit seen) }
    lines.push(Line { number: i + 1, outcome })
  }

  lines
}

spec fn is_fit_to_offer(outcome: Outcome, context: Context) -> Bool {
  if outcome is :new(day) {
    day.date < context.today
      and day.excluded_for is none
      and every kept in context.days { kept.date != day.date and not kept.has_been(day.reading()) }
  }
}

spec fn has_no_new_date_twice(lines: [Line]) -> Bool {
  every later in 0..lines.size {
    every earlier in 0..later {
      if lines[earlier].outcome is :new(first) and lines[later].outcome is :new(second) {
        first.date != second.date
      }
    }
  }
}

fn is_heading(row: [Text], context: Context) -> Bool {
  not has_four_numbers_running(row.join(" "))
    and row.all(
      cell => not figures.looks_like_count(cell) and typed_date.read(cell, context.order) is none
    )
}

// A day's row has them, even if no cell can be read. A heading such as "Page 1 visitors" may have
// numbers too, but with words between them.
fn has_four_numbers_running(text: Str) -> Bool {
  var numbers = 0, was_digit = false
  for c in text.chars {
    if unicode.is_letter(c) { numbers = 0 }
    if c.is_digit() and not was_digit { numbers += 1 }
    if numbers == 4 { return true }
    was_digit = c.is_digit()
  }

  false
}

fn read_heading(row: [Text]) -> Outcome {
  if headings.are_in_order(row) { :heading } else { :headings_out_of_order }
}

fn read_row(row: [Text], context: Context, edit seen: Set<Date>) -> Outcome {
  date = typed_date.read(row[0], context.order) else {
    return if row.size == 5 { :no_date } else { :wrong_columns }
  }

  if seen.has(date) { return :repeated(date) }
  seen.add(date)

  // A day that's still to come may have nothing but its date.
  if not (date < context.today) { return :not_over(date) }
  if row.size != 5 { return :wrong_columns }

  in_diary: read Day? = context.days.first_where(it => it.date == date)
  day = figures_in(row[1..]).read(date) catch mistake {
    if mistake != :no_visitors { return :mistaken(mistake) }

    // Every day in the diary has a visitor, so none agrees with a row of zeros.
    return if in_diary is none { :no_visitors(date) } else { :no_visitors_and_differs(date) }
  }

  reading = day.reading()
  match in_diary {
    some(kept) if kept.reading() == reading => :known(date)
    some(_) => :differs(date)
    none if moved_to(context.days, reading) is some(present) => :moved(date, present)
    none => :new(day)
  }
}

pub fn new_days(lines: [Line]) -> List<Day> {
  claim every day in result {
    any line in lines { line.outcome == :new(day) }
  }

  claim every line in lines {
    if line.outcome is :new(day) { result.has(day) }
  }

  lines.filter_map(line => if line.outcome is :new(day) { some(day) } else { none })
}

// The figures, if the text is just four counts: in a row, or with a line for each version.
pub fn four_figures(text: Str) -> Figures? {
  row = text.lines().flat_map(line => cells(line))
  if row.size != 4 or not row.all(cell => figures.looks_like_count(cell)) { return none }
  figures_in(row)
}

fn figures_in(row: [Text]) -> Figures {
  require row.size == 4

  Figures {
    a: TypedTally { visitors: row[0], signups: row[1] },
    b: TypedTally { visitors: row[2], signups: row[3] },
  }
}

// A line that isn't valid CSV counts as one cell, and so is reported for its columns.
fn cells(line: Str) -> List<Text> {
  // The comma in a lone 1,204 marks its thousands.
  if line.has(',') and figures.looks_like_count(line) { return [line.trim()] }

  separator: csv.Separator = if line.has('\t') { '\t' } else if line.has(';') { ';' } else { ',' }
  rows = csv.rows(line, separator) catch _ { return [line] }
  var row: List<Text> = (rows.first() else return []).map(cell => cell.trim())
  while row.last() == "" { row.pop() }
  row
}
