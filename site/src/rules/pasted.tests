import ./day
import ./samples { day_of, march }

fn outcomes(text: Str) -> List<Outcome> {
  days: List<Day> = [day_of(march(1), (100, 5), (110, 6))]
  read(text, Context { days, today: march(9), order: :month_first }).map(line => line.outcome)
}

test "tabs, commas and semicolons all separate cells, and a heading is skipped" {
  wanted = Outcome.new(day_of(march(2), (1204, 50), (1190, 61)))
  expect outcomes("Day\tv1\ts1\tv2\ts2\r\n3/2/2027\t1,204\t50\t1,190\t61\t\r\n\r\n")
    == [:heading, wanted]
  expect outcomes(`"Mar 2, 2027","1,204",50,1190,61`) == [wanted]
  expect outcomes("2.3.2027; 1.204; 50; 1.190; 61") == [wanted]
}

test "days that are known or not over are passed by" {
  expect outcomes("2027-03-01,100,5,110,6") == [:known(march(1))]
  expect outcomes("2027-03-01,100,5,110,7") == [:differs(march(1))]
  expect outcomes("2027-03-09,0,0,0,0") == [:not_over(march(9))]
}

test "a row of zeros is passed by, and differs just if the diary has its date" {
  expect outcomes("2027-03-01,0,0,0,0\n2027-03-02,0,0,0,0")
    == [:no_visitors_and_differs(march(1)), :no_visitors(march(2))]
}

test "a row that can't be read is a problem, even if it's the first" {
  expect outcomes("2027-03-02,1,204,50,1190,61") == [:wrong_columns]
  expect outcomes("Tuesday,100,5,100,5") == [:no_date]
  expect outcomes("2027-03-02,5,100,100,5") == [:mistaken(:too_many_signups(:a))]
  expect outcomes("2027-03-02,9,1,9,1\n2027-03-02,9,2,9,2")[1] == :repeated(march(2))
}

test "four figures may be in a row or in a square" {
  wanted = Figures.of(day_of(march(1), (100, 5), (110, 6)))
  expect four_figures("100\t5\t110\t6") == wanted
  expect four_figures("100\t5\n110\t6\n") == wanted
  expect four_figures("1,204") is none
  expect four_figures("A\t100\t5\tB") is none
}

test "no text makes it panic" (text: Text) { _ = (outcomes(text), four_figures(text)) }

type Number = Int where 1 <= it <= 12

test "days are read back from a sheet, whatever their order" (rows: List<(Number, Day)>) {
  var sheet = "", wanted = List<Outcome>(), numbers = List<Int>()
  for (number, drawn) in rows {
    (a, b) = (drawn.a, drawn.b)
    date = march(number + 1)
    sheet.add("{date}\t{a.visitors.with_commas()}\t{a.signups}\t{b.visitors}\t{b.signups}\n")
    wanted.push(
      if numbers.has(number) {
        :repeated(date)
      } else if number >= 8 {
        :not_over(date)
      } else {
        :new(Day { date, a, b })
      }
    )
    numbers.push(number)
  }

  expect outcomes(sheet) == wanted
}

test "a known day differs if any one of its figures does" {
  for row in ["101,5,110,6", "100,4,110,6", "100,5,111,6", "100,5,110,7"] {
    expect outcomes("2027-03-01,{row}") == [:differs(march(1))]
  }
}

test "a heading may have numbers among its words, and take several rows" {
  names = "Day,Page 1 visitors,Page 1 sign-ups,Page 2 visitors,Page 2 sign-ups"
  expect outcomes("# 20270301-20270308\n{names}") == [:heading, :heading]
}

test "only a first row can be a heading" {
  expect outcomes("2027-03-02,9,1,9,1\nMonday,n/a,n/a,n/a,n/a")[1..] == [:no_date]
}

test "a day's row is never passed by, however it's spelled and wherever it is" (entry: Day) {
  date: Text = each("2027-03-02", "\"2027-03-02", "Tue 2 Mar", "Tuesday", "2027-03-02T00:00")
  separator: Text = each(",", "\t", " ", "\u{a0}", " | ")
  decimals: Text = each("", ".0")
  above: Text = each("", "Date,A,A sign-ups,B,B sign-ups\n", "2027-03-03,9,1,9,1\n")

  counts = [entry.a.visitors, entry.a.signups, entry.b.visitors, entry.b.signups]
  row = date + counts.map(count => "{separator}{count}{decimals}").join("")
  wanted = Outcome.new(Day { date: march(2), a: entry.a, b: entry.b })
  expect outcomes(above + row).any(outcome => outcome == wanted or outcome.is_problem())
}

test "a day that isn't over is passed by, whatever follows its date" (
  ahead: Number,
  rest: List<day.Count?>,
) {
  date = march(8 + ahead)
  row = "{date}" + rest.map(cell => if cell is some(count) { "\t{count}" } else { "\t" }).join("")
  expect outcomes(row) == [:not_over(date)]
}

type Copied = List<(day.Count, Bool)> where 1 <= it.size <= 5

test "copied cells fill the form just if there are four, and each stays whole" (copied: Copied) {
  var text = ""
  for (count, ends_line) in copied {
    text.add(count.with_commas() + if ends_line { "\n" } else { "\t" })
  }

  shown = copied.map(((count, _)) => count.with_commas())
  filled = four_figures(text).map(it => [it.a.visitors, it.a.signups, it.b.visitors, it.b.signups])
  expect (filled is not none) == (copied.size == 4)
  if filled is some(cells) { expect cells[..] == shown[..] }
}

test "a sheet's count is read as itself or not at all, however many decimals it shows" (
  count: day.Count,
) {
  mark: Text = each("", ",", " ", "'")
  decimals: Text = each("", ".0", ".00", ".000", ".0000")
  cell = count.with_commas().replace(",", mark) + decimals
  most = day.max_count
  for column in 0..4 {
    var counts: List<day.Count> = [most, 0, most, 0]
    counts[column] = count
    var row = counts.map(it => "{it}")
    row[column] = cell
    outcome = outcomes("2027-03-02\t" + row.join("\t"))[0]
    if decimals.is_empty() {
      expect outcome == :new(day_of(march(2), (counts[0], counts[1]), (counts[2], counts[3])))
    } else {
      expect outcome.is_problem()
    }
  }
}

test "points still mark thousands, unless the count could be a whole number with decimals" (
  count: day.Count,
) {
  cell = count.with_commas().replace(",", ".")
  outcome = outcomes("2027-03-02;{cell};0;9;1")[0]
  if count % 1000 == 0 and 0 < count < 1_000_000 {
    expect outcome.is_problem()
  } else {
    expect outcome == :new(day_of(march(2), (count, 0), (9, 1)))
  }
}

test "a row isn't taken for a heading because its count could mean two things" {
  expect outcomes("Monday,640.000,n/a,n/a,n/a") == [:no_date]
}

test "only figures that can't be true hold back a paste, and only a day with visitors is added" {
  a = (each(0..=2), each(0..=2))
  b = (each(0..=2), each(0..=2))
  is_known = each(false, true)
  days: List<Day> = if is_known { [day_of(march(2), (100, 5), (110, 6))] } else { [] }
  lines = read("2027-03-02,{a.0},{a.1},{b.0},{b.1}", Context {
    days,
    today: march(9),
    order: :month_first,
  })

  is_possible = a.1 <= a.0 and b.1 <= b.0
  expect lines[0].outcome.is_problem() == not is_possible
  expect (new_days(lines).size == 1) == (is_possible and a.0 + b.0 > 0 and not is_known)
}

// Ways to head a column, with the version's letter in place of the #.
const naming_styles: List<Text> = ["#", "# visitors", "Sign-ups (#)", "#_signups", "#'s", "page-#"]

// In these the letter is part of a word, or the other letter is there too.
const unnaming_styles: List<Text> = ["#x", "x#", "#2", "2#", "#ño", "#\u{300}", "# (a/b)", ""]

type Style = Int where 0 <= it < naming_styles.size + unnaming_styles.size
data Column { version: figures.Version, style: Style, is_upper: Bool }

fn Column.heading(self) -> Text {
  letter = if @is_upper { unicode.upper(@version.name) } else { "{@version.name}" }
  (naming_styles + unnaming_styles)[@style].replace("#", letter)
}

test "a paste goes ahead just if no figure would go to a version that its heading doesn't name" (
  columns: [Column; 4],
  date_column: Column,
) {
  separator: Text = each(",", "\t", ";")
  (above, below) = each(("", ""), ("Weekly report\n", ""), ("", "\nDay,v,s,v,s"))
  headings = ([date_column][..] + columns[..]).map(it => it.heading()).join(separator)
  found = outcomes("{above}{headings}{below}\n2027-03-02,100,5,110,6")

  read_as: List<figures.Version> = [:a, :a, :b, :b]
  var is_misread = false
  for i, column in columns {
    if column.style < naming_styles.size and column.version != read_as[i] { is_misread = true }
  }

  expect found.count(it => it.is_problem()) == if is_misread { 1 } else { 0 }
  expect found.last() == :new(day_of(march(2), (100, 5), (110, 6)))
}
