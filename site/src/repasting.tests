// She may paste the whole sheet every morning, so no row may ever be counted twice.
import random
import test_tabs { BrowserTab, css, open_blank_tab, open_tab, role }
import time { Date }
import ./rules/day { Day }
import ./rules/samples { date_of, day_of, february, steady }
import ./steps {
  banner, correct, delete_experiment, enter_day, exclude, open_days, paste_days, preview_paste,
  restore_from, saved_in, start_experiment, take_backup, type_figures,
}

with test_tabs

fn open_in(language: Str) -> BrowserTab {
  tab = open_blank_tab()
  tab.set_language(language)
  start_experiment(tab, "Headline")
  tab
}

// Opens the dialog on a row for each of these dates, with A 640, 27 and B 640, 33.
fn show_rows(tab: BrowserTab, dates: [Text]) {
  preview_paste(tab, dates.map(date => "{date},640,27,640,33").join("\n"))
}

// The first days of December, with the day first.
fn december(count: Int) -> List<Text> { List.filled_by(count, i => "0{i + 1}/12/2026") }

fn chosen_orders(tab: BrowserTab) -> List<Text> {
  orders: List<Text> = ["Day first", "Month first"]
  orders.filter(label => tab.is_checked(label))
}

fn saved_dates(tab: BrowserTab) -> List<Text> {
  saved_in(tab).experiments.values()[0].days.map(day => "{day.date}")
}

type Interlude = reload | backup_delete_and_restore

fn Interlude.happen(self, tab: BrowserTab) {
  if self == :backup_delete_and_restore {
    backup = take_backup(tab)
    tab.click("This morning")
    delete_experiment(tab)
    restore_from(tab, backup)
    tab.click("This morning")
  }

  tab.reload()
}

test "in any language she's asked for the order of day and month, and the experiment keeps it" {
  set_time_limit(120s)
  tab = open_in(each("en-US", "fr", "en-GB"))
  show_rows(tab, december(6))
  expect tab.is_disabled(css("dialog button.primary"))
  expect chosen_orders(tab).is_empty()
  tab.click("Day first")
  tab.click("Add 6 days")
  expect saved_dates(tab) == List.filled_by(6, i => "2026-12-0{i + 1}")

  each(Interlude.all).happen(tab)
  show_rows(tab, december(7))
  expect chosen_orders(tab) == ["Day first"]
  tab.click("Add 1 day")
  expect banner(tab) == ["Keep going", "Likely range for B against A: −5% to +52%"]

  start_experiment(tab, "Pricing")
  show_rows(tab, december(6))
  expect chosen_orders(tab).is_empty()
}

test "a date that has only one reading asks nothing" {
  tab = open_in("en-US")
  (typed, meant) = each(
    ("2027-02-22", "2027-02-22"),
    ("22.02.2027", "2027-02-22"),
    ("01.02.2027", "2027-02-01"),
    ("02/02/2027", "2027-02-02"),
  )

  show_rows(tab, [typed])
  expect not tab.is_visible(role(:radio))
  tab.click("Add 1 day")
  expect saved_dates(tab) == [meant]

  show_rows(tab, december(6))
  expect tab.count(role(:radio)) == 2 and chosen_orders(tab).is_empty()
}

table Style   | pattern: Str | answer: Str {
  british     | "D/M/20Y"    | "Day first"
  dutch       | "D-M-Y"      | "Day first"
  american    | "M/D/20Y"    | "Month first"
  abbreviated | "M-D-Y"      | "Month first"
}

fn Style.write(self, date: Date) -> Text {
  @pattern.replace("D", "{date.day}").replace("M", "{date.month}").replace("Y", "{date.year % 100}")
}

test "however a sheet writes its dates, the diary has just its days, and she's asked only once" {
  set_time_limit(120s)
  style = each(Style.all)
  seed = each(0..3)
  tab = open_in(["en-US", "fr", "en-GB"][seed])
  var rng = random.new(3 * Int(style) + seed), sheet = List<Date>(), questions = 0
  for _ in 0..5 {
    // Most of these can be read both ways, and some can't.
    date = Date { year: 2026, month: 1 + rng.below(12), day: 1 + rng.below(15) }
    if sheet.has(date) { continue }
    sheet.push(date)
    show_rows(tab, sheet.map(it => style.write(it)))

    // She's in a hurry, and only answers if she can't go on without.
    if tab.is_disabled(css("dialog button.primary")) {
      tab.click(style.answer)
      questions += 1
    }

    tab.click(css("dialog button.primary"))
    expect saved_dates(tab) == sheet.sorted().map(it => "{it}")
    match rng.below(3) {
      0 => Interlude.reload.happen(tab)
      1 => Interlude.backup_delete_and_restore.happen(tab)
      else => {
        tab.click(css(".undo"))
        sheet.pop()
      }
    }
  }

  expect questions == 1
}

test "she can change the order, which is kept once it has added days, even if they're undone" {
  tab = open_in("en-US")
  show_rows(tab, december(2))
  tab.click("Day first")
  tab.click("Cancel")
  show_rows(tab, december(2))
  expect chosen_orders(tab).is_empty()
  tab.click("Day first")
  tab.click("Add 2 days")

  show_rows(tab, ["01/02/2027"])
  tab.click("Month first")
  tab.click("Add 1 day")
  expect saved_dates(tab) == ["2026-12-01", "2026-12-02", "2027-01-02"]
  tab.click("Undo Jan 2")

  // A choice that the rows no longer need isn't kept, and dots don't go by the one that is.
  show_rows(tab, ["01/02/2027"])
  expect chosen_orders(tab) == ["Month first"]
  tab.click("Day first")
  tab.type("Rows", "01.02.2027,640,27,640,33")
  tab.click("Add 1 day")
  show_rows(tab, ["03.02.2027"])
  tab.click("Add 1 day")
  expect saved_dates(tab)[2..] == ["2027-02-01", "2027-02-03"]
  show_rows(tab, ["01/02/2027"])
  expect chosen_orders(tab) == ["Month first"]
}

test "a typed day, a correction and a paste that needs no order all leave the one that's kept" {
  tab = open_in("en-US")
  show_rows(tab, ["01/12/2026"])
  for control in ["Day first", "Add 1 day"] { tab.click(control) }
  enter_day(tab, 28, (640, 27), (640, 33))
  correct(tab, "Feb 28", day_of(february(28), (640, 27), (640, 34)))
  paste_days(tab, [day_of(february(27), (640, 27), (640, 33))])
  tab.reload()

  show_rows(tab, ["02/12/2026"])
  expect chosen_orders(tab) == ["Day first"]
  expect tab.texts(css(".lines span")) == ["Dec 2, 2026: A 27 of 640, B 33 of 640"]
}

test "a dialog that's open takes up the order that another tab has just pasted with" {
  tab = open_in("en-US")
  show_rows(tab, december(7))
  other = open_tab("/")
  show_rows(other, december(6))
  other.click("Day first")
  other.click("Add 6 days")
  expect chosen_orders(tab) == ["Day first"] and tab.is_enabled("Add 1 day")
}

// February 27, with last year's date by mistake.
const misdated = day_of(date_of(2026, 2, 27), (640, 25), (640, 38))

fn open_misdated() -> BrowserTab {
  tab = open_days([])
  paste_days(tab, steady(5, (640, 27), (640, 33), from: february(22)) + [misdated])
  tab
}

fn show_next_mornings_sheet(tab: BrowserTab) {
  known = List.filled_by(5, i => "2027-02-{22 + i},640,27,640,33\n").join("")
  preview_paste(tab, known + "2026-02-27,640,25,640,38\n2027-02-28,640,27,640,33")
}

const was_moved = "Row 6 Feb 27, 2026 was moved to Feb 27, 2027, so it's left out."

test "a row whose date she corrected is left out of the next paste" {
  tab = open_misdated()
  correct(tab, "Feb 27", day_of(february(27), (640, 25), (640, 38)))
  each(Interlude.all).happen(tab)
  show_next_mornings_sheet(tab)
  expect tab.texts(css(".lines li"))[5] == was_moved
  tab.click("Add 1 day")
  expect banner(tab) == ["Keep going", "Likely range for B against A: −2% to +57%"]
}

type Mending = figures_first | figures_after | both_at_once | moved_twice | excluded

test "it's left out whatever else she has done to the day" {
  set_time_limit(120s)
  tab = open_misdated()
  moved = day_of(february(27), (640, 25), (640, 38))
  refigured = day_of(february(27), (640, 25), (640, 39))
  mending = each(Mending.all)
  corrections: List<Day> = match mending {
    :figures_first => [Day { ..refigured, date: misdated.date }, refigured]
    :figures_after => [moved, refigured]
    :both_at_once => [refigured]
    :moved_twice => [Day { ..moved, date: date_of(2025, 2, 27) }, moved]
    :excluded => [moved]
  }

  for wanted in corrections { correct(tab, "Feb 27", wanted) }
  if mending == :excluded { exclude(tab, "Feb 27") }
  each(Interlude.all).happen(tab)
  show_next_mornings_sheet(tab)
  expect tab.texts(css(".lines li"))[5] == was_moved and tab.is_enabled("Add 1 day")
}

test "a date that a day has left can be pasted with other figures, or typed with any" {
  tab = open_misdated()
  correct(tab, "Feb 27", day_of(february(27), (640, 25), (640, 38)))
  preview_paste(tab, "2026-02-27,640,26,640,38")
  expect tab.texts(css(".lines span")) == ["Feb 27, 2026: A 26 of 640, B 38 of 640"]
  tab.click("Add 1 day")
  tab.click("Undo Feb 27")

  tab.type("Date", "2026-02-27")
  type_figures(tab, (640, 25), (640, 38))
  tab.click("Add day")
  expect saved_dates(tab)[0] == "2026-02-27"
  show_next_mornings_sheet(tab)
  expect tab.texts(css(".lines span"))[5] == "Feb 27, 2026 is already in the diary."
}

test "an Undo forgets its own rows, and not one that was moved before it" {
  tab = open_days([])
  paste_days(tab, [day_of(february(26), (640, 27), (640, 33))])
  correct(tab, "Feb 26", day_of(february(27), (640, 27), (640, 33)))
  enter_day(tab, 28, (640, 20), (640, 30))
  tab.click("Undo Feb 28")

  preview_paste(tab, "2027-02-26,640,27,640,33\n2027-02-28,640,20,640,30")
  expect tab.texts(css(".lines span")) == [
    "Feb 26, 2027 was moved to Feb 27, 2027, so it's left out.",
    "Feb 28, 2027: A 20 of 640, B 30 of 640",
  ]
  expect tab.is_enabled("Add 1 day")
}
