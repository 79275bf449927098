import random { Rng }
import test_tabs { BrowserTab, css }
import ../rules/day { Day }
import ../rules/plan { Plan }
import ../rules/samples { day_of, february, steady }
import ../rules/textbook
import ../rules/verdict { Verdict }
import ../steps { banner, correct, enter_day, exclude, headline, open_days, paste_days }

with test_tabs

// Files these days, follows the verdict's warnings all the way, and returns the history's marks.
fn marks_after_filing(days: [Day], reached: Verdict) -> List<Text> {
  tab = open_days(days)
  expect tab.attribute(css(".verdict"), "data-verdict") == reached.name
  warnings = tab.texts(css(".verdict .warning"))

  tab.click("Finish")
  expect tab.texts(css("dialog .warning")) == warnings

  tab.click("File it")
  tab.reload()
  expect tab.texts(css(".verdict .warning")) == warnings.map(
    it => it.replace(" Check it for a typo.", "").replace(" Enter each day's own figures.", "")
  )

  tab.click("History")
  marks = tab.texts(css("td:has(.outcome) .doubt"))
  expect marks.size == warnings.size
  tab.close()
  marks
}

fn days_for(reached: Verdict) -> List<Day> {
  match reached {
    :check_split => steady(7, (3000, 120), (1000, 40))
    :first_week => steady(4, (1000, 40), (1000, 44))
    :keep_going => steady(7, (1000, 40), (1000, 44))
    :switch_to_b => steady(7, (1000, 40), (1000, 60))
    :keep_a => steady(7, (1000, 60), (1000, 40))
  }
}

test "whatever the outcome, each warning is repeated, outlasts filing and is marked" {
  reached = each(Verdict.all)
  slip_count = each(0..=2)
  has_exclusion = each(false, true)

  // The slips are too small to change the verdict, and the excluded day would undo either win.
  slips = [day_of(february(8), (40, 2), (40, 25)), day_of(february(9), (40, 25), (40, 2))]
  var days = days_for(reached) + slips[..slip_count]
  if has_exclusion {
    (a, b) = if reached == :keep_a { (0, 900) } else { (900, 0) }
    days.push(Day { ..day_of(february(10), (1000, a), (1000, b)), excluded_for: "Odd" })
  }

  marks = marks_after_filing(days, reached)
  expect marks.has("unusual figure") == (slip_count > 0)
  expect marks.has("rests on excluded days")
    == (has_exclusion and reached is :switch_to_b | :keep_a)
}

const totals_warning = "These look like running totals. Enter each day's own figures."

// From February 22, the totals so far of days that each had A 640, 27 and B 640, 31.
fn totals_so_far() -> List<Day> {
  List.filled_by(
    7,
    i => day_of(february(22 + i), (640 * (i + 1), 27 * (i + 1)), (640 * (i + 1), 31 * (i + 1))),
  )
}

test "running totals are queried from the fifth day, typed or pasted, and for good" {
  tab = open_days([])
  is_typed = each(false, true)
  for day in totals_so_far() {
    if is_typed {
      enter_day(tab, day.date.day, (day.a.visitors, day.a.signups), (day.b.visitors, day.b.signups))
    } else {
      paste_days(tab, [day])
    }

    expect tab.texts(css(".warning")).join("|")
      == if day.date.day < 26 { "" } else { totals_warning }
  }

  expect banner(tab) == ["Stop and switch to B", "Likely range for B against A: 0% to +30%"]
  tab.click("Finish and file it")
  expect tab.texts(css("dialog .warning")) == [totals_warning]
  tab.click("File it")
  expect tab.texts(css(".verdict .warning")) == ["These look like running totals."]
  tab.click("History")
  expect tab.texts(css(".outcome, .doubt")) == ["B won", "looks like totals"]
}

test "the warning goes once each day has its own figures" {
  tab = open_days(totals_so_far())
  expect tab.texts(css(".verdict .warning")) == [totals_warning]
  for number in 22..=28 {
    correct(tab, "Feb {number}", day_of(february(number), (640, 27), (640, 31)))
  }

  expect banner(tab) == ["Keep going", "Likely range for B against A: −11% to +43%"]
  expect not tab.is_visible(css(".warning"))
}

test "one figure that falls ends the warning, unless its day is excluded" {
  tab = open_days(totals_so_far())
  correct(tab, "Feb 25", day_of(february(25), (2560, 80), (2560, 124)))
  expect not tab.is_visible(totals_warning)
  exclude(tab, "Feb 25")
  expect tab.is_visible(totals_warning)
}

// The totals so far of days that are busy or quiet, and may have nothing for a version. Some dates
// are missed, and some have an excluded day whose figures fit nowhere.
fn draw_totals(edit rng: Rng, count: Int) -> List<Day> {
  var days = List<Day>(), a = (0, 0), b = (0, 0)
  (a_rate, b_rate) = (rng.below(10), rng.below(10))
  for number in 1..=count {
    if rng.below(3) == 0 {
      days.push(Day { ..day_of(february(2 * number - 1), (9, 1), (9, 1)), excluded_for: "Odd" })
    }

    visitors = if rng.below(3) == 0 { 1 } else { rng.below(2000) + 1 }
    to_b = (visitors + rng.below(2)) / 2
    a = (a.0 + visitors - to_b, a.1 + (visitors - to_b) * a_rate / 100)
    b = (b.0 + to_b, b.1 + to_b * b_rate / 100)
    days.push(day_of(february(2 * number), a, b))
  }

  days
}

test "whatever the days were, five or more of their running totals are marked as such" {
  set_time_limit(120s)
  count = each(4, 5, 7, 12)
  var rng = random.new(each(0..4) + 10 * count)
  days = draw_totals(edit rng, count)
  marks = marks_after_filing(days, textbook.ending(Plan { lift: 20 }, days))
  expect marks.has("looks like totals") == (count >= 5)
}

test "a win that comes from a slipped digit is queried until it's corrected" {
  tab = open_days(steady(7, (500, 25), (500, 27)))
  enter_day(tab, 8, (500, 25), (500, 270))
  expect tab.texts(css(".typo"))
    == ["B's 270 of 500 on Feb 8 is far from its usual rate. Check it for a typo."]

  correct(tab, "Feb 8", day_of(february(8), (500, 25), (500, 27)))
  expect headline(tab) == "Keep going" and not tab.is_visible(css(".typo"))
}

test "of several figures that look mistyped, the latest is named" {
  slips = [day_of(february(6), (500, 250), (500, 27)), day_of(february(7), (500, 25), (500, 270))]
  expect open_days(steady(5, (500, 25), (500, 27)) + slips).texts(css(".typo")) == [
    "B's 270 of 500 on Feb 7 is far from its usual rate. Check it for a typo. That's one of 2 such figures.",
  ]
}

test "a win from a mistyped figure is queried as it's filed, and for good" {
  var days = steady(7, (640, 27), (640, 27))
  days[3] = day_of(february(4), (640, 27), (640, 270))
  tab = open_days(days)
  tab.click("Finish and file it")
  expect tab.texts(css("dialog .warning"))
    == ["B's 270 of 640 on Feb 4 is far from its usual rate. Check it for a typo."]

  tab.click("File it")
  expect headline(tab) == "B won"
  expect tab.texts(css(".verdict .warning"))
    == ["B's 270 of 640 on Feb 4 is far from its usual rate."]

  tab.click("History")
  expect tab.texts(css(".outcome, .doubt, .measured")) == ["B won", "unusual figure", "+128.6%"]
}

test "she's warned when a winner rests on an excluded day" {
  days = steady(14, (500, 25), (500, 30))
  expect not open_days(days).is_visible(css(".verdict .warning"))
  unwanted = Day { ..day_of(february(15), (500, 40), (500, 20)), excluded_for: "A bad day" }
  expect open_days(days + [unwanted]).is_visible(css(".verdict .warning"))
}

fn open_win_without(a: (day.Count, day.Count), b: (day.Count, day.Count)) -> BrowserTab {
  open_days(
    steady(7, (640, 25), (640, 35)) + [Day { ..day_of(february(8), a, b), excluded_for: "Odd" }]
  )
}

test "a win that rests on an excluded day is queried as it's filed, and marked in the history" {
  tab = open_win_without((640, 45), (640, 20))
  tab.click("Finish and file it")
  expect tab.texts(css("dialog .warning")) == [
    "With the excluded days counted, the path wouldn't be past this line. Be sure of your reasons for leaving them out.",
  ]

  tab.click("File it")
  tab.click("History")
  expect tab.texts(css(".outcome, .doubt, .measured"))
    == ["B won", "rests on excluded days", "+40.0%"]
}

test "a mistyped day that's excluded casts no doubt on a win that doesn't need it gone" {
  tab = open_win_without((640, 25), (640, 350))
  tab.click("Finish and file it")
  expect not tab.is_visible(css("dialog .warning"))
  tab.click("File it")
  tab.click("History")
  expect tab.texts(css(".outcome, .doubt, .measured")) == ["B won", "+40.0%"]
}

test "a winner isn't queried if it took excluding ordinary days to clear the split" {
  tab = open_days(steady(14, (672, 26), (628, 36), from: february(15)))
  expect banner(tab)[0] == "Check the traffic split"
  for number in 15..=20 { exclude(tab, "Feb {number}") }
  expect banner(tab) == ["Stop and switch to B", "Likely range for B against A: +18% to +81%"]
  expect not tab.is_visible(css(".warning"))
}

test "all three warnings can come at once, and the history marks them in an order of its own" {
  var days = totals_so_far()
  days[6] = day_of(february(28), (4480, 189), (4480, 2170))
  tab = open_days(
    days + [Day { ..day_of(february(21), (5000, 2500), (5000, 0)), excluded_for: "Odd" }]
  )
  warnings: List<Text> = [
    "With the excluded days counted, the path wouldn't be past this line. Be sure of your reasons for leaving them out.",
    "B's 2,170 of 4,480 on Feb 28 is far from its usual rate. Check it for a typo.",
    totals_warning,
  ]
  expect banner(tab) == ["Stop and switch to B", "Likely range for B against A: +231% to +318%"]
  expect tab.texts(css(".verdict .warning")) == warnings
  tab.click("Finish and file it")
  expect tab.texts(css("dialog .warning")) == warnings

  for control in ["File it", "History"] { tab.click(control) }
  expect tab.texts(css(".doubt"))
    == ["unusual figure", "rests on excluded days", "looks like totals"]
}
