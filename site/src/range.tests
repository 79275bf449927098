// The likely range, from the verdict to the history.
import test_tabs { BrowserTab, css }
import ./rules/plan { Plan }
import ./rules/samples { day_of, february, steady }
import ./steps { banner, detail, enter_day, exclude, finish_experiment, open_days }

with test_tabs

// Files the experiment, checks that its screen keeps the range, and returns its row in the history.
fn filed_row(tab: BrowserTab) -> List<Text> {
  range = tab.texts(css(".range"))
  finish_experiment(tab)
  expect tab.texts(css(".range")) == range
  tab.click("History")
  tab.texts(css(".outcome, .measured, .ends"))
}

test "a win has a range from the seventh day, and keeps it when it's filed" {
  tab = open_days(steady(6, (640, 25), (640, 35)))
  expect banner(tab) == ["Keep going", "No range before a full week."]
  enter_day(tab, 7, (640, 25), (640, 35))
  expect banner(tab) == ["Stop and switch to B", "Likely range for B against A: +9% to +74%"]
  expect filed_row(tab) == ["B won", "+40.0%", "+9% to +74%"]
}

test "a careful plan has a wider range" {
  tab = open_days(steady(7, (640, 25), (640, 35)), planned: Plan { lift: 20, caution: :careful })
  expect banner(tab) == ["Stop and switch to B", "Likely range for B against A: 0% to +81%"]
}

test "there's no range before a full week, in the history either" {
  expect banner(open_days([])) == ["Ready for the first day", "No range before a full week."]
  expect filed_row(open_days(steady(6, (640, 25), (640, 35)))) == ["No verdict", "+40.0%"]
}

test "A is kept when the range comes down to the stated improvement" {
  tab = open_days(steady(10, (640, 27), (640, 27)))
  expect banner(tab) == ["Keep going", "Likely range for B against A: −20% to +21%"]
  enter_day(tab, 11, (640, 27), (640, 27))
  expect banner(tab) == ["Stop and keep A", "Likely range for B against A: −19% to +20%"]
  expect detail(tab).ends_with("B's sign-up rate was about the same as A's.")
}

test "there's no range while the split is flagged" {
  days = steady(7, (640, 25), (640, 35)) + [day_of(february(8), (900, 30), (300, 15))]
  filed = open_days(days)
  expect banner(filed) == ["Check the traffic split", "No range while the split is flagged."]
  expect filed_row(filed) == ["No verdict", "split flagged"]

  mended = open_days(days)
  exclude(mended, "Feb 8")
  expect banner(mended) == ["Stop and switch to B", "Likely range for B against A: +9% to +74%"]
}

test "with few sign-ups, the range gives the ends that it has" {
  none_yet = open_days(steady(7, (40, 1), (40, 1)))
  expect banner(none_yet) == ["Keep going", "Too few sign-ups for a range."]
  expect filed_row(none_yet) == ["No verdict", "0.0%"]

  for (a, b, outcome, figure, ends) in [
    (1, 3, "No verdict", "+200.0%", "−83% or more"),
    (3, 1, "No verdict", "−66.7%", "−100% to +158%"),
    (0, 9, "B won", "–", "+158% or more"),
  ] {
    tab = open_days(steady(7, (40, a), (40, b)))
    expect tab.is_visible("Likely range for B against A: {ends}")
    expect filed_row(tab) == [outcome, figure, ends]
  }
}

test "the range allows for an uneven split" {
  tab = open_days(steady(7, (900, 36), (100, 6)), planned: Plan { lift: 20, share_b: 10 })
  expect tab.is_visible("Likely range for B against A: −22% to +125%")
}

test "the range goes day by day, so the totals' figure can fall outside it" {
  days = List.filled_by(8, i => {
    if i % 2 == 0 {
      day_of(february(i + 1), (555, 333), (445, 295))
    } else {
      day_of(february(i + 1), (445, 9), (555, 12))
    }
  })

  tab = open_days(days, planned: Plan { lift: 10 })
  expect banner(tab) == ["Stop and switch to B", "Likely range for B against A: 0% to +21%"]
  expect filed_row(tab) == ["B won", "−10.2%", "0% to +21%"]
}

test "the ends are under the figure in the history, on a phone too" {
  tab = open_days(steady(7, (640, 25), (640, 35)))
  expect filed_row(tab).size == 3
  for width in [1280, 320] {
    tab.resize(width, 800)
    (figure, ends) = (tab.bounding_box(css(".measured")), tab.bounding_box(css(".ends")))
    expect ends.y >= figure.y + figure.height and ends.x == figure.x
    expect 0.0 <= ends.x < ends.x + ends.width <= F64(width)
  }
}
