// The limit on the wait, from the advice to the history.
import test_tabs { BrowserTab, css }
import ./rules/samples { day_of, february, steady }
import ./steps { banner, correct, detail, enter_day, exclude, finish_experiment, open_days }

with test_tabs

fn change_limit(tab: BrowserTab, typed: Str) {
  tab.click("Change the limit")
  tab.type(css("#limit"), typed)
  tab.click("Save")
}

const close_days = steady(14, (640, 27), (640, 30))

test "time's up on the day that the limit is reached" {
  tab = open_days(close_days[..13], limit: 14)
  expect banner(tab) == ["Keep going", "Likely range for B against A: −8% to +31%"]
  expect detail(tab).ends_with("if they're the same. Your limit is 1 day away.")
  expect not tab.is_visible("Finish and file it")

  enter_day(tab, 14, (640, 27), (640, 30))
  expect banner(tab) == ["Time's up", "Likely range for B against A: −7% to +30%"]
  expect detail(tab)
    == "There's no winner after 14 days. Weigh the range and choose, or try a bolder change."
  expect tab.is_visible("Finish and file it")
}

test "when time's up, she's only told to weigh a range if there is one" {
  tab = open_days(steady(7, (40, 1), (40, 1), from: february(22)), limit: 7)
  expect banner(tab) == ["Time's up", "Too few sign-ups for a range."]
  expect detail(tab) == "There's no winner after 7 days. Try a bolder change."
  expect tab.texts(css(".entry p")) == ["You've reached your limit. Finish, or go on tomorrow."]
  tab.close()

  busier = open_days(steady(7, (40, 1), (40, 3), from: february(22)), limit: 7)
  expect banner(busier)[1].starts_with("Likely range for B against A: ")
  expect detail(busier)
    == "There's no winner after 7 days. Weigh the range and choose, or try a bolder change."
}

test "the up-to-date card only mentions the limit while time's up" {
  tomorrow = "Come back tomorrow morning with today's figures."
  for (first, b, wanted) in [
    (23, (640, 27), tomorrow),
    (22, (640, 27), "You've reached your limit. Finish, or go on tomorrow."),
    (21, (640, 27), "You've reached your limit. Finish, or go on tomorrow."),
    (22, (640, 50), "You have a verdict, so there's no need for more days."),
    (22, (300, 12), tomorrow),
  ] {
    tab = open_days(steady(29 - first, (640, 25), b, from: february(first)), limit: 7)
    expect tab.texts(css(".entry p")) == [wanted]
    tab.close()
  }
}

test "an excluded day doesn't count toward the limit" {
  tab = open_days(close_days, limit: 14)
  exclude(tab, "Feb {each(1, 8, 14)}")
  expect banner(tab) == ["Keep going", "Likely range for B against A: −8% to +31%"]
  expect detail(tab).ends_with("Your limit is 1 day away.")
}

test "filed while time's up, it's out of time for good" {
  tab = open_days(close_days, limit: 14)
  tab.click("Finish and file it")
  expect tab.is_visible(
    "It will go into the history as “Out of time”, and its days can't be changed after that."
  )

  tab.click("File it")
  expect banner(tab) == ["Out of time", "Likely range for B against A: −7% to +30%"]
  expect detail(tab) == "It reached its limit with the path between the lines."
  for control in ["Finish and file it", "Change the limit"] { expect not tab.is_visible(control) }

  for control in ["More", "Edit"] { tab.click(control) }
  expect not tab.is_visible(css("#limit"))
  for control in ["Save", "History"] { tab.click(control) }
  expect tab.texts(css(".outcome, .measured, .ends")) == ["Out of time", "+11.1%", "−7% to +30%"]
  expect tab.is_visible("1 finished experiment: 1 with no verdict.")
}

test "filed before the limit, it has no verdict" {
  tab = open_days(close_days, limit: 15)
  finish_experiment(tab)
  expect banner(tab)[0] == "No verdict"
  expect detail(tab) == "It ended with the path between the lines, so it shows nothing either way."
}

test "she can go on past the limit or move it, and a line that's reached later still wins" {
  tab = open_days(close_days, limit: 14)
  enter_day(tab, 15, (640, 20), (640, 50))
  expect banner(tab) == ["Time's up", "Likely range for B against A: −1% to +38%"]
  expect detail(tab).starts_with("There's no winner after 15 days.")
  chart = tab.attribute(css(".chart polyline"), "points")

  change_limit(tab, "21")
  expect banner(tab) == ["Keep going", "Likely range for B against A: −1% to +38%"]
  expect detail(tab).ends_with("Your limit is 6 days away.")
  expect tab.texts(css(".plan-summary dt"))
    == ["Switch to B at 20 to 1", "Keep A at 10 to 1 against"]
  expect tab.attribute(css(".chart polyline"), "points") == chart

  change_limit(tab, "14")
  correct(tab, "Feb 15", day_of(february(15), (640, 20), (640, 51)))
  expect banner(tab) == ["Stop and switch to B", "Likely range for B against A: 0% to +38%"]
}

test "a limit doesn't hide a flagged split" {
  tab = open_days(
    steady(7, (640, 25), (640, 35)) + [day_of(february(8), (900, 30), (300, 15))],
    limit: 7,
  )
  expect banner(tab) == ["Check the traffic split", "No range while the split is flagged."]
  expect not tab.is_visible("Finish and file it")

  finish_experiment(tab)
  tab.click("History")
  expect tab.texts(css(".outcome, .measured, .ends")) == ["No verdict", "split flagged"]
}

test "only advice to keep going counts down, and it does in the first week too" {
  for (days, left) in [
    (steady(4, (640, 27), (640, 30)), " Your limit is 10 days away."),
    (steady(6, (1000, 30), (1000, 60)), " Your limit is 8 days away."),
    (steady(11, (500, 0), (500, 0)), " Your limit is 3 days away."),
    (steady(0, (1, 0), (1, 0)), ""),
    (steady(7, (1000, 30), (1000, 60)), ""),
    (steady(7, (1000, 60), (1000, 30)), ""),
    (steady(7, (3000, 30), (1000, 60)), ""),
  ] {
    tab = open_days(days, limit: 14)
    limited = detail(tab)
    if not days.is_empty() { change_limit(tab, "") }
    expect limited == detail(tab) + left
    tab.close()
  }
}
