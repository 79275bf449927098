import test_tabs { BrowserTab, css, open_tab, role }
import ../rules/plan { Plan }
import ../rules/samples { date_of, day_of, february, steady }
import ../steps { correct, enter_day, exclude, headline, open_days, scores }

with test_tabs

fn open_three_days() -> BrowserTab {
  open_days([
    day_of(february(1), (1000, 50), (1000, 60)),
    day_of(february(2), (3000, 45), (1000, 50)),
    day_of(february(3), (1000, 60), (1000, 50)),
  ])
}

fn in_dialog(label: Str) -> Text { css("dialog [aria-label='{label}']") }

test "the log shows each day, newest first" {
  tab = open_three_days()
  expect tab.texts(css(".day")) == ["Wednesday, Feb 3", "Tuesday, Feb 2", "Monday, Feb 1"]
  expect tab.texts(css("td .version-a"))
    == ["60 of 1,000 6.00%", "45 of 3,000 1.50%", "50 of 1,000 5.00%"]
  expect tab.texts(css("td .version-b"))
    == ["50 of 1,000 5.00%", "50 of 1,000 5.00%", "60 of 1,000 6.00%"]
  expect tab.texts(css(".share")) == ["50.0%", "lopsided 25.0%", "50.0%"]

  // The days are worth 0.4552, 4.4810 and −1.3680.
  expect tab.texts(css(".so-far")) == ["35 to 1 for B", "139 to 1 for B", "1.5 to 1 for B"]
}

test "excluding a day takes it from both versions, and including it brings it back" {
  tab = open_three_days()
  exclude(tab, "Feb 2", reason: "A bot")
  tab.reload()
  expect scores(tab) == ["110 of 2,000 signed up", "110 of 2,000 signed up"]
  expect tab.texts(css(".reason")) == ["Excluded: A bot"]
  expect tab.texts(css(".so-far")) == ["2.4 to 1 against B", "–", "1.5 to 1 for B"]
  expect headline(tab) == "Keep going"

  tab.click("Include Feb 2")
  expect scores(tab) == ["155 of 5,000 signed up", "160 of 3,000 signed up"]
  expect headline(tab) == "Check the traffic split"
}

test "an exclusion needs a reason, and one that's canceled leaves no trace" {
  tab = open_three_days()
  exclude(tab, "Feb 2", reason: "  ")
  expect tab.texts(role(:alert)) == ["Say what went wrong that day."]
  tab.type("What went wrong?", "A bot")
  tab.press("escape")
  expect tab.count(css(".reason")) == 0
  tab.click("Exclude Feb 1")
  expect tab.value("What went wrong?") == ""
}

test "a typo can be corrected" {
  tab = open_three_days()
  tab.click("Correct Feb 2")
  expect tab.value(in_dialog("A visitors")) == "3000"
  tab.type(in_dialog("A visitors"), "1,030")
  tab.click("Save the correction")
  expect not tab.is_visible(role(:dialog))
  expect scores(tab) == ["155 of 3,030 signed up", "160 of 3,000 signed up"]
}

test "a day can be moved to a free date, but not onto another" {
  tab = open_three_days()
  tab.click("Correct Feb 1")
  tab.type(css("dialog [type=date]"), "2027-02-03")
  tab.click("Save the correction")
  expect tab.texts(role(:alert)) == ["Feb 3 is already in the diary."]
  tab.type(css("dialog [type=date]"), "2027-02-04")
  tab.click("Save the correction")
  expect tab.texts(css(".day")) == ["Thursday, Feb 4", "Wednesday, Feb 3", "Tuesday, Feb 2"]

  // Its old date is free again, and no dialog is waiting there.
  enter_day(tab, 1, (100, 5), (100, 5))
  expect not tab.is_visible(css("dialog"))
}

test "a correction doesn't undo an exclusion that another tab made meanwhile" {
  tab = open_three_days()
  tab.click("Correct Feb 2")
  exclude(open_tab("/"), "Feb 2", reason: "A bot")
  tab.click("Save the correction")
  expect tab.texts(css(".reason")) == ["Excluded: A bot"]
}

test "a long log is shown a page at a time" {
  tab = open_days(steady(28, (100, 5), (100, 5)))
  expect tab.count(css(".day")) == 25
  tab.click("Next page")
  expect tab.texts(css(".day")).last() == "Monday, Feb 1"
}

test "a day from another year says so" {
  tab = open_days(steady(2, (100, 5), (100, 5), from: date_of(2026, 12, 31)))
  expect tab.texts(css(".day")) == ["Friday, Jan 1", "Thursday, Dec 31, 2026"]
}

test "under an uneven plan, it's the even day that's lopsided, in the log and on the chart" {
  days = steady(2, (800, 40), (200, 10)) + [day_of(february(3), (500, 25), (500, 25))]
  tab = open_days(days, planned: Plan { lift: 20, share_b: 20 })
  expect tab.texts(css(".share")) == ["lopsided 50.0%", "20.0%", "20.0%"]
  expect (tab.count(css(".dot.lopsided")), tab.count(css(".dot.lopsided.latest"))) == (1, 1)
}

test "an excluded day is struck out for both versions, and is no longer called lopsided" {
  tab = open_three_days()
  expect (tab.count(css(".struck")), tab.count(css(".dot.lopsided"))) == (0, 1)
  exclude(tab, "Feb 2", reason: "A bot")
  expect tab.texts(css(".struck")) == ["45 of 3,000 1.50%", "50 of 1,000 5.00%", "25.0%"]
  expect tab.count(css(".dot.lopsided")) == 0
  expect tab.texts(css(".legend span")) == ["excluded"]
}

test "a dialog for a day that another tab has moved stays open, and says so" {
  tab = open_three_days()
  tab.click("Exclude Feb 1")
  tab.type("What went wrong?", "A bot")

  other = open_tab("/")
  correct(other, "Feb 1", day_of(february(4), (1000, 50), (1000, 60)))

  expect tab.is_visible(css("dialog"))
  tab.click("Exclude from both")
  expect tab.texts(role(:alert)) == ["That day has been moved in another tab."]
  expect tab.value("What went wrong?") == "A bot"
}
