import test_tabs { BrowserTab, css, open_tab, role }
import ../rules/day { Day }
import ../steps { february, open_days, open_experiment, steady, type_figures }

with test_tabs

fn headline(tab: BrowserTab) -> Text { tab.texts(css(".verdict h2")).join("") }

test "a winner is filed with a note, and its days are closed" {
  tab = open_days(steady(7, (1000, 30), (1000, 60)))
  expect tab.is_visible("Add day") and tab.is_visible("Exclude Feb 1")
  tab.click("Finish and file it")
  expect tab.has_text(css("dialog"), "as “B won”")
  tab.type("What did you learn?", " Short is better. ")
  tab.click("File it")
  tab.reload()
  expect headline(tab) == "B won"
  expect tab.texts(css("hgroup p")) == ["7 days from Feb 1, 2027 · finished Mar 1, 2027"]
  expect tab.texts(css("blockquote")) == ["Short is better."]
  for control in ["Add day", "Exclude Feb 1", "Finish"] { expect not tab.is_visible(control) }

  tab.click("Edit the note")
  tab.type(css("textarea"), "Much better.")
  tab.click("Save the note")
  expect tab.texts(css("blockquote")) == ["Much better."]
}

test "finishing early, or with a flagged split, doesn't make a winner" {
  early = steady(6, (1000, 30), (1000, 60))
  for days in [early, early + [february(7, (3000, 30), (1000, 60))]] {
    tab = open_days(days)
    expect not tab.is_visible("Finish and file it")
    tab.click("Finish")
    expect tab.is_visible("Finish without a verdict?")
    tab.click("File it")
    expect headline(tab) == "No verdict"
  }
}

test "she can think better of finishing" {
  tab = open_days(steady(2, (100, 3), (100, 6)))
  tab.click("Finish")
  tab.click("Keep it running")
  expect headline(tab) == "Keep going" and not tab.is_visible(role(:dialog))
}

test "finishing in one tab closes the entry form in another" {
  tab = open_days(steady(2, (100, 3), (100, 6)))
  other = open_tab("/?experiment=one")
  type_figures(other, (100, 5), (100, 5))
  tab.click("Finish")
  tab.click("File it")
  expect headline(other) == "No verdict" and not other.is_visible("Add day")
}

test "an experiment is only deleted after a yes" {
  tab = open_experiment()
  tab.click("More")
  tab.click("Delete")
  tab.click("Cancel")
  expect tab.texts(css("h1")) == ["Headline"]

  address = tab.address()
  tab.click("More")
  tab.click("Delete")
  tab.click("Delete it")
  expect tab.address() != address
  tab.visit(address)
  expect tab.is_visible("That experiment isn't here")
}

test "a win from a mistyped figure is queried as it's filed, and for good" {
  var days = steady(7, (640, 27), (640, 27))
  days[3] = february(4, (640, 27), (640, 270))
  tab = open_days(days)
  tab.click("Finish and file it")
  expect tab.texts(css("dialog .warning"))
    == ["B's 270 of 640 on Feb 4 is far from its usual rate. Check it for a typo."]

  tab.click("File it")
  expect headline(tab) == "B won"
  expect tab.texts(css(".verdict .warning"))
    == ["B's 270 of 640 on Feb 4 is far from its usual rate."]

  tab.click("History")
  expect tab.texts(css(".outcome, .doubt, .measured")) == ["B won", "unusual figure", "+128.6%"]
}

fn open_win_without(a: (day.Count, day.Count), b: (day.Count, day.Count)) -> BrowserTab {
  open_days(steady(7, (640, 25), (640, 35)) + [Day { ..february(8, a, b), excluded_for: "Odd" }])
}

test "a win that rests on an excluded day is queried as it's filed, and marked in the history" {
  tab = open_win_without((640, 45), (640, 20))
  tab.click("Finish and file it")
  expect tab.texts(css("dialog .warning")) == [
    "With the excluded days counted, the path wouldn't be past this line. Be sure of your reasons for leaving them out.",
  ]

  tab.click("File it")
  tab.click("History")
  expect tab.texts(css(".outcome, .doubt, .measured"))
    == ["B won", "rests on excluded days", "+40.0%"]
}

test "a mistyped day that's excluded casts no doubt on a win that doesn't need it gone" {
  tab = open_win_without((640, 25), (640, 350))
  tab.click("Finish and file it")
  expect not tab.is_visible(css("dialog .warning"))
  tab.click("File it")
  tab.click("History")
  expect tab.texts(css(".outcome, .doubt, .measured")) == ["B won", "+40.0%"]
}
