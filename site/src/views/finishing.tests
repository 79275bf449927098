import test_tabs { css, open_tab, role }
import ../rules/samples { day_of, february, steady }
import ../steps { finish_experiment, headline, open_days, open_experiment, type_figures }

with test_tabs

test "a winner is filed with a note, and its days are closed" {
  tab = open_days(steady(7, (1000, 30), (1000, 60)))
  expect tab.is_visible("Add day") and tab.is_visible("Exclude Feb 1")
  tab.click("Finish and file it")
  expect tab.has_text(css("dialog"), "as “B won”")
  tab.type("What did you learn?", " Short is better. ")
  tab.click("File it")
  tab.reload()
  expect headline(tab) == "B won"
  expect tab.texts(css("hgroup p")) == ["7 days from Feb 1, 2027 · finished Mar 1, 2027"]
  expect tab.texts(css("blockquote")) == ["Short is better."]
  for control in ["Add day", "Exclude Feb 1", "Finish"] { expect not tab.is_visible(control) }

  tab.click("Edit the note")
  tab.type(css("textarea"), "Much better.")
  tab.click("Save the note")
  expect tab.texts(css("blockquote")) == ["Much better."]
}

test "finishing early, or with a flagged split, doesn't make a winner" {
  early = steady(6, (1000, 30), (1000, 60))
  for days in [early, early + [day_of(february(7), (3000, 30), (1000, 60))]] {
    tab = open_days(days)
    expect not tab.is_visible("Finish and file it")
    tab.click("Finish")
    expect tab.is_visible("Finish without a verdict?")
    tab.click("File it")
    expect headline(tab) == "No verdict"
  }
}

test "she can think better of finishing" {
  tab = open_days(steady(2, (100, 3), (100, 6)))
  tab.click("Finish")
  tab.click("Keep it running")
  expect headline(tab) == "Keep going" and not tab.is_visible(role(:dialog))
}

test "finishing in one tab closes the entry form in another" {
  tab = open_days(steady(2, (100, 3), (100, 6)))
  other = open_tab("/?experiment=headline")
  type_figures(other, (100, 5), (100, 5))
  finish_experiment(tab)
  expect headline(other) == "No verdict" and not other.is_visible("Add day")
}

test "an experiment is only deleted after a yes" {
  tab = open_experiment()
  tab.click("More")
  tab.click("Delete")
  tab.click("Cancel")
  expect tab.texts(css("h1")) == ["Headline"]

  address = tab.address()
  tab.click("More")
  tab.click("Delete")
  tab.click("Delete it")
  expect tab.address() != address
  tab.visit(address)
  expect tab.is_visible("That experiment isn't here")
}
