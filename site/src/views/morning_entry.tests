import test_tabs { css, open_blank_tab, open_tab, role, wait }
import ../steps {
  enter_day, open_experiment, preview_paste, scores, start_experiment, type_figures,
}

with test_tabs

test "the form asks for yesterday, and then has nothing to ask until tomorrow" {
  set_time_limit(120s)
  tab = open_experiment()
  expect tab.texts(css(".entry h2")) == ["Yesterday's figures"]
  expect tab.value("Date") == "2027-02-28"
  type_figures(tab, (800, 30), (750, 36))
  expect tab.texts(css(".tally small")) == ["3.75%", "4.80%"]
  tab.click("Add day")
  expect tab.texts(css(".entry h2")) == ["You're up to date"]

  wait(15h + 1m)
  expect tab.value("Date") == "2027-03-01"
  expect tab.value("A visitors") == ""
}

test "yesterday is by her own clock" {
  tab = open_blank_tab()
  tab.set_time_zone("Pacific/Honolulu")
  start_experiment(tab, "Headline")
  expect tab.value("Date") == "2027-02-27"
}

test "after a weekend away, the form goes through the missed days" {
  tab = open_experiment()
  enter_day(tab, 25, (100, 5), (100, 5))
  expect tab.texts(css(".entry h2")) == ["Friday, Feb 26, 3 days ago"]
  type_figures(tab, (100, 5), (100, 5))
  tab.click("Add day")
  expect tab.value("Date") == "2027-02-27"
  expect tab.is_focused("A visitors")
}

test "earlier days can be filled in, going backward past those that are there" {
  tab = open_experiment()
  enter_day(tab, 26, (100, 5), (100, 5))
  enter_day(tab, 28, (100, 5), (100, 5))
  tab.click("Add an earlier day")
  expect tab.value("Date") == "2027-02-27"
  type_figures(tab, (100, 5), (100, 5))
  tab.click("Add day")
  expect tab.value("Date") == "2027-02-25"
  tab.type("A visitors", "12")
  tab.click("Close")
  expect tab.is_visible("You're up to date")
}

test "midnight doesn't change the date under a half-filled form" {
  set_time_limit(120s)
  tab = open_experiment()
  tab.type("A visitors", "800")
  wait(16h)
  expect (tab.value("Date"), tab.value("A visitors")) == ("2027-02-28", "800")
}

test "a mistake is explained, and what was typed stays" {
  tab = open_experiment()
  tab.click("Add day")
  expect tab.texts(role(:alert)) == ["Enter A's visitors as a whole number, up to a billion."]
  type_figures(tab, (100, 5), (5, 100))
  tab.click("Add day")
  expect tab.texts(role(:alert)) == ["B has more sign-ups than visitors."]
  tab.type("B sign-ups", "4.5")
  tab.click("Add day")
  expect tab.texts(role(:alert)) == ["Enter B's sign-ups as a whole number, or 0 for none."]
  expect tab.value("A visitors") == "100"

  enter_day(tab, 20, (0, 0), (0, 0))
  expect tab.texts(role(:alert)) == ["Neither version had a visitor, so leave this day out."]
}

test "a day needs a date that's over" {
  tab = open_experiment()
  type_figures(tab, (100, 5), (100, 5))
  tab.type("Date", "2027-03-01")
  tab.click("Add day")
  expect tab.texts(role(:alert)) == ["Mar 1 isn't over yet. Enter it the morning after."]
  tab.type("Date", "")
  tab.click("Add day")
  expect tab.texts(role(:alert)) == ["Choose the day's date."]
}

test "two tabs can't both enter yesterday" {
  tab = open_experiment()
  other = open_tab("/")
  type_figures(tab, (100, 5), (100, 5))
  type_figures(other, (100, 5), (100, 5))
  tab.click("Add day")
  other.click("Add day")
  expect other.texts(role(:alert)) == ["Feb 28 is already in the diary."]
}

test "four figures that are pasted into one field fill them all" {
  tab = open_experiment()
  tab.paste("A visitors", "1,204\t50\t1,190\t61")
  tab.click("Add day")
  expect scores(tab) == ["50 of 1,204 signed up", "61 of 1,190 signed up"]
}

test "two counts that are pasted into a field aren't torn into four at their commas" {
  tab = open_experiment()
  type_figures(tab, (1, 1), (11_950, 480))
  tab.paste("A visitors", "12,005\n11,008")
  expect ["A sign-ups", "B visitors", "B sign-ups"].map(label => tab.value(label))
    == ["1", "11950", "480"]
}

test "640.000 is refused in the form, in a correction and in a pasted row" {
  refusal = "640.000 could mean 640 or 640000. Enter one of those."
  tab = open_experiment()
  enter_day(tab, 1, (640, 27), (640, 27))
  type_figures(tab, (640, 27), (640, 27))
  tab.type("A visitors", "640.000")
  tab.click("Add day")
  expect tab.texts(role(:alert)) == [refusal]

  tab.click("Correct Feb 1")
  tab.type(css("dialog [aria-label='A visitors']"), "640.000")
  tab.click("Save the correction")
  expect tab.texts(css("dialog .alert")) == [refusal]
  tab.click("Cancel")

  preview_paste(tab, "2027-02-02,640.000,27,640,27\n2027-02-03,640,27,640,27")
  expect tab.texts(css(".lines span")) == [refusal] and tab.is_disabled("Add 1 day")
  tab.click("Cancel")
  expect scores(tab)[0] == "27 of 640 signed up"
}
