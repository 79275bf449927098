import test_tabs { css, open_tab, role }
import ../rules/plan { Share }
import ../steps { enter_day, exclude, finish_experiment, headline, open_experiment }

with test_tabs

test "the lines and the estimate follow the plan" {
  tab = open_tab("/?show=new")
  tab.type(css("#usual"), "55")
  expect tab.texts(css(".estimate b")) == ["about 14 days", "about 11 days"]
  tab.type(css("#share"), "10")
  expect tab.texts(css(".estimate b")) == ["about 34 days", "about 27 days"]
  expect not tab.is_visible(css(".warning"))

  tab.type(css("#lift"), "2%")
  tab.click("Careful")
  expect tab.texts(css(".estimate b")) == ["over a year", "over a year"]
  expect tab.is_visible(css(".warning"))
  expect tab.texts(css(".plan-summary dt"))
    == ["Switch to B at 100 to 1", "Keep A at 20 to 1 against"]
  expect tab.texts(css(".plan-summary dd")) == [
    "If B is no better than A, it gets there in at most 1 test in 100.",
    "If B really is 2% better, it's turned down in at most 1 test in 20.",
  ]
}

test "an experiment needs a name and a sensible improvement" {
  tab = open_tab("/?show=new")
  tab.click("Start the diary")
  expect tab.texts(role(:alert)) == ["Give the experiment a name."]

  tab.type("What are you testing?", "Headline")
  for lift in ["", "0", "2.5", "301", "-5"] {
    tab.type(css("#lift"), lift)
    tab.click("Start the diary")
    expect tab.is_visible("The improvement has to be a whole percentage from 1 to 300.")
  }

  tab.type(css("#lift"), "300")
  tab.click("Start the diary")
  expect tab.texts(css("h1")) == ["Headline"]
}

test "the plan can be changed before the first day" {
  tab = open_experiment()
  tab.click("Change the plan")
  expect tab.value("What are you testing?") == "Headline"
  tab.type(css("#lift"), "35")
  tab.type(css("#share"), "30")
  tab.click("Quick")
  tab.click("Save")
  expect tab.is_visible("Look for an improvement of 35%, with 30% of the visitors seeing B.")
  expect tab.texts(css(".plan-summary dt"))
    == ["Switch to B at 10 to 1", "Keep A at 5 to 1 against"]

  tab.click("Change the plan")
  expect (tab.value(css("#lift")), tab.value(css("#share"))) == ("35", "30")
  expect tab.is_checked("Quick")
}

test "a first day in another tab fixes the plan under an open form, but not the names" {
  tab = open_experiment()
  tab.click("Change the plan")
  tab.type("What are you testing?", "Renamed")
  tab.type(css("#lift"), "5")
  tab.click("Quick")

  enter_day(open_tab("/"), 28, (100, 5), (100, 5))
  expect tab.is_visible(css(".fixed")) and not tab.is_visible(css("#lift"))
  tab.click("Save")
  expect tab.texts(css("h1")) == ["Renamed"]
  expect tab.is_visible("Look for an improvement of 20%, with 50% of the visitors seeing B.")
  expect tab.is_visible("Switch to B at 20 to 1")
  expect tab.is_visible("Fixed since the first day") and not tab.is_visible("Change the plan")
}

test "each version's name stays with its letter" {
  tab = open_tab("/?show=new")
  tab.type("What are you testing?", "Headline")
  tab.type("Version A, the one you have", " Long ")
  tab.type("Version B, the challenger", "Short")
  tab.click("Start the diary")
  expect tab.texts(css(".tally p span")) == ["Long", "Short"]
  enter_day(tab, 28, (100, 5), (100, 6))
  expect tab.texts(css(".scores dt")) == ["A Long", "B Short", "B against A"]
}

test "excluding the only day doesn't offer the plan for changing again" {
  tab = open_experiment()
  enter_day(tab, 28, (100, 5), (100, 6))
  exclude(tab, "Feb 28")
  expect tab.is_visible("Fixed since the first day") and not tab.is_visible("Change the plan")
  tab.visit("{tab.address()}&show=plan")
  expect tab.is_visible(css(".fixed")) and not tab.is_visible(css("#lift"))
}

test "B can be planned to get as much as 90% of the visitors" {
  tab = open_experiment()
  tab.click("Change the plan")
  expect (tab.attribute(css("#share"), "min"), tab.attribute(css("#share"), "max")) == ("10", "90")
  tab.type(css("#share"), "90")
  tab.click("Save")
  expect tab.is_visible("Look for an improvement of 20%, with 90% of the visitors seeing B.")
}

test "a test that sends a third of the visitors to B can be planned as it's run" {
  tab = open_experiment()
  tab.click("Change the plan")
  tab.type(css("#share"), "33")
  tab.click("Save")
  for number in 1..=10 { enter_day(tab, number, (667, 25), (333, 14)) }
  expect headline(tab) == "Keep going"
}

test "every split that a plan can have can be chosen" {
  tab = open_tab("/?show=new")
  for percent in 0..=100 {
    if Share.of(percent) is none { continue }
    tab.type(css("#share"), "{percent}")
    expect tab.screen().contains("{percent}% to B, {100 - percent}% to A")
  }
}

test "there's no estimate from a count that could mean two things" {
  tab = open_tab("/?show=new")
  tab.type(css("#usual"), "40")
  expect tab.is_visible(css(".estimate"))
  tab.type(css("#usual"), "40.000")
  expect not tab.is_visible(css(".estimate"))
  expect tab.is_visible("40.000 could mean 40 or 40000. Enter one of those.")
}

test "a limit is a whole number of days from 7 to 365, and a blank means none" {
  tab = open_tab("/?show=new")
  tab.type("What are you testing?", "Headline")
  for limit in ["6", "366", "14.5", "0", "-7", "two weeks"] {
    tab.type(css("#limit"), limit)
    tab.click("Start the diary")
    expect tab.texts(role(:alert)) == ["The limit has to be a whole number of days from 7 to 365."]
    expect tab.is_focused(css("#limit"))
  }

  tab.type(css("#limit"), " 7 ")
  tab.click("Start the diary")
  expect tab.texts(css(".plan .limit")) == ["Longest you'll wait: 7 counted days."]

  tab.click("Change the plan")
  expect tab.value(css("#limit")) == "7"
  tab.type(css("#limit"), " ")
  tab.click("Save")
  expect tab.texts(css("h1, .plan .limit")) == ["Headline"]
}

test "the limit can be set, changed and cleared after the first day" {
  tab = open_experiment()
  enter_day(tab, 28, (100, 5), (100, 6))
  tab.click("Set a limit on the wait")
  tab.type(css("#limit"), "365")
  tab.click("Save")
  expect tab.texts(css(".plan .limit")) == ["Longest you'll wait: 365 counted days."]

  tab.click("Change the limit")
  tab.type(css("#limit"), "14")
  tab.click("Save")
  tab.reload()
  expect tab.texts(css(".plan .limit")) == ["Longest you'll wait: 14 counted days."]

  tab.click("Change the limit")
  tab.type(css("#limit"), "")
  tab.click("Save")
  expect tab.is_visible("Set a limit on the wait") and not tab.is_visible(css(".plan .limit"))
}

test "finishing in another tab fixes the limit under an open form, but not the names" {
  tab = open_experiment()
  enter_day(tab, 28, (100, 5), (100, 6))
  tab.click("Set a limit on the wait")
  tab.type(css("#limit"), "14")
  tab.click("Save")

  tab.click("Change the limit")
  tab.type("What are you testing?", "Renamed")
  tab.type(css("#limit"), each("21", "", "6"))
  other = open_tab("/")
  finish_experiment(other)
  expect not tab.is_visible(css("#limit"))

  tab.click("Save")
  expect tab.texts(css("h1, .plan .limit")) == ["Renamed", "Longest you'll wait: 14 counted days."]
  expect not tab.is_visible("Change the limit")
}

test "a form that's open keeps another tab's limit, unless she has typed her own" {
  tab = open_experiment()
  enter_day(tab, 28, (100, 5), (100, 6))
  tab.click("Set a limit on the wait")
  has_typed = each(false, true)
  if has_typed { tab.type(css("#limit"), "21") }

  other = open_tab(tab.address())
  other.type(css("#limit"), "14")
  other.click("Save")

  wanted = if has_typed { 21 } else { 14 }
  expect tab.value(css("#limit")) == "{wanted}"
  tab.click("Save")
  expect other.texts(css(".plan .limit")) == ["Longest you'll wait: {wanted} counted days."]
}

test "with a limit, the form says what improvement would fit it, in place of the long wait" {
  tab = open_tab("/?show=new")
  tab.type(css("#usual"), "5")
  expect tab.texts(css(".estimate b")) == ["about 145 days", "about 111 days"]
  expect tab.texts(css(".warning")).join("").starts_with("That's a long wait.")
  tab.type(css("#limit"), "145")
  expect not tab.is_visible(css(".warning"))

  tab.type(css("#limit"), "28")
  for lift in ["20", "51"] {
    tab.type(css("#lift"), lift)
    expect tab.texts(css(".warning"))
      == ["To expect a verdict within 28 days, look for at least 52%."]
  }

  tab.type(css("#lift"), "52")
  expect tab.texts(css(".estimate b")) == ["about 28 days", "about 22 days"]
  expect not tab.is_visible(css(".warning"))

  tab.type(css("#usual"), "1")
  tab.type(css("#limit"), "7")
  expect tab.texts(css(".warning"))
    == ["No improvement up to 300% is likely to get a verdict within 7 days."]
}
