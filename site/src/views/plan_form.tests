import test_tabs { css, open_tab, role }

with test_tabs

test "the lines and the estimate follow the plan" {
  tab = open_tab("/?show=new")
  tab.type(css("#usual"), "55")
  expect tab.texts(css(".estimate b")) == ["about 14 days", "about 11 days"]
  tab.type(css("#share"), "10")
  expect tab.texts(css(".estimate b")) == ["about 34 days", "about 27 days"]
  expect not tab.is_visible(css(".warning"))

  tab.type(css("#lift"), "2%")
  tab.click("Careful")
  expect tab.texts(css(".estimate b")) == ["over a year", "over a year"]
  expect tab.is_visible(css(".warning"))
  expect tab.texts(css(".plan-summary dt"))
    == ["Switch to B at 100 to 1", "Keep A at 20 to 1 against"]
  expect tab.texts(css(".plan-summary dd")) == [
    "If B is no better than A, it gets there in at most 1 test in 100.",
    "If B really is 2% better, it's turned down in at most 1 test in 20.",
  ]
}

test "an experiment needs a name and a sensible improvement" {
  tab = open_tab("/?show=new")
  tab.click("Start the diary")
  expect tab.texts(role(:alert)) == ["Give the experiment a name."]

  tab.type("What are you testing?", "Headline")
  for lift in ["", "0", "2.5", "301", "-5"] {
    tab.type(css("#lift"), lift)
    tab.click("Start the diary")
    expect tab.is_visible("The improvement has to be a whole percentage from 1 to 300.")
  }

  tab.type(css("#lift"), "300")
  tab.click("Start the diary")
  expect tab.texts(css("h1")) == ["Headline"]
}
