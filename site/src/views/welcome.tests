import test_tabs { css, open_tab }
import ../steps { exclude, finish_experiment, headline, type_figures }

with test_tabs

test "following the example's hint leads to the picture on the welcome screen" {
  tab = open_tab("/")
  pictured = tab.attribute(css("polyline"), "points")
  expect tab.is_visible("An example, decided on day 13")
  tab.click("Try an example")
  expect headline(tab) == "Check the traffic split"
  expect tab.has_text(css(".hint"), "689 visitors and 25 sign-ups for A, 702 and 38 for B")

  exclude(tab, "Feb 21")
  expect headline(tab) == "Keep going"

  type_figures(tab, (689, 25), (702, 38))
  tab.click("Add day")
  expect headline(tab) == "Stop and switch to B"
  expect tab.attribute(css("polyline"), "points") == pictured
  expect not tab.is_visible(css(".hint"))
}

test "trying the example again opens the one that's there" {
  tab = open_tab("/")
  tab.click("Try an example")
  finish_experiment(tab)
  tab.click("This morning")
  tab.click("Try an example")
  expect headline(tab) == "No verdict"
}
