import test_tabs { css, role }
import ../steps { enter_day, open_experiment, start_experiment }

with test_tabs

test "two running experiments each have their own tab and their own days" {
  tab = open_experiment()
  expect tab.count(role(:tab)) == 0
  start_experiment(tab, "Pricing")
  enter_day(tab, 28, (100, 5), (100, 5))
  expect tab.texts(role(:tab)) == ["Headline due", "Pricing"]

  tab.click("Add an earlier day")
  tab.type("A visitors", "77")
  tab.click(role(:tab, "Headline due"))
  expect tab.texts(css("h1")) == ["Headline"]
  expect tab.count(css(".day")) == 0
  expect (tab.value("Date"), tab.value("A visitors")) == ("2027-02-28", "")
}
