import test_tabs { css, open_tab, role }
import ../steps { enter_day, open_experiment, start_experiment }

with test_tabs

test "two running experiments each have their own tab and their own days" {
  tab = open_experiment()
  expect tab.count(role(:tab)) == 0
  start_experiment(tab, "Pricing")
  enter_day(tab, 28, (100, 5), (100, 5))
  expect tab.texts(role(:tab)) == ["Headline due", "Pricing"]

  tab.click("Add an earlier day")
  tab.type("A visitors", "77")
  tab.click(role(:tab, "Headline due"))
  expect tab.texts(css("h1")) == ["Headline"]
  expect tab.count(css(".day")) == 0
  expect (tab.value("Date"), tab.value("A visitors")) == ("2027-02-28", "")
}

test "starting an experiment in another tab doesn't take away the form that she's filling in" {
  tab = open_experiment()
  tab.visit(each(tab.address(), "/"))
  tab.type("A visitors", "800")
  start_experiment(open_tab("/"), "Pricing")
  expect tab.texts(role(:tab)) == ["Headline due", "Pricing due"]
  expect (tab.texts(css("h1")), tab.value("A visitors")) == (["Headline"], "800")
}
