import test_tabs { css, role }
import ../steps { open_days }

with test_tabs

test "four figures with three decimals fill the form, and are then refused" {
  tab = open_days([])
  tab.paste("A visitors", "640.000\t27.000\t640.000\t31.000")
  expect tab.value("B sign-ups") == "31.000"
  expect tab.texts(css(".tally small")) == ["–", "–"]
  tab.click("Add day")
  expect tab.texts(role(:alert)) == ["640.000 could mean 640 or 640000. Enter one of those."]
}
