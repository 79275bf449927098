import test_tabs { css, open_tab }
import ./steps { open_experiment }

with test_tabs

test "the page opens on the running experiment the next morning" {
  tab = open_experiment()
  tab.visit("/")
  expect tab.texts(css("h1")) == ["Headline"]
  expect tab.title() == "Headline · Test Diary"
}

test "a link to an experiment that isn't here says so" {
  tab = open_tab("/?experiment=gone")
  expect tab.is_visible("That experiment isn't here")
}
