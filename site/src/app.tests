import test_tabs { css, open_tab }
import ./rules/samples { steady }
import ./steps { banner, open_days, open_experiment, preview_paste, start_experiment }

with test_tabs

test "the page opens on the running experiment the next morning" {
  tab = open_experiment()
  tab.visit("/")
  expect tab.texts(css("h1")) == ["Headline"]
  expect tab.title() == "Headline · Test Diary"
}

test "a link to an experiment that isn't here says so" {
  tab = open_tab("/?experiment=gone")
  expect tab.is_visible("That experiment isn't here")
}

test "every screen fits a phone, even with long names and huge counts" {
  set_time_limit(120s)
  tab = open_days(steady(8, (900_000_000, 80_000_000), (900_000_000, 99_000_000)))
  tab.resize(360, 700)
  tab.visit("/?experiment=headline&show=plan")
  tab.type("What are you testing?", "W".repeat(80))
  tab.type("Version B, the challenger", "W".repeat(40))
  tab.click("Save")
  tab.click("Finish")
  tab.type("What did you learn?", "W".repeat(200))
  tab.click("File it")
  for query in ["", "experiment=headline", "show=history", "show=how", "show=new"] {
    tab.visit("/?{query}")
    expect not tab.overflows_horizontally(css("html"))
  }

  start_experiment(tab, "W".repeat(80))
  start_experiment(tab, "Pricing")
  expect not tab.overflows_horizontally(css("html"))
}

test "a new screen starts at its top" {
  tab = open_experiment()
  tab.resize(360, 700)
  tab.click("Change the plan")
  expect tab.bounding_box(css("h1")).y > 0.0
  tab.click("Save")
  expect tab.bounding_box(css("h1")).y > 0.0
}

test "Back returns to the screen before" {
  tab = open_experiment()
  tab.click("History")
  tab.back()
  expect tab.texts(css("h1")) == ["Headline"]
}

test "clicking and typing at random never breaks the page" {
  set_time_limit(120s)
  tab = open_days(steady(8, (500, 25), (500, 40)))
  tab.run_random_steps(150)
  tab.visit("/")
  expect tab.count(css("h1")) == 1
}

test "the example in README.md gets its verdict" {
  tab = open_tab("/")
  tab.click("Start an experiment")
  tab.type("What are you testing?", "Headline")
  tab.click("Start the diary")
  rows = List.filled_by(7, i => "2027-01-0{i + 1},640,25,640,35")
  preview_paste(tab, "Date,A visitors,A sign-ups,B visitors,B sign-ups\n" + rows.join("\n"))
  tab.click("Add 7 days")
  expect banner(tab) == ["Stop and switch to B", "Likely range for B against A: +9% to +74%"]
  for control in ["Finish and file it", "File it", "History"] { tab.click(control) }
  expect tab.texts(css(".outcome, .doubt")) == ["B won"]
}
