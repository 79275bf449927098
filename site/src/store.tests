// A tab that hasn't yet heard what another one saved still shows the old controls. Each change has
// to be judged against what's saved, and not against what's shown.
import json
import test_tabs { BrowserTab, css, role }
import ./rules/day { Day }
import ./rules/samples { march }
import ./steps { february, open_days, steady, type_figures }
import ./rules/plan

with test_tabs

fn saved_in(tab: BrowserTab) -> Diary {
  json.try_decode<Diary>(tab.stored(:unsent, "diary") else "") else panic("no diary is saved")
}

// Saves a change as another tab would, unheard by this one, and returns the diary after it.
fn save_unheard(tab: BrowserTab, change: fn(edit Diary)) -> Diary {
  var newest = saved_in(tab)
  change(edit newest)
  tab.store(:unsent, "diary", json.encode(newest), is_heard: false)
  newest
}

fn apply_unheard(tab: BrowserTab, change: Change) -> Diary {
  save_unheard(tab, (edit newest) => {
    newest.apply("one", change, march(1)) catch _ { panic("the other tab was refused") }
  })
}

test "a tab that's behind can't move the lines after the first day" {
  tab = open_days([])
  tab.click("Change the plan")
  tab.click("Quick")
  newest = apply_unheard(tab, :add_days(steady(1, (100, 5), (100, 5))))
  tab.click("Save")
  expect tab.texts(role(:alert)) == ["The plan was fixed when the first day was entered."]
  expect saved_in(tab) == newest
}

test "a tab that's behind can't change the limit of a finished experiment" {
  tab = open_days(steady(7, (100, 5), (100, 5)))
  tab.click("Set a limit on the wait")
  tab.type(css("#limit"), "7")
  newest = apply_unheard(tab, :finish(""))
  tab.click("Save")
  expect tab.texts(role(:alert)) == ["This experiment has finished, so its limit can't change."]
  expect saved_in(tab) == newest
}

test "a tab that's behind can't add a day to a finished experiment" {
  tab = open_days(steady(6, (1000, 30), (1000, 60)))
  type_figures(tab, (1000, 30), (1000, 60))
  newest = apply_unheard(tab, :finish(""))
  tab.click("Add day")
  expect saved_in(tab) == newest
  tab.visit("/?experiment=one")
  expect tab.texts(css(".verdict h2")) == ["No verdict"]
}

test "a tab that's behind can't include a day in a finished experiment" {
  tab = open_days([Day { ..february(1, (100, 5), (100, 5)), excluded_for: "Outage" }])
  newest = apply_unheard(tab, :finish(""))
  tab.click("Include Feb 1")
  expect tab.is_visible("This experiment has finished, so its days can't change.")
  expect saved_in(tab) == newest
}

test "a tab that's behind doesn't include another day in place of one that has moved" {
  tab = open_days([Day { ..february(1, (100, 5), (100, 5)), excluded_for: "Outage" }])
  moved = february(2, (100, 5), (100, 5))
  newest = apply_unheard(tab, :correct_day(march(-27), moved))
  tab.click("Include Feb 1")
  expect tab.is_visible("That day has been moved in another tab.")
  expect saved_in(tab) == newest
}

test "a tab that's behind doesn't bring back a deleted experiment" {
  tab = open_days(steady(1, (100, 5), (100, 5)))
  tab.click("Finish")
  _ = save_unheard(tab, (edit newest) => newest.delete("one"))
  tab.click("File it")
  expect tab.is_visible("This experiment has been deleted.")
  expect saved_in(tab) == Diary()
}

test "a tab that's behind keeps the other's day when it adds its own" {
  tab = open_days(steady(1, (100, 5), (100, 5)))
  type_figures(tab, (200, 8), (200, 9))
  theirs = february(3, (300, 1), (300, 2))
  _ = apply_unheard(tab, :add_days([theirs]))
  tab.click("Add day")
  expect saved_in(tab).experiments["one"].days
    == [february(1, (100, 5), (100, 5)), february(2, (200, 8), (200, 9)), theirs]
}

test "starting an experiment, or the example, keeps what another tab has saved" {
  tab = open_days([])
  _ = save_unheard(tab, (edit newest) => newest.delete("one"))
  tab.reload()
  theirs = Experiment(experiment.Labels { name: "Theirs", a: "A", b: "B" }, plan.Plan { lift: 5 })
  _ = save_unheard(tab, (edit newest) => { _ = newest.add("theirs", theirs) })
  tab.click("Try an example")
  steps.start_experiment(tab, "Mine")
  expect saved_in(tab).experiments.values().map(it => it.labels.name)
    == ["Theirs", "Example: a plainer headline", "Mine"]
}

test "deleting an experiment leaves the others as they were" {
  tab = open_days(steady(3, (100, 5), (100, 6)))
  before = saved_in(tab)
  steps.start_experiment(tab, "Pricing")
  expect saved_in(tab).experiments.size == 2
  tab.click("More")
  tab.click("Delete")
  tab.click("Delete it")
  expect saved_in(tab) == before
}
