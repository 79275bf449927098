// A tab that hasn't yet heard what another one saved still shows the old controls. Each change has
// to be judged against what's saved, and not against what's shown.
import json
import test_tabs { BrowserTab, css, role }
import ./rules/day { Day }
import ./rules/samples { day_of, february, march, steady }
import ./steps {
  delete_experiment, enter_day, headline, open_days, preview_paste, saved_in, start_experiment,
  type_figures,
}
import ./rules/plan

with test_tabs

// Saves a change as another tab would, unheard by this one, and returns the diary after it.
fn save_unheard(tab: BrowserTab, change: fn(edit Diary)) -> Diary {
  var newest = saved_in(tab)
  change(edit newest)
  tab.store(:unsent, "diary", json.encode(newest), is_heard: false)
  newest
}

fn apply_unheard(tab: BrowserTab, change: Change) -> Diary {
  save_unheard(tab, (edit newest) => {
    newest.apply("headline", change, march(1)) catch _ { panic("the other tab was refused") }
  })
}

fn enter_unheard(tab: BrowserTab, days: [Day]) -> Diary {
  save_unheard(tab, (edit newest) => {
    _ = newest.enter("headline", days, :typed, "theirs", march(1)) catch _ {
      panic("the other tab was refused")
    }
  })
}

test "a tab that's behind can't move the lines after the first day" {
  tab = open_days([])
  tab.click("Change the plan")
  tab.click("Quick")
  newest = enter_unheard(tab, steady(1, (100, 5), (100, 5)))
  tab.click("Save")
  expect tab.texts(role(:alert)) == ["The plan was fixed when the first day was entered."]
  expect saved_in(tab) == newest
}

test "a tab that's behind can't move the lines after a first day that was undone" {
  tab = open_days([])
  tab.click("Change the plan")
  tab.click("Quick")
  newest = save_unheard(tab, (edit it) => {
    {
      entry = it.enter("headline", steady(1, (100, 5), (100, 5)), :typed, "theirs", march(1))
      it.undo(entry)
    } catch _ {
      panic("the other tab was refused")
    }
  })

  tab.click("Save")
  expect tab.texts(role(:alert)) == ["The plan was fixed when the first day was entered."]
  expect saved_in(tab) == newest
}

test "a tab that's behind can't change the limit of a finished experiment" {
  tab = open_days(steady(7, (100, 5), (100, 5)))
  tab.click("Set a limit on the wait")
  tab.type(css("#limit"), "7")
  newest = apply_unheard(tab, :finish(""))
  tab.click("Save")
  expect tab.texts(role(:alert)) == ["This experiment has finished, so its limit can't change."]
  expect saved_in(tab) == newest
}

test "a tab that's behind can't add a day to a finished experiment" {
  tab = open_days(steady(6, (1000, 30), (1000, 60)))
  type_figures(tab, (1000, 30), (1000, 60))
  newest = apply_unheard(tab, :finish(""))
  tab.click("Add day")
  expect saved_in(tab) == newest
  tab.visit("/?experiment=headline")
  expect headline(tab) == "No verdict"
}

test "a tab that's behind can't include a day in a finished experiment" {
  tab = open_days([Day { ..day_of(february(1), (100, 5), (100, 5)), excluded_for: "Outage" }])
  newest = apply_unheard(tab, :finish(""))
  tab.click("Include Feb 1")
  expect tab.is_visible("This experiment has finished, so its days can't change.")
  expect saved_in(tab) == newest
}

test "a tab that's behind doesn't include another day in place of one that has moved" {
  tab = open_days([Day { ..day_of(february(1), (100, 5), (100, 5)), excluded_for: "Outage" }])
  moved = day_of(february(2), (100, 5), (100, 5))
  newest = apply_unheard(tab, :correct_day(february(1), moved))
  tab.click("Include Feb 1")
  expect tab.is_visible("That day has been moved in another tab.")
  expect saved_in(tab) == newest
}

test "a tab that's behind doesn't bring back a deleted experiment" {
  tab = open_days(steady(1, (100, 5), (100, 5)))
  tab.click("Finish")
  _ = save_unheard(tab, (edit newest) => newest.delete("headline"))
  tab.click("File it")
  expect tab.is_visible("This experiment has been deleted.")
  expect saved_in(tab) == Diary()
}

test "a tab that's behind keeps the other's day when it adds its own" {
  tab = open_days(steady(1, (100, 5), (100, 5)))
  type_figures(tab, (200, 8), (200, 9))
  theirs = day_of(february(3), (300, 1), (300, 2))
  _ = enter_unheard(tab, [theirs])
  tab.click("Add day")
  expect saved_in(tab).experiments["headline"].days
    == [day_of(february(1), (100, 5), (100, 5)), day_of(february(2), (200, 8), (200, 9)), theirs]
}

type Unheard = entry | correction | exclusion | exclusion_put_back | finish

test "a tab that's behind undoes nothing if the days have changed, even if they changed back" {
  tab = open_days(steady(2, (100, 5), (100, 5)))
  enter_day(tab, 3, (100, 5), (100, 5))
  newest = match each(Unheard.all) {
    :entry => enter_unheard(tab, [day_of(february(4), (100, 5), (100, 5))])
    :correction =>
      apply_unheard(tab, :correct_day(february(3), day_of(february(3), (100, 6), (100, 5))))
    :exclusion => apply_unheard(tab, :exclude_day(february(1), "Outage"))
    :exclusion_put_back => {
      _ = apply_unheard(tab, :exclude_day(february(1), "Outage"))
      apply_unheard(tab, :count_day(february(1)))
    }
    :finish => apply_unheard(tab, :finish(""))
  }

  tab.click("Undo Feb 3")
  expect tab.is_visible("The experiment has changed, so there's nothing to undo.")
  expect not tab.is_visible("Undo Feb 3") and not tab.is_visible("Took out Feb 3.")
  expect saved_in(tab) == newest
}

test "a tab that's behind undoes nothing in an experiment that was deleted, or deleted and restored" {
  tab = open_days(steady(2, (100, 5), (100, 5)))
  enter_day(tab, 3, (100, 5), (100, 5))
  backup = each(Diary(), saved_in(tab))
  newest = save_unheard(tab, (edit it) => {
    it.delete("headline")
    _ = it.restore(backup, march(1))
  })

  tab.click("Undo Feb 3")
  expect tab.is_visible("The experiment has changed, so there's nothing to undo.")
  expect saved_in(tab) == newest
}

test "an undo from a tab that's behind keeps the other's new name and limit" {
  tab = open_days(steady(2, (100, 5), (100, 5)))
  enter_day(tab, 3, (100, 5), (100, 5))
  labels = experiment.Labels { name: "Renamed", a: "A", b: "B" }
  _ = apply_unheard(tab, :revise(labels, plan.Plan { lift: 20 }, 21))
  tab.click("Undo Feb 3")
  now = saved_in(tab).experiments["headline"]
  expect now.labels == labels and now.limit == 21 and now.days == steady(2, (100, 5), (100, 5))
}

test "undoing an entry from a tab that was behind keeps the day that it hadn't heard of" {
  tab = open_days([])
  theirs = steady(1, (300, 1), (300, 2))
  _ = enter_unheard(tab, theirs)
  enter_day(tab, 3, (100, 5), (100, 5))
  tab.click("Undo Feb 3")
  expect saved_in(tab).experiments["headline"].days == theirs
}

test "starting an experiment, or the example, keeps what another tab has saved" {
  tab = open_days([])
  _ = save_unheard(tab, (edit newest) => newest.delete("headline"))
  tab.reload()
  theirs = Experiment(experiment.Labels { name: "Theirs", a: "A", b: "B" }, plan.Plan { lift: 5 })
  _ = save_unheard(tab, (edit newest) => { _ = newest.add("theirs", theirs) })
  tab.click("Try an example")
  start_experiment(tab, "Mine")
  expect saved_in(tab).experiments.values().map(it => it.labels.name)
    == ["Theirs", "Example: a plainer headline", "Mine"]
}

test "deleting an experiment leaves the others as they were" {
  tab = open_days(steady(3, (100, 5), (100, 6)))
  before = saved_in(tab)
  start_experiment(tab, "Pricing")
  expect saved_in(tab).experiments.size == 2
  delete_experiment(tab)
  expect saved_in(tab) == before
}

test "a tab that's behind doesn't paste a row that the other has added and then moved" {
  tab = open_days([])
  preview_paste(tab, "2027-02-01,100,5,100,6\n2027-02-03,100,5,100,6")
  _ = enter_unheard(tab, steady(1, (100, 5), (100, 6)))
  newest = apply_unheard(tab, :correct_day(february(1), day_of(february(2), (100, 5), (100, 6))))
  tab.click("Add 2 days")
  expect saved_in(tab) == newest
  expect tab.is_visible("Feb 1 has been moved in another tab.")
  expect tab.texts(css(".lines span"))[0]
    == "Feb 1, 2027 was moved to Feb 2, 2027, so it's left out."
  expect tab.is_enabled("Add 1 day")
}
