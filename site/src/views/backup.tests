import json
import test_tabs { css, open_tab, wait }
import ../rules/day { Day }
import ../rules/experiment { Change, Labels, changed }
import ../rules/plan { Plan }
import ../rules/samples { day_of, diary_of, experiment_of, february, march, steady }
import ../steps {
  delete_experiment, enter_day, open_days, open_diary, restore_from, start_experiment, take_backup,
}

with test_tabs

test "a backup moves the diary to another browser" {
  text = take_backup(open_days(steady(3, (100, 5), (100, 6))))
  phone = open_tab("/", browser: "phone")
  restore_from(phone, text)
  expect phone.is_visible("Restored 1 experiment.")
  phone.click("This morning")
  expect phone.is_visible("18 of 300 signed up")
}

test "a backup from before the first day doesn't free the plan" {
  tab = open_days([])
  text = take_backup(tab)
  tab.click("This morning")
  enter_day(tab, 28, (100, 5), (100, 6))
  restore_from(tab, text)
  expect tab.is_visible("Restored 0 experiments. Left 1 that was already here.")
  tab.click("This morning")
  expect tab.is_visible("Fixed since the first day")
}

test "a restored experiment counts as the newest" {
  tab = open_tab("/")
  for name in ["Old", "Young"] { start_experiment(tab, name) }
  text = take_backup(tab)
  tab.click("This morning")
  tab.click(css("[role=tab]", showing: "Old"))
  delete_experiment(tab)
  restore_from(tab, text)
  expect open_tab("/").texts(css("h1")) == ["Old"]
}

test "any other file is refused" {
  for text in ["", "\{}", `{"name":"package"}`] {
    tab = open_tab("/")
    restore_from(tab, text)
    expect tab.is_visible("That file isn't a backup of this diary.")
  }
}

test "she's told that rescued days weren't restored, and how to get them back" {
  tab = open_days(steady(2, (100, 5), (100, 6)))
  tab.set_storage_full(true)
  enter_day(tab, 3, (100, 5), (100, 6))
  tab.click("Download them")
  rescued = tab.downloads()[0].text()
  tab.set_storage_full(false)
  tab.reload()

  restore_from(tab, rescued)
  wait(1m)
  expect tab.is_visible(
    "“Headline” wasn't restored, though the backup has something that the copy here doesn't. It has 3 days there, and 2 here. If you want the backup's copy instead, delete this one and restore again."
  )

  tab.click("This morning")
  delete_experiment(tab)
  restore_from(tab, rescued)
  tab.click("This morning")
  expect tab.is_visible("18 of 300 signed up")
}

const every_kind_of_change: List<Change> = [
  :revise(Labels { name: "Headline", a: "Long", b: "Shorter" }, Plan { lift: 20 }, none),
  :correct_day(february(1), day_of(february(1), (100, 5), (100, 7))),
  :exclude_day(february(1), "A bot"),
  :count_day(february(2)),
  :finish(""),
  :note("Short is better."),
]

fn warns(here: Experiment, in_backup: Experiment) -> Bool {
  tab = open_diary(diary_of([here]))
  restore_from(tab, json.encode(diary_of([in_backup])))
  is_warned = tab.screen().contains("“Headline” wasn't restored")
  tab.close()
  is_warned
}

test "she's warned of any change that only the backup has, and not of a backup that's behind" {
  set_time_limit(120s)
  outage = Day { ..day_of(february(2), (100, 5), (100, 6)), excluded_for: "Outage" }
  days: List<Day> = [day_of(february(1), (100, 5), (100, 6)), outage]
  start = experiment_of(days)
  for change in every_kind_of_change {
    later = changed(start, change, march(1))
    expect warns(start, later) and not warns(later, later)

    // A figure that's been overwritten since is only in the backup, so she's told of that too.
    expect warns(later, start) == (change is not :finish(_) | :note(_))
  }

  longer = experiment_of(days + [day_of(february(3), (100, 5), (100, 6))])
  expect warns(start, longer) and not warns(longer, longer) and not warns(longer, start)

  expect warns(experiment_of([]), experiment_of([], planned: Plan { lift: 35 }))
}

test "she's warned of a limit that only the backup has, as she is of a note" {
  set_time_limit(120s)
  expect warns(experiment_of([]), experiment_of([], limit: 14))
  expect warns(experiment_of([], limit: 21), experiment_of([], limit: 14))
  expect not warns(experiment_of([], limit: 14), experiment_of([], limit: 14))
  expect not warns(experiment_of([], limit: 14), experiment_of([]))
}

test "a backup keeps the limit" {
  tab = open_days([], limit: 14)
  phone = open_tab("/", browser: "phone")
  restore_from(phone, take_backup(tab))
  phone.click("This morning")
  expect phone.is_visible("Longest you'll wait: 14 counted days.")
}

test "a diary or a backup from before there were limits has none" {
  earlier = `{"experiments":{"one":{"labels":{"name":"Headline","a":"Long","b":"Short"},`
    + `"plan":{"lift":20,"share_b":50,"caution":"standard"},"days":[{"date":"2027-02-01",`
    + `"a":{"visitors":100,"signups":5},"b":{"visitors":100,"signups":6}}],"takeaway":""}}}`
  tab = open_tab("/")
  if each(false, true) { restore_from(tab, earlier) } else { tab.store(:unsent, "diary", earlier) }
  tab.visit("/")
  expect tab.is_visible("6 of 100 signed up") and tab.is_visible("Set a limit on the wait")
  expect not tab.is_visible(css(".limit"))
}

// B wins each of these.
const last_week = steady(7, (640, 25), (640, 35), from: february(22))
const week_to_today = steady(7, (640, 25), (640, 35), from: february(23))
const next_week = steady(7, (640, 25), (640, 35), from: march(2))

test "an experiment whose week is still to come isn't restored, and the others are" {
  tab = open_tab("/")
  pricing = experiment_of(last_week, name: "Pricing")
  restore_from(tab, json.encode(diary_of([pricing, experiment_of(next_week)])))
  expect tab.is_visible("Restored 1 experiment.") and not tab.screen().contains("already here")
  expect tab.stored(:unsent, "diary") == json.encode(diary_of([pricing]))

  warning =
    "“Headline” wasn't restored, since Mar 8, 2027 isn't over yet. Check this device's date."
  wait(10m)
  expect tab.is_visible(warning)
  tab.click("Dismiss")
  wait(1s)
  expect not tab.is_visible(warning)
}

test "she isn't told to delete her copy for one with an excluded day that isn't over" {
  here: List<Day> = [
    day_of(february(27), (100, 5), (100, 6)), day_of(february(28), (100, 5), (100, 6)),
  ]
  early = Day { ..day_of(march(1), (100, 5), (100, 6)), excluded_for: "Outage" }
  hers = json.encode(diary_of([experiment_of(here)]))
  ahead = json.encode(diary_of([experiment_of(here + [early])]))
  tab = open_tab("/")
  tab.store(:unsent, "diary", hers)
  restore_from(tab, ahead)
  expect tab.is_visible(
    "“Headline” wasn't restored, since Mar 1, 2027 isn't over yet. Check this device's date."
  )
  expect not tab.screen().contains("delete") and not tab.screen().contains("already here")
  expect tab.stored(:unsent, "diary") == hers
  tab.close()

  wait(24h)
  phone = open_tab("/", browser: "phone")
  restore_from(phone, ahead)
  expect phone.stored(:unsent, "diary") == ahead
}

test "a saved diary with days still to come opens, and each such experiment gets its own warning" {
  here: List<Experiment> = [
    experiment_of(last_week, name: "Old"),
    experiment_of(next_week, name: "Ahead"),
  ]
  tab = open_diary(diary_of(here))
  expect tab.texts(css("h1, .verdict h2")) == ["Ahead", "Stop and switch to B"]

  others = [experiment_of(week_to_today, name: "Today"), experiment_of([], name: "Empty")]
  restore_from(tab, json.encode(diary_of(here + others)))
  expect tab.is_visible("Restored 1 experiment. Left 1 that was already here.")
  for (name, date) in [("Ahead", "Mar 8, 2027"), ("Today", "Mar 1, 2027")] {
    expect tab.is_visible(
      "“{name}” wasn't restored, since {date} isn't over yet. Check this device's date."
    )
  }
}
