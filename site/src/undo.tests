// Undoing the latest entry, from the button to what's saved.
import json
import test_tabs { BrowserTab, css, open_tab, role }
import ./rules/day { Day }
import ./rules/diary { Diary }
import ./rules/samples { day_of, diary_of, experiment_of, february, steady }
import ./steps {
  banner, correct, detail, enter_day, exclude, finish_experiment, open_days, open_diary, paste_days,
  scores, type_figures,
}

with test_tabs

fn offers(tab: BrowserTab) -> List<Text> { tab.texts(css("button", showing: "Undo")) }

// The log's days of February, oldest first.
fn logged(tab: BrowserTab) -> List<Int> {
  tab.texts(css(".day b")).reversed().filter_map(it => it.cut_last(' ').1?.to_int())
}

const b_wins: List<Text> = ["Stop and switch to B", "Likely range for B against A: +9% to +74%"]

// February 28 is the day that makes B the winner.
fn open_with_offer() -> BrowserTab {
  tab = open_days(steady(6, (640, 25), (640, 35), from: february(22)))
  expect offers(tab).is_empty()
  enter_day(tab, 28, (640, 25), (640, 35))
  expect offers(tab) == ["Undo Feb 28"]
  tab
}

test "a typed day can be undone, and entered again" {
  tab = open_with_offer()
  expect banner(tab) == b_wins
  tab.click("Undo Feb 28")
  expect tab.is_visible("Took out Feb 28.")
  expect banner(tab) == ["Keep going", "No range before a full week."]
  expect logged(tab) == [22, 23, 24, 25, 26, 27]
  expect tab.value("Date") == "2027-02-28" and offers(tab).is_empty()

  tab.reload()
  expect logged(tab) == [22, 23, 24, 25, 26, 27]
  type_figures(tab, (640, 25), (640, 35))
  tab.click("Add day")
  expect banner(tab) == b_wins
}

test "undoing a paste leaves the days that it skipped" {
  tab = open_days(steady(3, (640, 27), (640, 30), from: february(20)))
  paste_days(tab, steady(9, (640, 30), (640, 27), from: february(20)))
  tab.click("Undo 6 days")
  expect tab.is_visible("Took out 6 days.")
  expect logged(tab) == [20, 21, 22]
  expect scores(tab) == ["81 of 1,920 signed up", "90 of 1,920 signed up"]

  paste_days(tab, steady(9, (640, 27), (640, 30), from: february(20)))
  expect offers(tab) == ["Undo 6 days"]
  expect banner(tab)[1] == "Likely range for B against A: −11% to +35%"
}

test "an undone day is gone from the verdict, the CSV and a backup" {
  week = steady(7, (640, 25), (640, 35), from: february(21))
  tab = open_days(week)
  paste_days(tab, [day_of(february(28), (900, 30), (300, 15))])
  expect banner(tab)[0] == "Check the traffic split"
  tab.click("Undo Feb 28")
  expect banner(tab) == b_wins
  expect tab.count(css(".verdict .warning, .badge.warning")) == 0

  for control in ["More", "Download as CSV", "History", "Download a backup"] { tab.click(control) }
  expect tab.downloads()[0].text().lines()[1..].join(" ")
    == week.map(it => "{it.date},640,25,640,35,").join(" ")
  expect json.decode<Diary>(tab.downloads()[1].text()).experiments["headline"].days == week
}

test "the offer outlasts a new name, a new limit and another screen, and Undo keeps them" {
  tab = open_days(steady(13, (640, 27), (640, 30), from: february(15)), limit: 14)
  enter_day(tab, 28, (640, 27), (640, 30))
  expect banner(tab)[0] == "Time's up"
  tab.click("Change the limit")
  tab.type("What are you testing?", "Renamed")
  tab.type(css("#limit"), "21")
  for control in ["Save", "History", "This morning", "Undo Feb 28"] { tab.click(control) }
  expect detail(tab).ends_with("Your limit is 8 days away.")
  expect banner(tab) == ["Keep going", "Likely range for B against A: −8% to +31%"]
  expect tab.texts(css("h1")) == ["Renamed"]
}

test "only the latest entry is offered, whatever its date, and only once" {
  excluded = Day { ..day_of(february(24), (640, 27), (640, 30)), excluded_for: "Outage" }
  tab = open_days([
    day_of(february(23), (640, 27), (640, 30)),
    excluded,
    day_of(february(27), (9, 1), (9, 1)),
  ])
  for number in [28, 25] { enter_day(tab, number, (640, 27), (640, 30)) }
  expect offers(tab) == ["Undo Feb 25"]
  tab.click("Undo Feb 25")
  expect logged(tab) == [23, 24, 27, 28]
  expect tab.is_visible("Include Feb 24") and tab.texts(css(".reason")) == ["Excluded: Outage"]
  expect offers(tab).is_empty()
}

test "the offer outlasts a refused entry" {
  tab = open_with_offer()
  for (number, signups) in [(21, 641), (22, 25)] {
    enter_day(tab, number, (640, signups), (640, 35))
    expect tab.count(css(".entry [role=alert]")) == 1 and offers(tab) == ["Undo Feb 28"]
  }

  tab.click("Undo Feb 28")
  expect logged(tab) == [22, 23, 24, 25, 26, 27]
}

test "figures that were refused for a taken date can be added once it's undone" {
  tab = open_with_offer()
  enter_day(tab, 28, (640, 26), (640, 35))
  expect tab.texts(role(:alert)) == ["Feb 28 is already in the diary."]
  tab.click("Undo Feb 28")
  expect tab.texts(role(:alert)).is_empty()
  tab.click("Add day")
  expect scores(tab)[0] == "176 of 4,480 signed up"
}

type Ending = correct | exclude | file | add_elsewhere | reload

test "a reload, or any change to the days in any tab, ends the offer" {
  tab = open_with_offer()
  match each(Ending.all) {
    :reload => tab.reload()
    :correct => correct(tab, "Feb 22", day_of(february(22), (640, 26), (640, 35)))
    :exclude => exclude(tab, "Feb 23")
    :file => finish_experiment(tab)
    :add_elsewhere => {
      other = open_tab("/")
      expect offers(other).is_empty()
      enter_day(other, 21, (640, 25), (640, 35))
      expect offers(other) == ["Undo Feb 21"]
    }
  }

  expect offers(tab).is_empty() and logged(tab).has(28)
}

test "each experiment has its own offer" {
  days = steady(3, (640, 27), (640, 30), from: february(25))
  tab = open_diary(diary_of(["First", "Second"].map(name => experiment_of(days, name: name))))
  for name in ["First", "Second"] {
    tab.click(css("[role=tab]", showing: name))
    enter_day(tab, 28, (640, 27), (640, 30))
  }

  tab.click(css("[role=tab]", showing: "First"))
  tab.click("Undo Feb 28")
  expect logged(tab) == [25, 26, 27] and offers(tab).is_empty()
  tab.click(css("[role=tab]", showing: "Second"))
  expect logged(tab) == [25, 26, 27, 28] and offers(tab) == ["Undo Feb 28"]
}

test "the first entry can be undone, but the plan stays fixed" {
  fixes = "The first day fixes the plan and its stopping lines."
  tab = open_days([])
  expect tab.is_visible("Change the plan") and tab.is_visible(fixes)
  paste_days(tab, steady(14, (640, 35), (640, 25), from: february(15)))
  tab.click("Undo 14 days")
  if each(false, true) { tab.reload() }
  expect banner(tab) == ["Ready for the first day", "No range before a full week."]
  expect logged(tab).is_empty() and tab.value("Date") == "2027-02-28"
  expect tab.texts(css(".plan .badge, .plan > .muted")) == [
    "Fixed since the first day",
    "Undoing the first entry doesn't free the plan. To test with other lines, start a new experiment.",
  ]

  for gone in ["Change the plan", "Finish", fixes] { expect not tab.is_visible(gone) }

  tab.click("Set a limit on the wait")
  expect not tab.is_visible(css("#lift")) and tab.is_visible(css(".alert.fixed"))
  tab.type(css("#limit"), "21")
  tab.click("Save")
  paste_days(tab, steady(7, (640, 25), (640, 35), from: february(22)))
  expect banner(tab) == b_wins and tab.is_visible("Longest you'll wait: 21 counted days.")
  expect tab.count(css(".plan > .muted")) == 0
}

test "an Undo that couldn't be saved is offered for rescue, and not announced" {
  tab = open_with_offer()
  tab.set_storage_full(true)
  if each(false, true) { enter_day(tab, 21, (640, 25), (640, 35)) }
  offer = offers(tab)[0]
  tab.click(offer)
  expect logged(tab).size == if offer == "Undo Feb 21" { 7 } else { 6 }
  expect tab.is_visible("Download them") and not tab.screen().contains("Took out")
}
