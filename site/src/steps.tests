// Steps that several page tests take. In a test, today is Monday, March 1, 2027.
import json
import test_tabs { BrowserTab, css, open_tab }
import ./rules/day { Day }
import ./rules/diary { Diary }
import ./rules/plan { Limit, Plan }
import ./rules/samples { diary_of, experiment_of }

// Starts an experiment with the usual plan: a 20% lift, an even split and standard caution.
pub fn start_experiment(tab: BrowserTab, name: Str) {
  tab.visit("/?show=new")
  tab.type("What are you testing?", name)
  tab.click("Start the diary")
}

pub fn open_experiment() -> BrowserTab {
  tab = open_tab("/")
  start_experiment(tab, "Headline")
  tab
}

// Each version is given as its visitors and then its sign-ups.
pub fn type_figures(tab: BrowserTab, a: (Int, Int), b: (Int, Int)) {
  tab.type("A visitors", "{a.0}")
  tab.type("A sign-ups", "{a.1}")
  tab.type("B visitors", "{b.0}")
  tab.type("B sign-ups", "{b.1}")
}

// Enters a day of February 2027.
pub fn enter_day(tab: BrowserTab, number: Int, a: (Int, Int), b: (Int, Int)) {
  if tab.is_visible("Add an earlier day") { tab.click("Add an earlier day") }
  tab.type("Date", "2027-02-{number.zero_pad(2)}")
  type_figures(tab, a, b)
  tab.click("Add day")
}

// Gives the day that the log shows as `label`, such as "Feb 3", this date and these figures.
pub fn correct(tab: BrowserTab, label: Str, wanted: Day) {
  tab.click("Correct {label}")
  tab.type(css("dialog [type=date]"), "{wanted.date}")
  for (letter, tally) in [("A", wanted.a), ("B", wanted.b)] {
    tab.type(css("dialog [aria-label='{letter} visitors']"), "{tally.visitors}")
    tab.type(css("dialog [aria-label='{letter} sign-ups']"), "{tally.signups}")
  }

  tab.click("Save the correction")
}

pub fn exclude(tab: BrowserTab, label: Str, reason: Str = "Outage") {
  tab.click("Exclude {label}")
  tab.type("What went wrong?", reason)
  tab.click("Exclude from both")
}

// Leaves the dialog open on these rows.
pub fn preview_paste(tab: BrowserTab, rows: Str) {
  tab.click("Paste several days")
  tab.paste("Rows", rows)
}

pub fn paste_days(tab: BrowserTab, days: [Day]) {
  rows = days.map(it => "{it.date},{it.a.visitors},{it.a.signups},{it.b.visitors},{it.b.signups}")
  preview_paste(tab, rows.join("\n"))
  tab.click(css("dialog button.primary"))
}

pub fn finish_experiment(tab: BrowserTab) {
  for control in ["Finish", "File it"] { tab.click(control) }
}

pub fn delete_experiment(tab: BrowserTab) {
  for control in ["More", "Delete", "Delete it"] { tab.click(control) }
}

pub fn headline(tab: BrowserTab) -> Text { tab.texts(css(".verdict h2")).join("") }

pub fn detail(tab: BrowserTab) -> Text { tab.texts(css(".verdict [role=status] p")).join("") }

// A's total and B's, as in "18 of 300 signed up".
pub fn scores(tab: BrowserTab) -> List<Text> { tab.texts(css(".scores dd", showing: "signed up")) }

// The headline and the range.
pub fn banner(tab: BrowserTab) -> List<Text> { tab.texts(css(".verdict h2, .verdict .range")) }

// Opens the page on a saved experiment that has these days. Its id is "headline".
pub fn open_days(
  days: [Day],
  planned: Plan = Plan { lift: 20 },
  limit: Limit? = none,
) -> BrowserTab {
  open_diary(diary_of([experiment_of(days, planned: planned, limit: limit)]))
}

pub fn open_diary(saved: Diary) -> BrowserTab {
  tab = open_tab("/")
  tab.store(:unsent, "diary", json.encode(saved))
  tab.reload()
  tab
}

pub fn take_backup(tab: BrowserTab) -> Text {
  tab.click("History")
  tab.click("Download a backup")
  tab.downloads().last()?.text() else panic("nothing was downloaded")
}

pub fn restore_from(tab: BrowserTab, text: Str) {
  tab.click("History")
  tab.add_file("backup.json", "application/json", text.bytes)
  tab.type(css("input[type=file]"), "backup.json")
}

pub fn saved_in(tab: BrowserTab) -> Diary {
  json.try_decode<Diary>(tab.stored(:unsent, "diary") else "") else panic("no diary is saved")
}
