import json
import test_tabs { BrowserTab, open_tab }
import ../rules/samples { day_of, diary_of, experiment_of, february }
import ../steps { enter_day, open_days, paste_days, restore_from, start_experiment }

with test_tabs

test "a damaged diary is reported, and can be rescued" {
  tab = open_tab("/")
  tab.store(:unsent, "diary", `{"experiments":`)
  tab.reload()
  tab.click("Download it")
  expect tab.downloads()[0].text() == `{"experiments":`
}

test "a damaged diary can still be downloaded after she's started afresh" {
  tab = open_tab("/")
  tab.store(:unsent, "diary", `{"experiments":`)
  tab.reload()
  tab.click("Try an example")
  tab.reload()
  tab.click("History")
  tab.click("Download the unreadable diary")
  expect tab.downloads()[0].text() == `{"experiments":`

  phone = open_tab("/?show=history", browser: "phone")
  expect not phone.is_visible("Download the unreadable diary")
  for control in ["This morning", "Try an example", "History"] { phone.click(control) }
  expect not phone.is_visible("Download the unreadable diary")
}

type NextStep = nothing | example | new_experiment | restore | failed_save

test "whatever she does next, every tab offers the latest damaged text, unchanged" {
  step = each(NextStep.all)
  (tab, watching) = (open_tab("/"), open_tab("/?show=history"))
  for damaged in [`{"experiments":{"one":7}}`, " “Größe”\r\n\t"] {
    tab.set_storage_full(false)
    tab.store(:unsent, "diary", damaged)
    tab.visit("/")
    tab.set_storage_full(step == :failed_save)
    match step {
      :nothing => {}
      :example | :failed_save => tab.click("Try an example")
      :new_experiment => start_experiment(tab, "Pricing")
      :restore => restore_from(tab, json.encode(diary_of([experiment_of([])])))
    }

    tab.click("History")
    expect unreadable_offered(tab) == damaged and unreadable_offered(watching) == damaged
    tab.reload()
    expect unreadable_offered(tab) == damaged
  }
}

test "the latest damaged text is offered however many came before it" {
  set_time_limit(120s)
  tab = open_tab("/")
  for number in 1..=11 {
    tab.store(:unsent, "diary", "damage {number}")
    tab.visit("/")
    for control in ["Try an example", "History"] { tab.click(control) }
    expect unreadable_offered(tab) == "damage {number}"
  }
}

fn unreadable_offered(tab: BrowserTab) -> Text? {
  tab.click("Download the unreadable diary")
  tab.downloads().last()?.text()
}

test "a day that couldn't be saved is reported, and can be rescued" {
  tab = open_days([])
  enter_day(tab, 27, (100, 5), (100, 6))
  expect tab.is_visible("Saturday, Feb 27 is in the diary.")
  tab.set_storage_full(true)
  enter_day(tab, 28, (100, 5), (100, 6))
  expect not tab.is_visible("Sunday, Feb 28 is in the diary.")
  tab.click("Download them")
  expect tab.downloads()[0].text().contains("2027-02-28")
}

type Addition = typed_day | pasted_day | restored_experiment

test "whatever adds to the diary is announced if it's saved, and offered for rescue if not" {
  tab = open_days([])
  is_full = each(false, true)
  tab.set_storage_full(is_full)
  announcement: Text = match each(Addition.all) {
    :typed_day => {
      enter_day(tab, 28, (100, 5), (100, 6))
      "Sunday, Feb 28 is in the diary."
    }
    :pasted_day => {
      paste_days(tab, [day_of(february(28), (100, 5), (100, 6))])
      "Added 1 day."
    }
    :restored_experiment => {
      restore_from(tab, json.encode(diary_of([experiment_of([], name: "Pricing")])))
      "Restored 1 experiment."
    }
  }

  expect (tab.is_visible(announcement), tab.is_visible("Download them")) == (not is_full, is_full)
}
