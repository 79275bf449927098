// The page has to follow the device's date within two seconds.
import clock { FakeClock }
import test_tabs { BrowserTab, css, open_blank_tab, wait }
import ./rules/samples { february, steady }
import ./steps { open_days, open_experiment, saved_in, start_experiment, type_figures }

with test_tabs, Clock = FakeClock()

// The clock starts at 09:00 UTC on March 1. A page only reads the setting as it loads.
fn set_clock_before_midnight(ahead: Duration) { Clock.ms += (15h - ahead).ms() }

fn add_typed_day(tab: BrowserTab) -> List<Text> {
  type_figures(tab, (640, 27), (640, 31))
  tab.click("Add day")
  saved_in(tab).experiments.values()[0].days.map(day => "{day.date}")
}

test "two seconds after midnight, her figures go under the day that has just ended" {
  set_clock_before_midnight(10s)
  tab = open_experiment()
  expect tab.value("Date") == "2027-02-28"
  wait(12s)
  expect tab.value("Date") == "2027-03-01"
  expect add_typed_day(tab) == ["2027-03-01"]
  expect tab.is_visible("You're up to date")
}

test "figures that she began typing before midnight keep their date" {
  set_clock_before_midnight(10s)
  tab = open_experiment()
  tab.type("A visitors", "6")
  wait(12s)
  expect tab.texts(css(".entry h2")) == ["Sunday, Feb 28, 2 days ago"]
  expect add_typed_day(tab) == ["2027-02-28"]
  expect tab.value("Date") == "2027-03-01"
}

test "an experiment that was up to date asks for the new day by the same time" {
  set_clock_before_midnight(10s)
  tab = open_days(steady(2, (640, 27), (640, 31), from: february(27)))
  expect tab.is_visible("You're up to date")
  wait(12s)
  expect tab.texts(css(".entry h2")) == ["Yesterday's figures"]
  expect tab.value("Date") == "2027-03-01"
}

test "whenever it was opened, the form changes in the two seconds after her own midnight" {
  set_time_limit(120s)
  ahead = each(1500ms, 7s, 31s, 10m + 300ms)
  (zone, offset) = each(("UTC", 0m), ("Asia/Kolkata", 330m), ("America/New_York", -300m))
  set_clock_before_midnight(ahead + offset)
  tab = open_blank_tab()
  tab.set_time_zone(zone)
  start_experiment(tab, "Headline")
  if each(false, true) { tab.hide() }
  wait(ahead - 1s)
  expect tab.value("Date") == "2027-02-28"
  wait(3s)
  expect tab.value("Date") == "2027-03-01"
}
