// Steps that several page tests take. In a test, today is Monday, March 1, 2027.
import test_tabs { BrowserTab, open_tab }

// Starts an experiment with the usual plan: a 20% lift, an even split and standard caution.
pub fn start_experiment(tab: BrowserTab, name: Str) {
  tab.visit("/?show=new")
  tab.type("What are you testing?", name)
  tab.click("Start the diary")
}

pub fn open_experiment() -> BrowserTab {
  tab = open_tab("/")
  start_experiment(tab, "Headline")
  tab
}

// Each version is given as its visitors and then its sign-ups.
pub fn type_figures(tab: BrowserTab, a: (Int, Int), b: (Int, Int)) {
  tab.type("A visitors", "{a.0}")
  tab.type("A sign-ups", "{a.1}")
  tab.type("B visitors", "{b.0}")
  tab.type("B sign-ups", "{b.1}")
}

// Enters a day of February 2027.
pub fn enter_day(tab: BrowserTab, number: Int, a: (Int, Int), b: (Int, Int)) {
  if tab.is_visible("Add an earlier day") { tab.click("Add an earlier day") }
  tab.type("Date", "2027-02-{number.zero_pad(2)}")
  type_figures(tab, a, b)
  tab.click("Add day")
}
