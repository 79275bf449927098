// Steps that several page tests take. In a test, today is Monday, March 1, 2027.
import test_tabs { BrowserTab, open_tab }

// Starts an experiment with the usual plan: a 20% lift, an even split and standard caution.
pub fn start_experiment(tab: BrowserTab, name: Str) {
  tab.visit("/?show=new")
  tab.type("What are you testing?", name)
  tab.click("Start the diary")
}

pub fn open_experiment() -> BrowserTab {
  tab = open_tab("/")
  start_experiment(tab, "Headline")
  tab
}
