import test_tabs { BrowserTab, css, open_tab }

with test_tabs

fn counts(tab: BrowserTab) -> List<Int?> {
  tab.texts(css(".fooled")).map(it => it.cut(' ').0.to_int())
}

test "each method's count of false winners is the number of red paths that it draws" {
  tab = open_tab("/?show=how")
  calculator = tab.count(css("figure:first-child polyline.false"))
  diary = tab.count(css("figure:last-child polyline.false"))
  expect counts(tab) == [some(calculator), some(diary)]
  expect diary <= 10 and calculator >= 40
  expect tab.count(css("figure polyline")) == 400

  tab.click("Run another 200")
  expect counts(tab) != [some(calculator), some(diary)]
}

test "it explains the range, and how often each end is wrong" {
  shown = open_tab("/?show=how").screen()
  expect shown.contains("low end is too high no more often than your plan risks a false win")
  expect shown.contains("high end is too low no more often than it risks a miss")
}
