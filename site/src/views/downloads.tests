import test_tabs
import ../rules/day { Day }
import ../rules/samples { day_of, february }
import ../steps { open_days }

with test_tabs

test "an experiment's days can be downloaded for a spreadsheet" {
  outage = Day { ..day_of(february(2), (900, 90), (700, 7)), excluded_for: "=Outage, all day" }
  tab = open_days([day_of(february(1), (1000, 40), (1050, 60)), outage])
  tab.click("More")
  tab.click("Download as CSV")
  expect tab.downloads()[0].name == "Headline.csv"
  expect tab.downloads()[0].text().lines()[1..]
    == ["2027-02-01,1000,40,1050,60,", `2027-02-02,900,90,700,7,"'=Outage, all day"`]
}
