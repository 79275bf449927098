import test_tabs { BrowserTab, css }
import ../rules/day { Day }
import ../rules/plan { Plan }
import ../rules/samples { day_of, february, steady }
import ../steps { banner, detail, enter_day, headline, open_days }

with test_tabs

fn b_against_a(tab: BrowserTab) -> Text { tab.texts(css(".scores .figure"))[2] }

fn gates(tab: BrowserTab) -> List<Text> { tab.texts(css(".gates .figure")) }

fn gates_met(tab: BrowserTab) -> List<Text> { tab.texts(css(".gates [data-mark=met] b")) }

test "a new diary waits for everything" {
  tab = open_days([])
  expect headline(tab) == "Ready for the first day"
  expect gates(tab) == ["0 of 7 days", "no visitors yet", "even"]
  expect gates_met(tab).is_empty()
}

test "a runaway result is only declared on the seventh day" {
  tab = open_days(steady(6, (1000, 30), (1000, 60)))
  expect headline(tab) == "Keep going"
  expect detail(tab).starts_with("The path is past a line, but no winner")
  expect detail(tab).ends_with("That needs 1 more day.")
  expect gates_met(tab) == ["A fair split", "A line reached"]

  enter_day(tab, 7, (1000, 30), (1000, 60))
  expect headline(tab) == "Stop and switch to B"
  expect detail(tab).starts_with("“Short” beat “Long”.") and detail(tab).contains("1 test in 20.")
  expect gates_met(tab).size == 3
}

test "between the lines, it says how long is left" {
  // Thirteen days at 0.2276 make 2.9586, and e to that power is 19.27.
  tab = open_days(steady(13, (500, 25), (500, 30)))
  expect headline(tab) == "Keep going"
  expect gates(tab) == ["13 days counted", "50.0% saw B", "19 to 1 for B"]
  expect gates_met(tab) == ["A full week", "A fair split"]
  expect detail(tab)
    .ends_with("about 1 day away if B is 20% better, or about 24 days if they're the same.")
}

test "two equal pages end with A kept" {
  // Twelve days at −0.2075 make −2.4896, which is 12.06 to 1.
  tab = open_days(steady(12, (500, 25), (500, 25)))
  expect headline(tab) == "Stop and keep A"
  expect gates(tab)[2] == "12 to 1 against B"
  expect detail(tab).contains("1 test in 10.")
}

test "the advice to keep A ends with what was measured, before and after it's filed" {
  advice =
    "“Short” doesn't bring the 20% you were looking for. A page that did would fall this far "
      + "in at most 1 test in 10. B's sign-up rate was 50.0% lower than A's."
  tab = open_days(steady(7, (600, 30), (600, 15)))
  expect (headline(tab), detail(tab), b_against_a(tab)) == ("Stop and keep A", advice, "−50.0%")

  tab.click("Finish and file it")
  tab.click("File it")
  expect (headline(tab), detail(tab), b_against_a(tab)) == ("A was kept", advice, "−50.0%")

  tab.click("History")
  expect tab.texts(css(".measured")) == ["−50.0%"]
}

test "the advice to keep A says lower, higher or about the same, as B against A does" {
  left_out = Day { ..day_of(february(8), (600, 0), (600, 60)), excluded_for: "A's form was broken" }
  for (days, figure, comparison) in [
    (steady(7, (600, 10), (600, 0)), "−100.0%", "100.0% lower than"),
    (steady(7, (2000, 80), (2000, 80)), "0.0%", "about the same as"),
    (steady(7, (50_000, 2000), (50_000, 2180)), "+9.0%", "9.0% higher than"),
    (steady(7, (600, 30), (600, 15)) + [left_out], "−50.0%", "50.0% lower than"),

    // These differ by 0.04% and by 0.06%, on each side of where the figure rounds to nothing.
    (steady(7, (90_000, 5000), (90_000, 4998)), "0.0%", "about the same as"),
    (steady(7, (90_000, 5000), (90_000, 5002)), "0.0%", "about the same as"),
    (steady(7, (90_000, 5000), (90_000, 4997)), "−0.1%", "0.1% lower than"),
    (steady(7, (90_000, 5000), (90_000, 5003)), "+0.1%", "0.1% higher than"),
  ] {
    tab = open_days(days)
    expect (headline(tab), b_against_a(tab)) == ("Stop and keep A", figure)
    expect detail(tab).ends_with("1 test in 10. B's sign-up rate was {comparison} A's.")
  }
}

test "the advice to switch says to expect a smaller gain, even if A had no sign-ups" {
  for (a_signups, figure) in [(20, "+60.0%"), (0, "–")] {
    tab = open_days(steady(7, (600, a_signups), (600, 32)))
    expect (headline(tab), b_against_a(tab)) == ("Stop and switch to B", figure)
    expect detail(tab)
      == "“Short” beat “Long”. A page that's no better would get this far in at most 1 test in 20. Expect a somewhat smaller gain than the one measured, since winners tend to have been lucky too."
  }
}

// B does better on every day, but has most of its visitors on the days when few sign up.
test "the advice to switch doesn't speak of a measured gain when the totals show a loss" {
  tab = open_days(List.filled_by(8, i => {
    if i % 2 == 0 {
      day_of(february(i + 1), (60, 54), (30, 30))
    } else {
      day_of(february(i + 1), (30, 0), (60, 18))
    }
  }))

  expect (headline(tab), b_against_a(tab)) == ("Stop and switch to B", "−11.1%")
  expect detail(tab).ends_with(
    "1 test in 20. The test compares them day by day, but the totals show no gain. B's sign-up rate was 11.1% lower than A's."
  )
}

// A does better on every day, but has most of its visitors on the days when few sign up.
test "the advice to keep A explains itself when the totals show the gain that she wanted" {
  tab = open_days(List.filled_by(8, i => {
    if i % 2 == 0 {
      day_of(february(i + 1), (30, 30), (60, 50))
    } else {
      day_of(february(i + 1), (60, 6), (30, 0))
    }
  }))

  expect (headline(tab), b_against_a(tab)) == ("Stop and keep A", "+38.9%")
  expect detail(tab).ends_with(
    "1 test in 10. The test compares them day by day, but the totals do show that gain. B's sign-up rate was 38.9% higher than A's."
  )
}

test "a lopsided day takes back a winner, and is named" {
  tab = open_days(steady(7, (1000, 30), (1000, 60)))
  enter_day(tab, 8, (3000, 30), (1000, 60))
  expect headline(tab) == "Check the traffic split"
  expect detail(tab).starts_with("On Feb 8, B had 25.0% of the visitors")
  expect gates(tab)[1] == "flagged"

  enter_day(tab, 9, (1000, 30), (3000, 60))
  expect detail(tab).starts_with("The split was lopsided on Feb 8 and Feb 9")
}

test "a slow drift is flagged, unless it's what she planned" {
  days = steady(9, (550, 20), (450, 20))
  expect detail(open_days(days)).starts_with("B has had 45.0% of all visitors")
  expect detail(open_days(days)).ends_with("it needs a new experiment with that in its plan.")
  expect headline(open_days(days, planned: Plan { lift: 20, share_b: 45 })) == "Keep going"
}

test "a split of exactly a third is flagged on a busy page, since the nearest plan is 33%" {
  tab = open_days(steady(13, (12_000, 480), (6000, 252)), planned: Plan { lift: 5, share_b: 33 })
  expect banner(tab) == ["Keep going", "Likely range for B against A: −1% to +10%"]
  enter_day(tab, 14, (12_000, 480), (6000, 252))
  expect headline(tab) == "Check the traffic split"
}

test "the scoreboard adds up the counted days of each version" {
  outage = Day { ..day_of(february(2), (900, 90), (700, 7)), excluded_for: "Outage" }
  tab = open_days([
    day_of(february(1), (1000, 40), (1050, 60)),
    outage,
    day_of(february(3), (200, 8), (200, 5)),
  ])
  expect tab.texts(css(".scores dd")) == [
    "4.00%", "48 of 1,200 signed up",
    "5.20%", "65 of 1,250 signed up",
    "+30.0%", "The bar was set at +20%",
  ]
  expect gates(tab)[..2] == ["2 of 7 days", "51.0% saw B"]
}

test "an excluded day has no part in anything that the banner says" {
  wild = Day { ..day_of(february(5), (3000, 25), (500, 300)), excluded_for: "Everything" }
  tab = open_days(steady(4, (500, 25), (500, 30)) + [wild])
  expect gates(tab) == ["4 of 7 days", "50.0% saw B", "2.4 to 1 for B"]
  expect detail(tab)
    == "The first week needs 3 more days. At this pace, a verdict is about 10 days away if B is 20% better, or about 15 days if they're the same."
  expect not tab.is_visible(css(".typo"))

  enter_day(tab, 6, (100, 5), (400, 24))
  expect detail(tab).starts_with("On Feb 6, B had 80.0% of the visitors")
}

test "nothing on the screen speaks of a verdict until there's a winner" {
  for (count, a, b, reached, is_won) in [
    (6, (1000, 30), (1000, 60), "first_week", false),
    (7, (3000, 30), (1000, 60), "check_split", false),
    (13, (500, 25), (500, 30), "keep_going", false),
    (7, (1000, 30), (1000, 60), "switch_to_b", true),
    (7, (1000, 60), (1000, 30), "keep_a", true),
  ] {
    // The last day is yesterday, so the entry card has nothing to ask.
    tab = open_days(steady(count, a, b, from: february(29 - count)))

    // The banner takes its color from this.
    expect tab.attribute(css(".verdict"), "data-verdict") == reached
    expect tab.is_visible("You have a verdict, so there's no need for more days.") == is_won
    expect tab.is_visible("Finish and file it") == is_won
    expect gates_met(tab).has("A fair split") == (reached != "check_split")
    tab.click("Finish")
    expect tab.is_visible("Finish without a verdict?") == not is_won
  }
}
