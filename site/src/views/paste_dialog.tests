import test_tabs { css }
import ../rules/samples { february, steady }
import ../steps { banner, exclude, open_days, preview_paste, scores, start_experiment }

with test_tabs

test "pasting the whole sheet adds only the new days" {
  tab = open_days(steady(2, (100, 5), (100, 6)))
  preview_paste(tab, """
    Date,A,A sign-ups,B,B sign-ups
    2027-02-01,100,5,100,6
    2027-02-02,999,5,100,6
    2027-02-04,300,20,310,30
    2027-02-03,200,10,190,12
    2027-03-01,7,0,9,1
    """)
  expect tab.texts(css(".lines span")) == [
    "This row is taken for a heading, so it's left out.",
    "Feb 1, 2027 is already in the diary.",
    "Feb 2, 2027 has other figures in the diary, and keeps them.",
    "Feb 4, 2027: A 20 of 300, B 30 of 310",
    "Feb 3, 2027: A 10 of 200, B 12 of 190",
    "Mar 1, 2027 isn't over yet, so it's left out.",
  ]
  tab.click("Add 2 days")
  expect not tab.is_visible(css("dialog"))
  expect scores(tab) == ["40 of 700 signed up", "54 of 700 signed up"]
  expect tab.value("Date") == "2027-02-05"
}

test "one bad row holds back the rest, and is pointed out" {
  tab = open_days([])
  tab.click("Paste several days")
  expect tab.is_disabled("Add days")
  tab.type("Rows", "2027-02-01,100,5,100,6\n\n2027-02-02,100,5,6,100")
  expect tab.texts(css(".lines small")) == ["Row 3"]
  expect tab.texts(css(".lines span")) == ["B has more sign-ups than visitors."]
  expect tab.is_disabled("Add 1 day")
}

test "she can say that the day comes first" {
  tab = open_days([])
  preview_paste(tab, "2027/1/2,100,5,100,6")
  expect not tab.is_visible("Day first")
  tab.type("Rows", "1-2-2027,100,5,100,6")
  tab.click("Month first")
  expect tab.has_text(css(".lines"), "Jan 2, 2027")
  tab.click("Day first")
  tab.click("Add 1 day")
  expect tab.texts(css(".day")) == ["Monday, Feb 1"]
}

test "Enter doesn't get past the question or a bad row either" {
  tab = open_days([])
  preview_paste(tab, "1/2/2027,100,5,100,6\n2/2/2027,100,5,100")
  tab.press_in("Month first", "enter")
  tab.click("Month first")
  tab.press_in("Month first", "enter")
  expect tab.is_visible(css("dialog")) and tab.count(css(".day")) == 0
}

test "an unreadable row at the top holds back the rest, as it would further down" {
  tab = open_days([])
  preview_paste(tab, "2027-02-01 640 25 652 31\n2027-02-02,640,25,652,31")
  expect tab.texts(css(".lines li")) == ["Row 1 This row doesn't have five columns."]
  expect tab.is_disabled("Add 1 day")
}

test "a sheet whose dates are filled in ahead can be pasted whole" {
  tab = open_days([])
  preview_paste(tab, "2027-02-28\t640\t25\t652\t31\n2027-03-01\t\t\t\t\n2027-03-02\t\t\t\t\n")
  expect tab.texts(css(".lines span")) == [
    "Feb 28, 2027: A 25 of 640, B 31 of 652",
    "Mar 1, 2027 isn't over yet, so it's left out.",
    "Mar 2, 2027 isn't over yet, so it's left out.",
  ]
  tab.click("Add 1 day")
  expect tab.texts(css(".day")) == ["Sunday, Feb 28"]
}

test "a paste that couldn't be saved isn't announced as added" {
  tab = open_days([])
  is_full = each(false, true)
  tab.set_storage_full(is_full)
  preview_paste(tab, "2027-02-28,640,25,652,31")
  tab.click("Add 1 day")
  expect tab.is_visible("Added 1 day.") == not is_full
}

test "a day with no visitors is left out of a paste, unless it has sign-ups" {
  tab = open_days([])
  preview_paste(tab, "2027-02-01,40,2,38,3\n2027-02-02,0,1,0,0\n2027-02-03,41,1,44,2")
  expect tab.texts(css(".lines li")) == ["Row 2 A has more sign-ups than visitors."]
  expect tab.is_disabled("Add 2 days")

  tab.type("Rows", "2027-02-01,40,2,38,3\n2027-02-02,0,0,0,0\n2027-02-03,41,1,44,2")
  expect tab.texts(css(".lines li")) == [
    "Row 1 Feb 1, 2027: A 2 of 40, B 3 of 38",
    "Row 2 Feb 2, 2027 had no visitors, so it's left out.",
    "Row 3 Feb 3, 2027: A 1 of 41, B 2 of 44",
  ]
  tab.click("Add 2 days")
  expect tab.is_visible("2 of 7 days")
  expect tab.texts(css(".day")) == ["Wednesday, Feb 3", "Monday, Feb 1"]
}

test "a row of zeros doesn't erase a day, and she's told that the diary disagrees" {
  tab = open_days(steady(1, (100, 5), (100, 6)))
  preview_paste(tab, "2027-02-01,0,0,0,0\n2027-02-02,41,1,44,2")
  expect tab.texts(css(".lines span"))[0]
    == "Feb 1, 2027 had no visitors, so it's left out. The diary has other figures for it, and keeps them."
  tab.click("Add 1 day")
  expect tab.is_visible("6 of 141 signed up")
}

const out_of_order = "These headings aren't in order. Put A's two columns before B's."

fn week_under(headings: Str, figures: Str) -> Text {
  headings + List.filled_by(7, i => "\n2027-02-{22 + i},{figures}").join("")
}

test "headings that put B first hold back the paste, until the columns are put right" {
  tab = open_days([])
  preview_paste(
    tab,
    week_under("Date,B visitors,B sign-ups,A visitors,A sign-ups", "640,25,640,35"),
  )
  expect tab.texts(css(".lines li")) == ["Row 1 {out_of_order}"]
  expect tab.is_disabled("Add 7 days")

  tab.type("Rows", week_under("Date,A visitors,A sign-ups,B visitors,B sign-ups", "640,35,640,25"))
  tab.click("Add 7 days")
  expect banner(tab) == ["Stop and keep A", "Likely range for B against A: −45% to −11%"]
}

test "headings hold back a paste just if one names the wrong version for its column" {
  tab = open_days([])
  tab.click("Paste several days")
  for headings in [
    "date,b_visitors,b_signups,a_visitors,a_signups",
    "Date,A visitors,B visitors,A sign-ups,B sign-ups",
    ",B,,A\nDate,Visitors,Sign-ups,Visitors,Sign-ups",
  ] {
    tab.type("Rows", week_under(headings, "640,25,640,35"))
    expect tab.texts(css(".lines li")) == ["Row 1 {out_of_order}"]
    expect tab.is_disabled("Add 7 days")
  }

  for headings in [
    "A/B test,Visitors,Sign-ups,Visitors,Sign-ups",
    "Date,Visitors (A),Sign-ups (A),B visitors a day,Sign-ups (B)",
  ] {
    tab.type("Rows", week_under(headings, "640,25,640,35"))
    expect tab.texts(css(".lines span"))[0] == "This row is taken for a heading, so it's left out."
    expect tab.is_enabled("Add 7 days")
  }
}

test "a row that's left out is muted, unless it has visitors and the diary disagrees" {
  tab = open_days(steady(2, (640, 27), (640, 33), from: february(27)))
  preview_paste(tab, """
    Date,A,A sign-ups,B,B sign-ups
    2027-02-25,0,0,0,0
    2027-02-26,640,27,640,33
    2027-02-27,640,27,640,33
    2027-02-28,640,27,640,34
    2027-03-01,640,27,640,33
    """)
  expect tab.texts(css(".lines .muted small")) == ["Row 1", "Row 2", "Row 4", "Row 6"]
  expect tab.texts(css(".lines li:not(.muted)")) == [
    "Row 3 Feb 26, 2027: A 27 of 640, B 33 of 640",
    "Row 5 Feb 28, 2027 has other figures in the diary, and keeps them.",
  ]
  expect tab.is_enabled("Add 1 day")

  // A row of zeros is muted even if the diary disagrees with it.
  tab.type("Rows", "2027-02-28,0,0,0,0")
  expect tab.texts(css(".lines .muted small")) == ["Row 1"]
}

test "the page's own CSV can be pasted back, unless a day is excluded" {
  tab = open_days(steady(2, (640, 27), (640, 33), from: february(27)))
  has_exclusion = each(false, true)
  if has_exclusion { exclude(tab, "Feb 28") }
  for control in ["More", "Download as CSV"] { tab.click(control) }
  sheet = tab.downloads()[0].text()

  start_experiment(tab, "Copy")
  preview_paste(tab, sheet)
  if has_exclusion {
    expect tab.texts(css(".lines li")) == ["Row 3 This row doesn't have five columns."]
  } else {
    expect tab.texts(css(".lines span")) == [
      "This row is taken for a heading, so it's left out.",
      "Feb 27, 2027: A 27 of 640, B 33 of 640",
      "Feb 28, 2027: A 27 of 640, B 33 of 640",
    ]
    expect tab.is_enabled("Add 2 days")
  }
}
