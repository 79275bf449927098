import test_tabs { css, open_tab }
import ../rules/day { Day }
import ../rules/diary { Diary }
import ../rules/experiment { Experiment, Labels }
import ../rules/plan { Plan }
import ../rules/samples { day_of, days_after, february, march, steady }
import ../steps { open_diary }

with test_tabs

// It's finished `ago` days before today, or with none it's still running.
fn file(
  edit saved: Diary,
  name: Str,
  lift: plan.Lift,
  days: [Day],
  ago: Int?,
  limit: plan.Limit? = none,
) {
  expect saved.add(
    name,
    Experiment(Labels { name, a: "Old", b: "New" }, Plan { lift }, limit: limit),
  )
  _ = saved.enter(name, days, :typed, "earlier", march(1))
  if ago is some(count) {
    saved.apply(name, :finish("Note on {name}"), days_after(march(1), -count))
  }
}

test "the history has each finished experiment, latest first" {
  var saved = Diary()
  outage = Day { ..day_of(february(8), (1000, 90), (1000, 0)), excluded_for: "Outage" }
  file(edit saved, "Video", 30, steady(9, (1000, 50), (1000, 45)), 2)
  file(edit saved, "Headline", 20, steady(7, (1000, 40), (1000, 60)) + [outage], 10)
  file(edit saved, "Running", 20, steady(7, (1000, 40), (1000, 60)), none)
  file(edit saved, "Color", 10, steady(3, (100, 0), (100, 1)), 5)
  file(edit saved, "Price", 25, steady(8, (1000, 50), (1000, 50)), 6)
  tab = open_diary(saved)
  tab.click("History")

  expect tab.is_visible("4 finished experiments: 1 won by B, 2 that kept A, and 1 with no verdict.")
  expect tab.texts(css(".name a")) == ["Video", "Color", "Price", "Headline"]
  expect tab.texts(css(".outcome")) == ["A was kept", "No verdict", "A was kept", "B won"]
  expect tab.texts(css(".measured")) == ["−10.0%", "–", "0.0%", "+50.0%"]
  expect tab.texts(css(".ends")) == ["−26% to +7%", "−17% to +18%", "+24% to +78%"]
  expect tab.texts(css(".planned")) == ["+30%", "+10%", "+25%", "+20%"]
  expect tab.texts(css(".days")) == ["9", "3", "8", "7"]
  expect tab.texts(css(".finished"))[0] == "Feb 27, 2027"

  // A row's small path is the one on its own chart.
  small_path = tab.attribute(css("tbody tr:last-child polyline"), "points")
  tab.click("Headline")
  expect tab.texts(css("blockquote")) == ["Note on Headline"]
  expect tab.attribute(css(".chart polyline"), "points") == small_path
}

test "an experiment that ended with its split flagged says so in place of a gain" {
  var saved = Diary()
  bot = Day { ..day_of(february(4), (900, 20), (470, 60)), excluded_for: "A bot" }
  file(edit saved, "Flagged", 20, steady(3, (900, 20), (470, 60)), 1)
  file(edit saved, "Early", 20, steady(3, (600, 20), (600, 32)), 2)
  file(edit saved, "Mended", 20, steady(3, (600, 20), (600, 22)) + [bot], 3)
  file(edit saved, "No sign-ups", 20, steady(3, (900, 0), (470, 60)), 4)
  tab = open_diary(saved)
  tab.click("History")

  expect tab.texts(css(".outcome")) == List.filled(4, Text("No verdict"))
  expect tab.texts(css(".measured")) == ["split flagged", "+60.0%", "+10.0%", "split flagged"]
  expect not tab.screen().contains("474.5")
}

test "a flagged experiment sorts with those that have no figure" {
  var saved = Diary()
  file(edit saved, "Flagged gain", 20, steady(3, (900, 20), (470, 60)), 1)
  file(edit saved, "Gain", 20, steady(3, (600, 20), (600, 32)), 2)
  file(edit saved, "No figure", 20, steady(3, (600, 0), (600, 1)), 3)
  file(edit saved, "Loss", 20, steady(3, (600, 30), (600, 15)), 4)
  file(edit saved, "Flagged loss", 20, steady(3, (900, 90), (470, 1)), 5)
  tab = open_diary(saved)
  tab.click("History")

  tab.click("B against A")
  expect tab.texts(css(".measured")) == ["−50.0%", "+60.0%", "split flagged", "–", "split flagged"]
  tab.click("B against A")
  expect tab.texts(css(".measured")) == ["+60.0%", "−50.0%", "split flagged", "–", "split flagged"]
}

test "an empty history says what it's for" {
  expect open_tab("/?show=history").is_visible("Nothing has finished yet")
}

test "a full week that ended flagged, or between the lines, isn't counted as keeping A" {
  var saved = Diary()
  file(edit saved, "Flagged", 20, steady(7, (900, 90), (470, 1)), 1)
  file(edit saved, "Between", 20, steady(11, (500, 25), (500, 25)), 2)
  tab = open_diary(saved)
  tab.click("History")
  expect tab.is_visible("2 finished experiments: 2 with no verdict.")
}

test "the marks of earlier experiments show on a phone, and change no number and no order" {
  slip = day_of(february(8), (40, 2), (40, 25))
  unwanted = Day { ..day_of(february(9), (1000, 900), (1000, 0)), excluded_for: "Odd" }
  var saved = Diary()
  file(edit saved, "Plain", 20, steady(7, (1000, 40), (1000, 80)), 1)
  file(edit saved, "Doubtful", 20, steady(7, (1000, 40), (1000, 60)) + [slip, unwanted], 2)
  file(edit saved, "Modest", 20, steady(7, (1000, 40), (1000, 56)), 3)
  tab = open_diary(saved)
  tab.click("History")

  // Doubtful has 445 sign-ups against 282.
  tab.click("B against A")
  expect tab.texts(css(".measured")) == ["+40.0%", "+57.8%", "+100.0%"]
  tab.click("Outcome")
  expect tab.texts(css(".name a")) == ["Modest", "Doubtful", "Plain"]

  tab.resize(320, 700)
  expect tab.texts(css(".doubt")) == ["unusual figure", "rests on excluded days"]
  for mark in tab.texts(css(".doubt")) {
    box = tab.bounding_box(css(".doubt", text: mark))
    expect 0.0 <= box.x < box.x + box.width <= 320.0
  }
}

test "an experiment that ran out of time is counted and sorted with those that have no verdict" {
  between = steady(14, (640, 27), (640, 30))
  var saved = Diary()
  file(edit saved, "Between", 20, between, 1)
  file(edit saved, "Won", 20, steady(7, (640, 25), (640, 35)), 2, limit: 7)
  file(edit saved, "Late", 20, between, 3, limit: 14)
  file(edit saved, "Kept", 20, steady(11, (640, 27), (640, 27)), 4, limit: 7)
  file(edit saved, "Short of its limit", 20, between, 5, limit: 15)
  file(edit saved, "Flagged", 20, steady(7, (900, 20), (470, 60)), 6, limit: 7)
  file(edit saved, "Early", 20, between[..3], 7, limit: 7)
  tab = open_diary(saved)
  tab.click("History")
  expect tab.is_visible("7 finished experiments: 1 won by B, 1 that kept A, and 5 with no verdict.")

  tab.click("Outcome")
  expect tab.texts(css(".outcome")) == [
    "No verdict", "No verdict", "No verdict", "Out of time", "No verdict", "B won", "A was kept",
  ]
}
