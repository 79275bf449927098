import test_tabs { css, open_tab }
import ../rules/day { Day }
import ../rules/experiment { Experiment, changed }
import ../rules/plan { Plan }
import ../rules/samples { day_of, days_after, diary_of, experiment_of, february, march, steady }
import ../steps { open_diary }

with test_tabs

// Finishes it this many days before today.
fn filed(ago: Int, running: Experiment) -> Experiment {
  changed(running, :finish("Note on {running.labels.name}"), days_after(march(1), -ago))
}

test "the history has each finished experiment, latest first" {
  outage = Day { ..day_of(february(8), (1000, 90), (1000, 0)), excluded_for: "Outage" }
  (ten, quarter, thirty) = (Plan { lift: 10 }, Plan { lift: 25 }, Plan { lift: 30 })
  tab = open_diary(diary_of([
    filed(2, experiment_of(steady(9, (1000, 50), (1000, 45)), name: "Video", planned: thirty)),
    filed(10, experiment_of(steady(7, (1000, 40), (1000, 60)) + [outage], name: "Headline")),
    experiment_of(steady(7, (1000, 40), (1000, 60)), name: "Running"),
    filed(5, experiment_of(steady(3, (100, 0), (100, 1)), name: "Color", planned: ten)),
    filed(6, experiment_of(steady(8, (1000, 50), (1000, 50)), name: "Price", planned: quarter)),
  ]))
  tab.click("History")

  expect tab.is_visible("4 finished experiments: 1 won by B, 2 that kept A, and 1 with no verdict.")
  expect tab.texts(css(".name a")) == ["Video", "Color", "Price", "Headline"]
  expect tab.texts(css(".outcome")) == ["A was kept", "No verdict", "A was kept", "B won"]
  expect tab.texts(css(".measured")) == ["−10.0%", "–", "0.0%", "+50.0%"]
  expect tab.texts(css(".ends")) == ["−26% to +7%", "−17% to +18%", "+24% to +78%"]
  expect tab.texts(css(".planned")) == ["+30%", "+10%", "+25%", "+20%"]
  expect tab.texts(css(".days")) == ["9", "3", "8", "7"]
  expect tab.texts(css(".finished"))[0] == "Feb 27, 2027"

  // A row's small path is the one on its own chart.
  small_path = tab.attribute(css("tbody tr:last-child polyline"), "points")
  tab.click("Headline")
  expect tab.texts(css("blockquote")) == ["Note on Headline"]
  expect tab.attribute(css(".chart polyline"), "points") == small_path
}

test "an experiment that ended with its split flagged says so in place of a gain" {
  bot = Day { ..day_of(february(4), (900, 20), (470, 60)), excluded_for: "A bot" }
  tab = open_diary(diary_of([
    filed(1, experiment_of(steady(3, (900, 20), (470, 60)), name: "Flagged")),
    filed(2, experiment_of(steady(3, (600, 20), (600, 32)), name: "Early")),
    filed(3, experiment_of(steady(3, (600, 20), (600, 22)) + [bot], name: "Mended")),
    filed(4, experiment_of(steady(3, (900, 0), (470, 60)), name: "No sign-ups")),
  ]))
  tab.click("History")

  expect tab.texts(css(".outcome")) == List.filled(4, Text("No verdict"))
  expect tab.texts(css(".measured")) == ["split flagged", "+60.0%", "+10.0%", "split flagged"]
  expect not tab.screen().contains("474.5")
}

test "a flagged experiment sorts with those that have no figure" {
  tab = open_diary(diary_of([
    filed(1, experiment_of(steady(3, (900, 20), (470, 60)), name: "Flagged gain")),
    filed(2, experiment_of(steady(3, (600, 20), (600, 32)), name: "Gain")),
    filed(3, experiment_of(steady(3, (600, 0), (600, 1)), name: "No figure")),
    filed(4, experiment_of(steady(3, (600, 30), (600, 15)), name: "Loss")),
    filed(5, experiment_of(steady(3, (900, 90), (470, 1)), name: "Flagged loss")),
  ]))
  tab.click("History")

  tab.click("B against A")
  expect tab.texts(css(".measured")) == ["−50.0%", "+60.0%", "split flagged", "–", "split flagged"]
  tab.click("B against A")
  expect tab.texts(css(".measured")) == ["+60.0%", "−50.0%", "split flagged", "–", "split flagged"]
}

test "an empty history says what it's for" {
  expect open_tab("/?show=history").is_visible("Nothing has finished yet")
}

test "a full week that ended flagged, or between the lines, isn't counted as keeping A" {
  tab = open_diary(diary_of([
    filed(1, experiment_of(steady(7, (900, 90), (470, 1)), name: "Flagged")),
    filed(2, experiment_of(steady(11, (500, 25), (500, 25)), name: "Between")),
  ]))
  tab.click("History")
  expect tab.is_visible("2 finished experiments: 2 with no verdict.")
}

test "the marks of earlier experiments show on a phone, and change no number and no order" {
  slip = day_of(february(8), (40, 2), (40, 25))
  unwanted = Day { ..day_of(february(9), (1000, 900), (1000, 0)), excluded_for: "Odd" }
  tab = open_diary(diary_of([
    filed(1, experiment_of(steady(7, (1000, 40), (1000, 80)), name: "Plain")),
    filed(2, experiment_of(steady(7, (1000, 40), (1000, 60)) + [slip, unwanted], name: "Doubtful")),
    filed(3, experiment_of(steady(7, (1000, 40), (1000, 56)), name: "Modest")),
  ]))
  tab.click("History")

  // Doubtful has 445 sign-ups against 282.
  tab.click("B against A")
  expect tab.texts(css(".measured")) == ["+40.0%", "+57.8%", "+100.0%"]
  tab.click("Outcome")
  expect tab.texts(css(".name a")) == ["Modest", "Doubtful", "Plain"]

  tab.resize(320, 700)
  expect tab.texts(css(".doubt")) == ["unusual figure", "rests on excluded days"]
  for mark in tab.texts(css(".doubt")) {
    box = tab.bounding_box(css(".doubt", text: mark))
    expect 0.0 <= box.x < box.x + box.width <= 320.0
  }
}

test "an experiment that ran out of time is counted and sorted with those that have no verdict" {
  between = steady(14, (640, 27), (640, 30))
  tab = open_diary(diary_of([
    filed(1, experiment_of(between, name: "Between")),
    filed(2, experiment_of(steady(7, (640, 25), (640, 35)), name: "Won", limit: 7)),
    filed(3, experiment_of(between, name: "Late", limit: 14)),
    filed(4, experiment_of(steady(11, (640, 27), (640, 27)), name: "Kept", limit: 7)),
    filed(5, experiment_of(between, name: "Short of its limit", limit: 15)),
    filed(6, experiment_of(steady(7, (900, 20), (470, 60)), name: "Flagged", limit: 7)),
    filed(7, experiment_of(between[..3], name: "Early", limit: 7)),
  ]))
  tab.click("History")
  expect tab.is_visible("7 finished experiments: 1 won by B, 1 that kept A, and 5 with no verdict.")

  tab.click("Outcome")
  expect tab.texts(css(".outcome")) == [
    "No verdict", "No verdict", "No verdict", "Out of time", "No verdict", "B won", "A was kept",
  ]
}
