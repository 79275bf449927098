import random
import test_tabs { BrowserTab, css, open_tab, role, wait }
import ../rules/day { Day }
import ../rules/plan { Caution, Plan }
import ../rules/samples { date_of, day_of, days_after, february, steady }
import ../steps { open_days }

with test_tabs

fn style(tab: BrowserTab, selector: Str) -> Text {
  tab.attribute(css(selector), "style") else panic("it has no style")
}

// The lines are at 2.9957 and −2.3026, and a quarter of the gap is added above and below. So the
// chart runs from 4.3203 down to −3.6272, and one unit of evidence is 12.583% of its height.
test "the path and the lines are drawn to one scale" {
  tab = open_days([
    day_of(february(1), (1000, 50), (1000, 60)),  // +0.4552
    Day { ..day_of(february(2), (1000, 0), (1000, 90)), excluded_for: "A's form was broken" },
    day_of(february(3), (1000, 60), (1000, 50)),  // −1.3680
  ])
  expect style(tab, ".upper").contains("height: 16.7%")
  expect style(tab, ".even").contains("top: 54.4%")
  expect style(tab, ".lower").contains("top: 83.3%")
  expect tab.attribute(css("polyline"), "points") == "0,54.4 9.1,48.6 18.2,48.6 27.3,65.8"
  expect style(tab, ".latest").contains("left: 27.3%")
  expect style(tab, ".latest").contains("top: 65.8%")
  expect tab.texts(css(".chart .date")) == ["Feb 1", "Feb 3"]

  // The excluded day makes the first week eight entries long, out of room for eleven.
  expect style(tab, ".week").contains("width: 72.7%")
  expect tab.attribute(css(".dot.excluded"), "data-tip") == "Tuesday, Feb 2: excluded"
  expect tab.texts(css(".legend span")) == ["excluded"]

  tab.hover(css(".latest"))
  wait(1s)
  expect tab.texts(role(:tooltip)) == ["Wednesday, Feb 3: 2.4 to 1 against B"]
}

test "the lines are labeled from the plan" {
  tab = open_days([], planned: Plan { lift: 15, caution: :careful })
  expect tab.texts(css(".zone")) == ["Switch to B 100 to 1 for", "Keep A 20 to 1 against"]
  expect tab.texts(css(".evidence h2")) == ["Is B 15% better, or no better?"]
}

test "a lopsided day is marked, and one far off the chart is pinned to its edge" {
  tab = open_days(steady(2, (500, 25), (500, 30)) + [day_of(february(3), (9000, 25), (1000, 900))])
  expect tab.count(css(".dot.lopsided")) == 1
  expect style(tab, ".dot.lopsided.above").contains("top: 2%")
  expect tab.texts(css(".legend span")) == ["lopsided split"]
}

test "a path that falls through the lower line doesn't run through its label" {
  tab = open_days(steady(7, (600, 30), (600, 15)))
  tab.resize(each(1280, 360), 900)
  label = tab.bounding_box(css(".lower span"))
  expect not tab.bounding_boxes(css(".dot")).any(dot => dot.overlaps(label))
  expect not tab.bounding_box(css(".chart polyline")).overlaps(label)
}

test "on a phone, the first week's words don't run into the upper line's label" {
  tab = open_days(steady(7, (600, 30), (600, 15)))
  tab.resize(360, 900)
  expect not tab.bounding_box(css(".week span")).overlaps(tab.bounding_box(css(".upper span")))
}

// Neither label is cut off, or has anything else over it.
fn expect_clear_labels(tab: BrowserTab) {
  card = tab.bounding_box(css(".card:has(.chart)"))
  labels = tab.bounding_boxes(css(".zone span"))
  others = tab.bounding_boxes(css(".chart :is(svg, .dot, .date, .week, .week span, .even span)"))
    + tab.bounding_boxes(css(".card:has(.chart) > :not(.chart)"))
  expect labels.size == 2
  for label in labels {
    expect card.x < label.x and label.x + label.width < card.x + card.width
    expect card.y < label.y and label.y + label.height < card.y + card.height
    expect others.filter(other => other.overlaps(label)) == []
  }
}

// A run takes over a second in Chromium, so this draws from a few seeds and has no parameters.
test "both lines' labels are clear wherever the path goes" {
  set_time_limit(120s)
  var rng = random.new(each(0..24))
  planned = Plan { lift: 1 + rng.below(300), caution: Caution.all[rng.below(Caution.all.size)] }
  most_signups = 1 + rng.below(100)
  var days = List<Day>()
  for i in 0..rng.below(61) {
    days.push(
      day_of(
        days_after(date_of(2027, 1, 31), -i),
        (100, rng.below(most_signups)),
        (100, rng.below(most_signups)),
      )
    )
  }

  tab = open_days(days, planned: planned)
  for width in [320, 1280] {
    tab.resize(width, 900)
    expect_clear_labels(tab)
  }
}

test "the labels are clear before the first day" {
  tab = open_days([])
  tab.resize(each(320, 1280), 900)
  expect_clear_labels(tab)
}

test "the labels are clear of a path that's pinned to both edges, and on the welcome screen" {
  // The first two days swing from one edge to the other, close to the left, where the labels are.
  swing = [
    day_of(date_of(2027, 1, 2), (900, 0), (900, 300)),
    day_of(date_of(2027, 1, 3), (900, 900), (900, 0)),
  ]
  tab = open_days(swing + steady(28, (900, 30), (900, 30)), planned: Plan {
    lift: 20,
    caution: :careful,
  })

  expect tab.count(css(".dot.above")) > 0 and tab.count(css(".dot.below")) > 0
  welcome = open_tab("/", browser: "another")
  for shown in [tab, welcome] {
    for width in [320, 1280] {
      shown.resize(width, 900)
      expect_clear_labels(shown)
    }
  }
}
