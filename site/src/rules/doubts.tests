import ./samples { day_of, february, steady }

const twenty = Plan { lift: 20 }

test "a winner that needs a day left out is marked as such" {
  var days = steady(14, (500, 25), (500, 30))
  days.push(Day { ..day_of(february(15), (500, 40), (500, 20)), excluded_for: "I didn't like it" })
  expect rests_on_exclusions(twenty, days)

  days = steady(12, (500, 25), (500, 25))
  expect not rests_on_exclusions(twenty, days)
  days.push(Day { ..day_of(february(13), (500, 20), (500, 40)), excluded_for: "I didn't like it" })
  expect rests_on_exclusions(twenty, days)
}
