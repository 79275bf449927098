// Where everything goes on the chart, in percent from its left and its top.
import ./rules/day { Day }
import ./rules/evidence { Step }
import ./rules/plan { Plan }
import ./rules/verdict { full_week }

const most_dates = 8

pub data Point { step: Step, x: F64, y: F64, is_off_scale: Bool, shows_date: Bool }

pub data Plot { upper_y: F64, even_y: F64, lower_y: F64, week_x: F64, points: List<Point> }

data Scale { top: F64, bottom: F64 }

// The scale stretches to fit the path, but only so far, or one huge day would squeeze the two
// lines into one.
fn Scale.fitting(plan: Plan, steps: [Step]) -> Scale {
  (upper, lower) = (plan.upper_line(), plan.lower_line())
  span = upper - lower
  heights = steps.map(step => step.so_far)
  Scale {
    top: ((heights.max() else 0.0) + 0.15 * span).clamp(upper + 0.25 * span, upper + 1.5 * span),
    bottom: ((heights.min() else 0.0) - 0.15 * span).clamp(lower - 1.5 * span, lower - 0.25 * span),
  }
}

fn Scale.y(self, height: F64) -> F64 { 100.0 * (@top - height) / (@top - @bottom) }

// How many entries it takes to get to the seventh counted day.
fn first_week_length(days: [Day]) -> Int {
  // The days that are still to come are taken to count.
  claim result >= 7
  claim result - days[..min(result, days.size)].count(it => it.excluded_for is not none) == 7
  claim result > days.size or days[result - 1].excluded_for is none

  var length = full_week
  for i, day in days {
    invariant length == 7 + days[..min(length, i)].count(it => it.excluded_for is not none)

    if i < length and not day.is_counted() { length += 1 }
  }

  length
}

pub fn of(plan: Plan, days: [Day]) -> Plot {
  // There's a point for each day, and it holds that day's step.
  claim identical(result.points.map(point => point.step), evidence.steps(plan, days))

  steps = evidence.steps(plan, days)
  scale = Scale.fitting(plan, steps)
  week = first_week_length(days)

  // There's always room on the right for days to come.
  slots = max(week + 3, days.size + 1 + days.size / 10)
  date_gap = slots.ceil_div(most_dates)

  var points = List<Point>()
  for i, step in steps {
    y = scale.y(step.so_far)
    points.push(Point {
      step,
      x: 100.0 * F64(i + 1) / F64(slots),
      y: y.clamp(2.0, 98.0),
      is_off_scale: not (2.0 <= y <= 98.0),
      shows_date: i % date_gap == 0,
    })
  }

  Plot {
    upper_y: scale.y(plan.upper_line()),
    even_y: scale.y(0.0),
    lower_y: scale.y(plan.lower_line()),
    week_x: 100.0 * F64(week) / F64(slots),
    points,
  }
}

// The path from its start at even odds, for an SVG polyline.
pub fn Plot.polyline(self) -> Text {
  var text = "0,{@even_y.to_fixed(1)}"
  for point in @points { text.add(" {point.x.to_fixed(1)},{point.y.to_fixed(1)}") }
  text
}

test "a point is drawn past a line just when its evidence is" (any_plan: Plan, days: List<Day>) {
  drawn = of(any_plan, days)
  expect 0.0 < drawn.upper_y < drawn.even_y < drawn.lower_y < 100.0
  for point in drawn.points {
    expect 0.0 < point.x < 100.0 and 0.0 < point.y < 100.0
    expect (point.y <= drawn.upper_y) == (point.step.so_far >= any_plan.upper_line())
    expect (point.y >= drawn.lower_y) == (point.step.so_far <= any_plan.lower_line())
  }
}
