// The path of the evidence between the two stopping lines. Only the path is SVG, so that the words
// and the dots keep their size at any width.
import ../plot { Point }
import ../rules/day { Day }
import ../rules/plan { Plan }
import ../rules/split
import ../words

// With more days than this, full-sized dots would run together.
const roomy_days = 45

pub view Chart(plan: Plan, days: [Day]) {
  live drawn = plot.of(plan, days)

  <div class="chart" class.crowded={days.size > roomy_days} role="img" aria-label={summary(@drawn)}>
    <div class="zone upper version-b" style.height="{@drawn.upper_y.round_to(1)}%">
      <span><b>"Switch to B"</b>" {plan.caution.false_win_odds} to 1 for"</span>
    </div>
    <div class="zone lower version-a" style.top="{@drawn.lower_y.round_to(1)}%">
      <span><b>"Keep A"</b>" {plan.caution.miss_odds} to 1 against"</span>
    </div>
    <div class="week" style.width="{@drawn.week_x.round_to(1)}%"><span>"first week"</span></div>
    <div class="even" style.top="{@drawn.even_y.round_to(1)}%"><span>"even"</span></div>
    <svg viewBox="0 0 100 100" preserveAspectRatio="none">
      <polyline points={@drawn.polyline()}/>
    </svg>
    for i, point in @drawn.points key i {
      <Dot point={point} plan={plan} is_latest={i == days.size - 1}/>
    }
  </div>
}

fn summary(drawn: plot.Plot) -> Text {
  last = drawn.points.last() else return "Two stopping lines, with no days between them yet."
  "The path of the evidence over {words.days(drawn.points.size)}. It ends at {words.odds(last.step.so_far)}."
}

view Dot(point: Point, plan: Plan, is_latest: Bool) {
  day = point.step.day
  date = words.weekday_and_date(day.date)

  <span
    class="dot"
    class.latest={is_latest}
    class.excluded={not day.is_counted()}
    class.lopsided={day.is_counted() and split.is_lopsided(day, plan.share_b)}
    class.above={point.is_off_scale and point.step.so_far > 0.0}
    class.below={point.is_off_scale and point.step.so_far < 0.0}
    style.left="{point.x.round_to(1)}%"
    style.top="{point.y.round_to(1)}%"
    data-tip="{date}: {if day.is_counted() { words.odds(point.step.so_far) } else { "excluded" }}"
  ></span>
  if point.shows_date {
    <span class="date" style.left="{point.x.round_to(1)}%">{words.short_date(day.date)}</span>
  }
}

// Explains the dots that aren't plain ones, if there are any.
pub view Legend(plan: Plan, days: [Day]) {
  <p class="legend">
    if days.any(it => it.is_counted() and split.is_lopsided(it, plan.share_b)) {
      <span><i class="lopsided"></i>"lopsided split"</span>
    }
    if days.any(it => not it.is_counted()) { <span><i class="excluded"></i>"excluded"</span> }
  </p>
}
