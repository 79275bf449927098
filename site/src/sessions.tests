// Two tabs take turns to enter, correct, exclude, include and undo days. After each step, what the
// other tab shows is compared with a plain list of days and the textbook's statistics.
import random { Rng }
import test_tabs { BrowserTab, css, open_tab }
import ./rules/day { Day }
import ./rules/plan { Caution, Limit, Plan }
import ./rules/samples { day_of, february }
import ./rules/textbook
import ./rules/verdict { Verdict }
import ./steps {
  correct, enter_day, exclude, finish_experiment, headline, open_days, paste_days, scores,
}

with test_tabs

// There are few dates, so that the steps often meet.
const dates = 11

table headlines(reached: Verdict) -> (Str, Str) {
  :check_split => ("Check the traffic split", "No verdict")
  :switch_to_b => ("Stop and switch to B", "B won")
  :keep_a      => ("Stop and keep A", "A was kept")
  else         => ("Keep going", "No verdict")
}

// The headlines while it's running and once it's filed.
fn headlines_for(planned: Plan, model: [Day], limit: Limit?) -> (Str, Str) {
  reached = textbook.ending(planned, model)
  is_late = limit is some(days) and model.count(it => it.excluded_for is none) >= days
  if is_late and reached == :keep_going { ("Time's up", "Out of time") } else { headlines(reached) }
}

// One day in forty is lopsided. The others lean by `extra` sign-ups for B.
fn draw_day(edit rng: Rng, number: Int, planned: Plan, extra: Int) -> Day {
  b = 20 * planned.share_b + if rng.below(40) == 0 { 200 } else { rng.below(21) - 10 }
  a = 2000 - b
  day_of(february(number), (a, a / 20 + rng.below(10)), (b, b / 20 + rng.below(10) + extra))
}

fn toggle(tab: BrowserTab, edit entry: Day) {
  if entry.excluded_for is none {
    exclude(tab, "Feb {entry.date.day}")
    entry.excluded_for = "Outage"
  } else {
    tab.click("Include Feb {entry.date.day}")
    entry.excluded_for = none
  }
}

fn take_step(tab: BrowserTab, edit rng: Rng, edit model: List<Day>, drawn: Day) {
  is_taken = model.any(it => it.date == drawn.date)
  position = rng.below(model.size)
  was = copy model[position]
  match rng.below(3) {
    0 => {
      (a, b) = (drawn.a, drawn.b)
      enter_day(tab, drawn.date.day, (a.visitors, a.signups), (b.visitors, b.signups))
      if not is_taken { model.push(drawn) }
    }
    1 => {
      correct(tab, "Feb {was.date.day}", drawn)
      if is_taken and drawn.date != was.date {
        tab.click("Cancel")
      } else {
        model[position] = Day { ..drawn, excluded_for: was.excluded_for }
      }
    }
    else => toggle(tab, edit model[position])
  }
}

// The odds are read back as evidence. They're shown rounded down, by less than a tenth.
fn expect_odds(shown: Str, wanted: F64) {
  if shown == "even" {
    expect wanted.abs() < F64(1.1).ln()
    return
  }

  expect shown.ends_with(if wanted > 0.0 { " to 1 for B" } else { " to 1 against B" })
  ratio = wanted.abs().exp()
  if ratio > 10_000.0 {
    expect shown.starts_with("over 10,000 ")
  } else {
    size = shown.cut(' ').0.replace(",", "").to_float() else panic("no odds in {shown}")
    expect size <= ratio < size + if size < 10.0 { 0.1 } else { 1.0 }
  }
}

fn signed(percent: Int) -> Text {
  if percent > 0 { "+{percent.with_commas()}%" } else { "{percent}%".replace("-", "−") }
}

fn range_for(planned: Plan, model: [Day]) -> Text {
  reached = textbook.ending(planned, model)
  if reached == :check_split { return "No range while the split is flagged." }
  if reached == :first_week { return "No range before a full week." }

  (some(low), some(high)) = textbook.ends(planned, model) else panic("these days are busy enough")
  "Likely range for B against A: {signed(low)} to {signed(high)}"
}

fn expect_shown(tab: BrowserTab, planned: Plan, model: [Day]) {
  kept = model.filter(it => it.excluded_for is none)
  expect scores(tab) == [
    "{kept.sum(it => it.a.signups).with_commas()} of {kept.sum(it => it.a.visitors).with_commas()} signed up",
    "{kept.sum(it => it.b.signups).with_commas()} of {kept.sum(it => it.b.visitors).with_commas()} signed up",
  ]

  odds = tab.texts(css(".gates .figure"))[2]
  expect_odds(odds, textbook.evidence(planned, model))
  expect (tab.attribute(css(".chart"), "aria-label") else "").ends_with("It ends at {odds}.")
  expect tab.count(css(".dot.excluded")) == model.size - kept.size

  // A winner comes with all three ticks, and only then.
  reached = textbook.ending(planned, model)
  ticks = tab.texts(css(".gates [data-mark=met] b"))
  expect (ticks.size == 3) == (reached is :switch_to_b | :keep_a)
  expect ticks.has("A full week") == (kept.size >= 7)

  expect tab.texts(css(".range")) == [range_for(planned, model)]

  in_order = model.sorted_by(it => it.date.day)
  logged = tab.texts(css(".so-far")).reversed()
  expect logged.size == model.size
  for i, entry in in_order {
    if entry.excluded_for is none {
      expect_odds(logged[i], textbook.evidence(planned, in_order[..=i]))
    } else {
      expect logged[i] == "–"
    }
  }
}

// Returns each verdict that was shown on the way, and its headline.
fn run_session(seed: Int, limit: Limit?) -> List<(Verdict, Text)> {
  var rng = random.new(seed), seen = List<(Verdict, Text)>()
  planned = Plan {
    lift: 15 + rng.below(20),
    share_b: 30 + rng.below(41),
    caution: Caution.all[seed % 3],
  }

  extra = [-8, 5, 16][seed / 2 % 3]
  var model = List<Day>()
  for number in 1..=8 { model.push(draw_day(edit rng, number, planned, extra)) }

  tabs = [open_days(model, planned: planned, limit: limit), open_tab("/")]
  for turn in 0..12 {
    (acting, watching) = (tabs[turn % 2], tabs[1 - turn % 2])
    drawn = draw_day(edit rng, 1 + rng.below(dates), planned, extra)
    take_step(acting, edit rng, edit model, drawn)
    reached = textbook.ending(planned, model)
    wanted: Text = headlines_for(planned, model, limit).0
    expect headline(watching) == wanted
    expect_shown(watching, planned, model)
    seen.push((reached, wanted))
  }

  finish_experiment(tabs[0])
  tabs[1].visit("/?experiment=headline")
  expect headline(tabs[1]) == headlines_for(planned, model, limit).1
  expect_shown(tabs[1], planned, model)
  for tab in tabs { tab.close() }
  seen
}

test "whatever two tabs do to the days, the page shows the textbook's figures and verdict" {
  set_time_limit(180s)
  limit: Limit? = each(none, some(8))
  var seen = List<(Verdict, Text)>()
  for seed in 0..6 { seen.append(run_session(seed, limit)) }

  // The sessions would show little if they missed a verdict.
  for wanted in Verdict.all { expect seen.any(it => it.0 == wanted) }
  expect seen.any(it => it.1 == "Time's up") == (limit is not none)
}

// The one entry that can be undone, if there is one, is that of the tab at this position.
data Offer { tab: Int, label: Text, days_before: List<Day> }

fn offer_after(tab: Int, was: [Day], now: [Day]) -> Offer? {
  added = now[was.size..]
  first = try added.first()
  label = if added.size == 1 { "Undo Feb {first.date.day}" } else { "Undo {added.size} days" }
  Offer { tab, label, days_before: was }
}

fn paste_step(tab: BrowserTab, edit model: List<Day>, rows: [Day]) {
  added = rows.filter(row => not model.any(it => it.date == row.date))
  if added.is_empty() { return }
  paste_days(tab, rows)
  model.append(added)
}

// Returns the label of each Undo that was pressed.
fn run_undoing_session(seed: Int) -> List<Text> {
  var rng = random.new(seed), pressed = List<Text>(), offer: Offer? = none
  planned = Plan { lift: 20 }
  var model = List<Day>()
  for number in 1..=6 { model.push(draw_day(edit rng, 2 * number, planned, 10)) }

  tabs = [open_days(model), open_tab("/")]
  for _ in 0..14 {
    acting = rng.below(2)
    was = copy model
    if offer is some(open) and open.tab == acting and rng.below(4) > 0 {
      tabs[acting].click(open.label)
      pressed.push(open.label)
      model = copy open.days_before
      offer = none
    } else {
      first = 1 + rng.below(14)
      drawn = List.filled_by(3, i => draw_day(edit rng, first + i, planned, 10))
      if rng.below(3) == 0 {
        paste_step(tabs[acting], edit model, drawn)
      } else {
        take_step(tabs[acting], edit rng, edit model, drawn[0])
      }

      if model != was { offer = offer_after(acting, was, model) }
    }

    for position, tab in tabs {
      wanted: Text = if offer is some(open) and open.tab == position { open.label } else { "" }
      expect tab.texts(css(".undo")).join("|") == wanted
    }

    expect headline(tabs[1 - acting]) == headlines_for(planned, model, none).0
    expect_shown(tabs[1 - acting], planned, model)
  }

  for tab in tabs { tab.close() }
  pressed
}

test "whatever two tabs enter and undo, only the latest entry is offered, and it comes out whole" {
  set_time_limit(180s)
  var pressed = List<Text>()
  for seed in 0..6 { pressed.append(run_undoing_session(seed)) }

  expect pressed.any(it => it.starts_with("Undo Feb")) and pressed.any(it => it.ends_with("days"))
}
