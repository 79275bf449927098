// One experiment, and the only ways in which it can change.
import json { Json }
import time { Date }
import ./day { Day, Reading }
import ./evidence
import ./likely { LikelyRange }
import ./overflow
import ./plan { Limit, Plan }
import ./running_totals
import ./split
import ./typed_date { DateOrder }
import ./typos { Suspect }
import ./verdict { Verdict }

// What the experiment and its two versions are called. These can be changed at any time.
pub data Labels { name: Text, a: Text, b: Text }

pub type Refusal =
  | plan_is_fixed
  | limit_is_fixed
  | finished
  | nothing_entered
  | not_over(Date)
  | already_entered(Date)
  | moved(Date)
  | no_such_day
  | no_such_experiment
  | nothing_to_undo

// The verdict isn't stored, so not even a saved file can have a winner that the days don't support.
pub type Experiment {
  pub readonly labels: Labels,
  pub readonly plan: Plan,
  pub readonly days: List<Day> = [],
  pub readonly finished_on: Date? = none,
  pub readonly takeaway: Text = "",
  pub readonly limit: Limit? = none,
  pub readonly was_emptied: Bool = false,      // Whether an Undo has ever taken out its only days.
  pub readonly date_order: DateOrder? = none,  // Her choice in the latest paste that needed one.
}
  // The days are in order, and no date is there twice.
  claim every i in 1..@days.size { @days[i - 1].date < @days[i].date }
  claim every method { keeps_its_word(old self, self) }
  claim every method except [put_back_days] { @days.size >= old @days.size }
  claim every method except [put_back_days] { forgets_nothing(old self, self) }
  claim every method except [keep_date_order] { @date_order == old @date_order }

pub Experiment is Json

// The stopping lines come from the plan alone, and that's fixed once the first day is entered. Not
// even undoing that day frees it again, and a finished experiment keeps its figures and its limit
// for good.
pub fn keeps_its_word(was: Experiment, now: Experiment) -> Bool {
  (not was.is_plan_fixed() or (now.is_plan_fixed() and now.plan == was.plan))
    and (was.finished_on is none or (now.finished_on == was.finished_on and now.days == was.days))
    and (was.finished_on is none or now.limit == was.limit)
}

// The type's claims and the diary's all go through keeps_its_word, so this says what it has to rule
// out: a line that moves under the path, or a verdict that changes after it's filed.
pub proof fn word_is_enough(was: Experiment, now: Experiment) {
  require keeps_its_word(was, now)

  claim if was.days.size > 0 or was.was_emptied {
    (now.days.size > 0 or now.was_emptied)
      and now.plan.lift == was.plan.lift
      and now.plan.share_b == was.plan.share_b
      and identical(now.plan.upper_line(), was.plan.upper_line())
      and identical(now.plan.lower_line(), was.plan.lower_line())
  }

  claim if was.finished_on is not none {
    now.finished_on is not none and now.days == was.days and now.verdict() == was.verdict()
  }

  claim if was.finished_on is not none {
    now.is_out_of_time() == was.is_out_of_time() and now.likely_range() == was.likely_range()
  }
}

// Whether any of its days has, or once had, this date and these figures.
pub spec fn Experiment.has_had(self, reading: Reading) -> Bool {
  any day in @days { day.has_been(reading) }
}

pub spec fn forgets_nothing(was: Experiment, now: Experiment) -> Bool {
  every reading: Reading { not was.has_had(reading) or now.has_had(reading) }
}

pub spec fn differs_only_in_days(was: Experiment, now: Experiment) -> Bool {
  now.labels == was.labels
    and now.plan == was.plan
    and now.finished_on == was.finished_on
    and now.takeaway == was.takeaway
    and now.limit == was.limit
    and now.was_emptied == was.was_emptied
    and now.date_order == was.date_order
}

pub fn Experiment.new(take labels: Labels, plan: Plan, limit: Limit? = none) -> Experiment {
  claim result.labels == labels and result.plan == plan and result.limit == limit
  claim result.days.is_empty() and result.is_running() and not result.is_plan_fixed()
  claim result.date_order is none

  Experiment { labels, plan, limit }
}

pub fn Experiment.is_running(self) -> Bool { @finished_on is none }

pub fn Experiment.is_plan_fixed(self) -> Bool { not @days.is_empty() or @was_emptied }

pub fn Experiment.counted_days(self) -> List<Day> {
  claim identical(result, @days.filter(it => it.excluded_for is none))

  day.counted(@days)
}

pub fn Experiment.totals(self) -> day.Totals {
  // Both versions are added up over the very same days.
  spec kept = @days.filter(it => it.excluded_for is none)

  claim never panics
  claim result.a.visitors == kept.sum(it => it.a.visitors)
  claim result.b.visitors == kept.sum(it => it.b.visitors)
  claim result.a.signups == kept.sum(it => it.a.signups)
  claim result.b.signups == kept.sum(it => it.b.signups)

  proof overflow.calendar_runs_out(@days)
  day.totals(@counted_days())
}

pub fn Experiment.evidence(self) -> F64 {
  // It's over the counted days alone, and it's where the chart and the log end.
  claim identical(result, evidence.added_up(@plan, @days.filter(it => it.excluded_for is none)))
  claim identical(result, evidence.steps(@plan, @days).last()?.so_far else 0.0)

  evidence.total(@plan, @counted_days())
}

// This is the verdict that the page shows, whether the experiment is running or finished.
pub fn Experiment.verdict(self) -> Verdict {
  spec kept = @days.filter(it => it.excluded_for is none)
  spec is_flagged = split.is_past_a_limit(kept, @plan.share_b)
  spec is_allowed = kept.size >= 7 and not is_flagged

  claim never panics
  claim result == verdict.judge(@plan, @days)

  // No winner is declared before a full week, or while the traffic split is flagged.
  claim (result == :check_split) == is_flagged
  claim (result == :first_week) == (kept.size < 7 and not is_flagged)
  claim (result == :switch_to_b) == (is_allowed and @evidence() >= @plan.upper_line())
  claim (result == :keep_a) == (is_allowed and @evidence() <= @plan.lower_line())

  // Advice to keep A always has a "B against A" figure to end with.
  claim if result == :keep_a { @totals().lift() is not none }

  proof overflow.calendar_runs_out(@days)

  proof keeping_a_has_a_figure(self)

  // These bounds keep the proof that nothing overflows short.
  prove kept.size <= overflow.most_days
  prove 0 <= kept.sum(it => it.a.visitors) <= overflow.most_visitors
  prove 0 <= kept.sum(it => it.b.visitors) <= overflow.most_visitors
  verdict.judge(@plan, @days)
}

pub fn Experiment.likely_range(self) -> LikelyRange {
  // It never disagrees with the verdict that it's shown beside.
  claim (result.ends() is some(ends) and ends.low >= 0) == (@verdict() == :switch_to_b)
  claim (result.ends()?.high is some(high) and high <= @plan.lift) == (@verdict() == :keep_a)

  likely.range(@plan, @days)
}

// Time's up only takes the place of "keep going", so a limit hides no winner and no flagged split.
pub fn Experiment.is_out_of_time(self) -> Bool {
  spec kept = @days.filter(it => it.excluded_for is none)
  spec is_flagged = split.is_past_a_limit(kept, @plan.share_b)

  claim result == (@limit is some(limit) and kept.size >= limit and @verdict() == :keep_going)
  claim if result {
    kept.size >= 7 and not is_flagged and not @verdict().names_winner()
  }

  @days_to_limit() is some(left) and left <= 0 and @verdict() == :keep_going
}

// In counted days. It's negative once she has gone past the limit.
pub fn Experiment.days_to_limit(self) -> Int? { (try @limit) - @counted_days().size }

// These are the three warnings that come with a verdict. None holds it back.
pub fn Experiment.unusual_figures(self) -> List<Suspect> { typos.suspects(@counted_days()) }

pub fn Experiment.rests_on_exclusions(self) -> Bool { verdict.rests_on_exclusions(@plan, @days) }

pub fn Experiment.looks_like_totals(self) -> Bool {
  spec kept = @days.filter(it => it.excluded_for is none)

  claim result
    == (kept.size >= 5 and every i in 1..kept.size {
      (was, now) = (kept[i - 1], kept[i])
      now.a.visitors + now.b.visitors > was.a.visitors + was.b.visitors
        and now.a.visitors >= was.a.visitors
        and now.a.signups >= was.a.signups
        and now.b.visitors >= was.b.visitors
        and now.b.signups >= was.b.signups
    })

  running_totals.look_likely(@counted_days())
}

pub fn Experiment.has_day(self, date: Date) -> Bool {
  claim result == @days.map(day => day.date).has(date)

  @days.any(day => day.date == date)
}

pub fn Experiment.latest_day_not_over(self, today: Date) -> Date? {
  claim (result is none) == every day in @days { day.date < today }
  claim if result is some(date) {
    @has_day(date) and not (date < today) and every day in @days { not (date < day.date) }
  }

  @days.last_where(day => not (day.date < today))?.date
}

// Whether nothing would be lost if `other`, another copy of this experiment, were thrown away.
pub fn Experiment.has_all_of(self, other: Experiment) -> Bool {
  other.labels == @labels
    and other.plan == @plan
    and other.days.all(theirs => @days.any(ours => ours.has_all_of(theirs)))
    and (other.is_running() or other.finished_on == @finished_on)
    and (other.takeaway.is_empty() or other.takeaway == @takeaway)
    and (other.limit is none or other.limit == @limit)
    and (other.date_order is none or other.date_order == @date_order)
}

pub fn Experiment.rename(edit self, take labels: Labels) {
  claim identical(self, Experiment { ..old self, labels })

  @labels = labels
}

pub fn Experiment.note(edit self, take takeaway: Text) {
  claim identical(self, Experiment { ..old self, takeaway })

  @takeaway = takeaway
}

pub fn Experiment.keep_date_order(edit self, order: DateOrder) {
  claim identical(self, Experiment { ..old self, date_order: order })

  @date_order = order
}

pub fn Experiment.replan(edit self, plan: Plan) {
  claim succeeds == (not old @is_plan_fixed() or plan == old @plan)
  claim if fails { identical(self, old self) }
  claim if succeeds { identical(self, Experiment { ..old self, plan }) }

  if @is_plan_fixed() and plan != @plan { fail Refusal.plan_is_fixed }
  @plan = plan
}

// Sets or changes the limit, or with none clears it.
pub fn Experiment.set_limit(edit self, limit: Limit?) {
  claim succeeds == (old @is_running() or limit == old @limit)
  claim if fails { identical(self, old self) }
  claim if succeeds { identical(self, Experiment { ..old self, limit }) }

  // A limit never moves a line, makes or takes away a winner, or hides a flagged split.
  claim @plan == old @plan and @verdict() == old @verdict()
  claim @likely_range() == old @likely_range()

  if not @is_running() and limit != @limit { fail Refusal.limit_is_fixed }
  @limit = limit
}

// Only a day that's over can be entered, so a week can't be filled in ahead of time.
pub fn Experiment.add_day(edit self, take entry: Day, today: Date) {
  claim succeeds == (old @is_running() and entry.date < today and not old @has_day(entry.date))
  claim if fails { identical(self, old self) }
  claim if succeeds { is_permutation(@days, old @days + [entry]) }
  claim differs_only_in_days(old self, self)

  if not @is_running() { fail Refusal.finished }
  if not (entry.date < today) { fail Refusal.not_over(entry.date) }
  if @has_day(entry.date) { fail Refusal.already_entered(entry.date) }
  insert_in_order(edit @days, entry)
}

fn insert_in_order(edit days: List<Day>, take entry: Day) {
  claim days.has(entry) and every day in old days { days.has(day) }

  position = days.find_where(day => entry.date < day.date) else days.size
  days.insert(position, entry)
}

// Goes back to the days that it had before an entry. She has seen that entry's path by now, so the
// plan stays fixed even if no day is left.
pub fn Experiment.put_back_days(edit self, before: Experiment) {
  proved require @is_running()

  claim identical(self, Experiment { ..old self, days: before.days, was_emptied: @was_emptied })
  claim @is_plan_fixed() == (old @is_plan_fixed() or not before.days.is_empty())

  if not @days.is_empty() and before.days.is_empty() { @was_emptied = true }
  @days = before.days
}

// Replaces the date and the figures of the day at `date`. If it was excluded, it stays so.
pub fn Experiment.correct_day(edit self, date: Date, entry: Day, today: Date) {
  claim succeeds == (old self).can_correct(date, entry.date, today)
  claim if fails { identical(self, old self) }
  claim if succeeds { is_corrected(old @days, @days, date, entry) }
  claim differs_only_in_days(old self, self)

  position = @position_to_change(date)
  if not (entry.date < today) { fail Refusal.not_over(entry.date) }
  if entry.date != date and @has_day(entry.date) { fail Refusal.already_entered(entry.date) }
  prove every i, day in @days { i == position or day.date != date }
  was = @days.remove(position)
  insert_in_order(edit @days, was.corrected_to(entry))
}

// A day that's there may keep its date or move to a free one, which has to be over.
pub spec fn Experiment.can_correct(self, from: Date, to: Date, today: Date) -> Bool {
  @is_running() and @has_day(from) and to < today and (to == from or not @has_day(to))
}

// The day that was at `date` has the entry's date and figures, and is excluded just if it was
// before. The other days are all still there, and no more have come.
pub spec fn is_corrected(was: [Day], now: [Day], date: Date, entry: Day) -> Bool {
  now.size == was.size and every day in was {
    now.has(if day.date == date { day.corrected_to(entry) } else { day })
  }
}

// Excludes the day for a reason, or with none counts it again.
pub fn Experiment.set_exclusion(edit self, date: Date, reason: Text?) {
  claim succeeds == (old @is_running() and old @has_day(date))
  claim if fails { identical(self, old self) }
  claim if succeeds { has_exclusion_set(old @days, @days, date, reason) }
  claim differs_only_in_days(old self, self)

  position = @position_to_change(date)
  @days[position].excluded_for = reason
}

// The day at `date` has this exclusion, and every figure and every other day is as it was.
pub spec fn has_exclusion_set(was: [Day], now: [Day], date: Date, reason: Text?) -> Bool {
  now.size == was.size and every i, day in was {
    now[i] == if day.date == date { Day { ..day, excluded_for: reason } } else { day }
  }
}

fn Experiment.position_to_change(self, date: Date) -> Size {
  if not @is_running() { fail Refusal.finished }
  @days.find_where(day => day.date == date) else fail Refusal.no_such_day
}

// She can finish at any point, but that doesn't change the verdict, so it can't make a winner.
pub fn Experiment.finish(edit self, today: Date) {
  claim succeeds == (old @is_running() and not old @days.is_empty())
  claim if fails { identical(self, old self) }
  claim if succeeds {
    identical(self, Experiment { ..old self, finished_on: today })
  }

  claim if succeeds { not @is_running() }
  claim @verdict() == old @verdict()
  claim @is_out_of_time() == old @is_out_of_time() and @likely_range() == old @likely_range()

  // Nor can it hide a reason to doubt one.
  claim @unusual_figures() == old @unusual_figures()
  claim @rests_on_exclusions() == old @rests_on_exclusions()
  claim @looks_like_totals() == old @looks_like_totals()

  if not @is_running() { fail Refusal.finished }
  if @days.is_empty() { fail Refusal.nothing_entered }
  @finished_on = today
}

// The lower line is below even odds, and the path can't get there without what the figure needs.
proof fn keeping_a_has_a_figure(trial: Experiment) {
  spec kept = trial.days.filter(it => it.excluded_for is none)

  claim if evidence.added_up(trial.plan, kept) <= trial.plan.lower_line() {
    0 < kept.sum(it => it.a.signups) <= kept.sum(it => it.a.visitors)
      and kept.sum(it => it.b.visitors) > 0
  }
}
