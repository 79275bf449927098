// The only ways in which an experiment can change.
part of experiment

// Anything that she can do to an experiment, except add days, which is for Diary.enter.
pub type Change =
  | revise(Labels, Plan, Limit?)
  | correct_day(Date, Day)
  | exclude_day(date: Date, reason: Text)
  | count_day(Date)
  | finish(takeaway: Text)
  | note(takeaway: Text)

// How days come in. A paste has her choice of day or month first, if its rows needed one.
pub type Source = typed | pasted(order: DateOrder?)

pub type Refusal =
  | plan_is_fixed
  | limit_is_fixed
  | finished
  | nothing_entered
  | not_over(Date)
  | already_entered(Date)
  | moved(Date)
  | no_such_day
  | no_such_experiment
  | nothing_to_undo

// This and `entered` work on a copy, so that a refusal partway leaves nothing half done.
pub fn changed(was: Experiment, change: Change, today: Date) -> Experiment {
  claim succeeds == is_allowed(was, change, today)
  claim if succeeds { is_made(was, result, change, today) }
  claim if succeeds { keeps_its_word(was, result) and forgets_nothing(was, result) }

  var now = was
  match change {
    :revise(labels, plan, limit) => {
      now.replan(plan)
      now.set_limit(limit)
      now.rename(labels)
    }
    :correct_day(date, correction) => now.correct_day(date, correction, today)
    :exclude_day(date, reason) => now.set_exclusion(date, reason)
    :count_day(date) => now.set_exclusion(date, none)
    :finish(takeaway) => {
      now.finish(today)
      now.note(takeaway)
    }
    :note(takeaway) => now.note(takeaway)
  }

  now
}

pub fn entered(was: Experiment, days: [Day], source: Source, today: Date) -> Experiment {
  claim succeeds == can_enter(was, days, source, today)
  claim if succeeds { is_entered(was, result, days, source) }
  claim if succeeds { keeps_its_word(was, result) and forgets_nothing(was, result) }

  // The preview leaves such rows out, but a tab that's behind may not have heard of the move.
  if source is :pasted(_)
      and days.first_where(row => day.moved_to(was.days, row.reading()) is not none) is some(row) {
    fail Refusal.moved(row.date)
  }

  var now = was
  for at, day in days {
    invariant differs_only_in_days(was, now) and is_permutation(now.days, was.days + days[..at])
    invariant can_add(was, days[..at], today)

    now.add_day(day, today)
  }

  if source is :pasted(some(chosen)) and not days.is_empty() { now.keep_date_order(chosen) }
  now
}

pub fn Experiment.rename(edit self, take labels: Labels) {
  claim identical(self, Experiment { ..old self, labels })

  @labels = labels
}

pub fn Experiment.note(edit self, take takeaway: Text) {
  claim identical(self, Experiment { ..old self, takeaway })

  @takeaway = takeaway
}

pub fn Experiment.keep_date_order(edit self, order: DateOrder) {
  claim identical(self, Experiment { ..old self, date_order: order })

  @date_order = order
}

pub fn Experiment.replan(edit self, plan: Plan) {
  claim succeeds == (not old @is_plan_fixed() or plan == old @plan)
  claim if fails { identical(self, old self) }
  claim if succeeds { identical(self, Experiment { ..old self, plan }) }

  if @is_plan_fixed() and plan != @plan { fail Refusal.plan_is_fixed }
  @plan = plan
}

// Sets or changes the limit, or with none clears it.
pub fn Experiment.set_limit(edit self, limit: Limit?) {
  claim succeeds == (old @is_running() or limit == old @limit)
  claim if fails { identical(self, old self) }
  claim if succeeds { identical(self, Experiment { ..old self, limit }) }

  // A limit never moves a line, makes or takes away a winner, or hides a flagged split.
  claim @plan == old @plan and @verdict() == old @verdict()
  claim @likely_range() == old @likely_range()

  if not @is_running() and limit != @limit { fail Refusal.limit_is_fixed }
  @limit = limit
}

// Only a day that's over can be entered, so a week can't be filled in ahead of time.
pub fn Experiment.add_day(edit self, take added: Day, today: Date) {
  claim succeeds == (old @is_running() and added.date < today and not old @has_day(added.date))
  claim if fails { identical(self, old self) }
  claim if succeeds { is_permutation(@days, old @days + [added]) }
  claim differs_only_in_days(old self, self)

  if not @is_running() { fail Refusal.finished }
  if not (added.date < today) { fail Refusal.not_over(added.date) }
  if @has_day(added.date) { fail Refusal.already_entered(added.date) }
  insert_in_order(edit @days, added)
}

fn insert_in_order(edit days: List<Day>, take added: Day) {
  claim days.has(added) and every day in old days { days.has(day) }

  position = days.find_where(day => added.date < day.date) else days.size
  days.insert(position, added)
}

// Goes back to the days that it had before an entry. She has seen that entry's path by now, so the
// plan stays fixed even if no day is left.
pub fn Experiment.put_back_days(edit self, before: Experiment) {
  proved require @is_running()

  claim identical(self, Experiment { ..old self, days: before.days, was_emptied: @was_emptied })
  claim @is_plan_fixed() == (old @is_plan_fixed() or not before.days.is_empty())

  if not @days.is_empty() and before.days.is_empty() { @was_emptied = true }
  @days = before.days
}

// Replaces the date and the figures of the day at `date`. If it was excluded, it stays so.
pub fn Experiment.correct_day(edit self, date: Date, correction: Day, today: Date) {
  claim succeeds == (old self).can_correct(date, correction.date, today)
  claim if fails { identical(self, old self) }
  claim if succeeds { is_corrected(old @days, @days, date, correction) }
  claim differs_only_in_days(old self, self)

  position = @position_to_change(date)
  if not (correction.date < today) { fail Refusal.not_over(correction.date) }
  if correction.date != date and @has_day(correction.date) {
    fail Refusal.already_entered(correction.date)
  }

  prove every i, day in @days { i == position or day.date != date }
  was = @days.remove(position)
  insert_in_order(edit @days, was.corrected_to(correction))
}

// Excludes the day for a reason, or with none counts it again.
pub fn Experiment.set_exclusion(edit self, date: Date, reason: Text?) {
  claim succeeds == (old @is_running() and old @has_day(date))
  claim if fails { identical(self, old self) }
  claim if succeeds { has_exclusion_set(old @days, @days, date, reason) }
  claim differs_only_in_days(old self, self)

  position = @position_to_change(date)
  @days[position].excluded_for = reason
}

fn Experiment.position_to_change(self, date: Date) -> Size {
  if not @is_running() { fail Refusal.finished }
  @days.find_where(day => day.date == date) else fail Refusal.no_such_day
}

// She can finish at any point, but that doesn't change the verdict, so it can't make a winner.
pub fn Experiment.finish(edit self, today: Date) {
  claim succeeds == (old @is_running() and not old @days.is_empty())
  claim if fails { identical(self, old self) }
  claim if succeeds {
    identical(self, Experiment { ..old self, finished_on: today })
  }

  claim @verdict() == old @verdict()
  claim @is_out_of_time() == old @is_out_of_time() and @likely_range() == old @likely_range()

  // Nor can it hide a reason to doubt one.
  claim @doubts() == old @doubts()

  if not @is_running() { fail Refusal.finished }
  if @days.is_empty() { fail Refusal.nothing_entered }
  @finished_on = today
}
