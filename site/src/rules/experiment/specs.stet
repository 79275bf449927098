// What the claims about changes mean. None of this runs, and it's kept apart from the code in
// changes.stet so that one slip can't be in both.
part of experiment

// Whether any of its days has, or once had, this date and these figures.
pub spec fn Experiment.has_had(self, reading: Reading) -> Bool {
  any day in @days { day.has_been(reading) }
}

pub spec fn forgets_nothing(was: Experiment, now: Experiment) -> Bool {
  every reading: Reading { not was.has_had(reading) or now.has_had(reading) }
}

// Here and below, `..was` says that nothing else has changed, even a field that's added later.
spec fn differs_only_in_days(was: Experiment, now: Experiment) -> Bool {
  now == Experiment { ..was, days: now.days }
}

// A day that's there may keep its date or move to a free one, which has to be over.
spec fn Experiment.can_correct(self, from: Date, to: Date, today: Date) -> Bool {
  @is_running() and @has_day(from) and to < today and (to == from or not @has_day(to))
}

// The day that was at `date` has the correction's date and figures, and is excluded just if it was
// before. The other days are all still there, and no more have come.
spec fn is_corrected(was: [Day], now: [Day], date: Date, correction: Day) -> Bool {
  now.size == was.size and every day in was {
    now.has(if day.date == date { day.corrected_to(correction) } else { day })
  }
}

// The day at `date` has this exclusion, and every figure and every other day is as it was.
spec fn has_exclusion_set(was: [Day], now: [Day], date: Date, reason: Text?) -> Bool {
  now.size == was.size and every i, day in was {
    now[i] == if day.date == date { Day { ..day, excluded_for: reason } } else { day }
  }
}

// Every change that this allows is accepted, and no other.
pub spec fn is_allowed(was: Experiment, change: Change, today: Date) -> Bool {
  match change {
    :revise(_, plan, limit) =>
      (not was.is_plan_fixed() or plan == was.plan) and (was.is_running() or limit == was.limit)
    :correct_day(date, correction) => was.can_correct(date, correction.date, today)
    :exclude_day(date, _) | :count_day(date) => was.is_running() and was.has_day(date)
    :finish(_) => was.is_running() and not was.days.is_empty()
    :note(_) => true
  }
}

// The change has done what it names, and nothing else.
pub spec fn is_made(was: Experiment, now: Experiment, change: Change, today: Date) -> Bool {
  match change {
    :revise(labels, plan, limit) => now == Experiment { ..was, labels, plan, limit }
    :correct_day(date, correction) =>
      differs_only_in_days(was, now) and is_corrected(was.days, now.days, date, correction)
    :exclude_day(date, reason) =>
      differs_only_in_days(was, now) and has_exclusion_set(was.days, now.days, date, reason)
    :count_day(date) =>
      differs_only_in_days(was, now) and has_exclusion_set(was.days, now.days, date, none)
    :finish(takeaway) => now == Experiment { ..was, finished_on: today, takeaway }
    :note(takeaway) => now == Experiment { ..was, takeaway }
  }
}

// She may type any figures, but may not paste a row that the experiment has ever had.
pub spec fn can_enter(was: Experiment, days: [Day], source: Source, today: Date) -> Bool {
  can_add(was, days, today)
    and (source == :typed or every row in days { not was.has_had(row.reading()) })
}

// Each day is over, and its date is neither in the experiment nor earlier among these.
spec fn can_add(was: Experiment, days: [Day], today: Date) -> Bool {
  every i, day in days {
    was.is_running()
      and day.date < today
      and not was.has_day(day.date)
      and every earlier in 0..i { days[earlier].date != day.date }
  }
}

// The days have been added, and a paste's choice of order kept if it added any. Nothing else has
// changed.
pub spec fn is_entered(was: Experiment, now: Experiment, days: [Day], source: Source) -> Bool {
  date_order: DateOrder? = match source {
    :pasted(some(chosen)) if not days.is_empty() => chosen
    else => was.date_order
  }

  is_permutation(now.days, was.days + days)
    and now == Experiment { ..was, days: now.days, date_order }
}

// The days, the verdict and the range are those from `before` the entry. The rest is as it was just
// before the Undo, except that it may now have been emptied.
pub spec fn is_undone(was: Experiment, now: Experiment, before: Experiment) -> Bool {
  now == Experiment { ..was, days: before.days, was_emptied: now.was_emptied }
    and now.verdict() == before.verdict()
    and now.likely_range() == before.likely_range()
    and now.is_running()
}

// All of these days have gone, with their dates free again, and every other day is still there.
pub spec fn loses_just(was: Experiment, now: Experiment, gone: [Day]) -> Bool {
  is_permutation(was.days, now.days + gone) and every day in gone { not now.has_day(day.date) }
}
