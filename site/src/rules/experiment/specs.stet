// What the claims about changes mean. None of this runs, and it's kept apart from the code in
// changes.stet so that one slip can't be in both.
part of experiment

// Whether any of its days has, or once had, this date and these figures.
pub spec fn Experiment.has_had(self, reading: Reading) -> Bool {
  any day in @days { day.has_been(reading) }
}

pub spec fn forgets_nothing(was: Experiment, now: Experiment) -> Bool {
  every reading: Reading { not was.has_had(reading) or now.has_had(reading) }
}

pub spec fn differs_only_in_days(was: Experiment, now: Experiment) -> Bool {
  now.labels == was.labels
    and now.plan == was.plan
    and now.finished_on == was.finished_on
    and now.takeaway == was.takeaway
    and now.limit == was.limit
    and now.was_emptied == was.was_emptied
    and now.date_order == was.date_order
}

// A day that's there may keep its date or move to a free one, which has to be over.
pub spec fn Experiment.can_correct(self, from: Date, to: Date, today: Date) -> Bool {
  @is_running() and @has_day(from) and to < today and (to == from or not @has_day(to))
}

// The day that was at `date` has the entry's date and figures, and is excluded just if it was
// before. The other days are all still there, and no more have come.
pub spec fn is_corrected(was: [Day], now: [Day], date: Date, entry: Day) -> Bool {
  now.size == was.size and every day in was {
    now.has(if day.date == date { day.corrected_to(entry) } else { day })
  }
}

// The day at `date` has this exclusion, and every figure and every other day is as it was.
pub spec fn has_exclusion_set(was: [Day], now: [Day], date: Date, reason: Text?) -> Bool {
  now.size == was.size and every i, day in was {
    now[i] == if day.date == date { Day { ..day, excluded_for: reason } } else { day }
  }
}
