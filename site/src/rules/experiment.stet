// One experiment, and what stays true of it whatever is done to it.
import json { Json }
import time { Date }
import ./day { Day, Reading }
import ./doubts { Doubt }
import ./evidence
import ./likely { LikelyRange }
import ./overflow
import ./plan { Limit, Plan }
import ./split
import ./typed_date { DateOrder }
import ./verdict { Verdict }

part experiment/changes, experiment/findings, experiment/specs

// What the experiment and its two versions are called. These can be changed at any time.
pub data Labels { name: Text, a: Text, b: Text }

// The verdict isn't stored, so not even a saved file can have a winner that the days don't support.
pub type Experiment {
  pub readonly labels: Labels,
  pub readonly plan: Plan,
  pub readonly days: List<Day> = [],
  pub readonly finished_on: Date? = none,
  pub readonly takeaway: Text = "",
  pub readonly limit: Limit? = none,
  pub readonly was_emptied: Bool = false,      // Whether an Undo has ever taken out its only days.
  pub readonly date_order: DateOrder? = none,  // Her choice in the latest paste that needed one.
}
  // The days are in order, and no date is there twice.
  claim every i in 1..@days.size { @days[i - 1].date < @days[i].date }
  claim every method { keeps_its_word(old self, self) }
  claim every method except [put_back_days] { @days.size >= old @days.size }
  claim every method except [put_back_days] { forgets_nothing(old self, self) }
  claim every method except [keep_date_order] { @date_order == old @date_order }

pub Experiment is Json

// The stopping lines come from the plan alone, and that's fixed once the first day is entered. Not
// even undoing that day frees it again, and a finished experiment keeps its figures and its limit
// for good.
pub fn keeps_its_word(was: Experiment, now: Experiment) -> Bool {
  (not was.is_plan_fixed() or (now.is_plan_fixed() and now.plan == was.plan))
    and (was.finished_on is none or (now.finished_on == was.finished_on and now.days == was.days))
    and (was.finished_on is none or now.limit == was.limit)
}

// The type's claims and the diary's all go through keeps_its_word, so this says what it has to rule
// out: a line that moves under the path, or a verdict that changes after it's filed.
pub proof fn word_is_enough(was: Experiment, now: Experiment) {
  require keeps_its_word(was, now)

  claim if was.days.size > 0 or was.was_emptied {
    (now.days.size > 0 or now.was_emptied)
      and now.plan.lift == was.plan.lift
      and now.plan.share_b == was.plan.share_b
      and identical(now.plan.upper_line(), was.plan.upper_line())
      and identical(now.plan.lower_line(), was.plan.lower_line())
  }

  claim if was.finished_on is not none {
    now.finished_on is not none and now.days == was.days and now.verdict() == was.verdict()
  }

  claim if was.finished_on is not none {
    now.is_out_of_time() == was.is_out_of_time() and now.likely_range() == was.likely_range()
  }
}

pub fn Experiment.new(take labels: Labels, plan: Plan, limit: Limit? = none) -> Experiment {
  claim result.labels == labels and result.plan == plan and result.limit == limit
  claim result.days.is_empty() and result.is_running() and not result.is_plan_fixed()
  claim result.date_order is none

  Experiment { labels, plan, limit }
}

pub fn Experiment.is_running(self) -> Bool { @finished_on is none }

pub fn Experiment.is_plan_fixed(self) -> Bool { not @days.is_empty() or @was_emptied }

pub fn Experiment.counted_days(self) -> List<Day> {
  claim identical(result, @days.filter(it => it.excluded_for is none))

  day.counted(@days)
}

pub fn Experiment.has_day(self, date: Date) -> Bool {
  claim result == @days.map(day => day.date).has(date)

  @days.any(day => day.date == date)
}

pub fn Experiment.latest_day_not_over(self, today: Date) -> Date? {
  claim (result is none) == every day in @days { day.date < today }
  claim if result is some(date) {
    @has_day(date) and not (date < today) and every day in @days { not (date < day.date) }
  }

  @days.last_where(day => not (day.date < today))?.date
}

// Whether nothing would be lost if `other`, another copy of this experiment, were thrown away.
pub fn Experiment.has_all_of(self, other: Experiment) -> Bool {
  other.labels == @labels
    and other.plan == @plan
    and other.days.all(theirs => @days.any(ours => ours.has_all_of(theirs)))
    and (other.is_running() or other.finished_on == @finished_on)
    and (other.takeaway.is_empty() or other.takeaway == @takeaway)
    and (other.limit is none or other.limit == @limit)
    and (other.date_order is none or other.date_order == @date_order)
}
