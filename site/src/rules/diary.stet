// All the experiments. This is what's saved, and the page changes it only by the methods here.
import json { Json }
import time { Date }
import ./day { Day }
import ./experiment { Experiment, Labels, Refusal, keeps_its_word }
import ./plan { Plan }

pub type Change =
  | revise(Labels, Plan)
  | add_days(List<Day>)
  | correct_day(Date, Day)
  | exclude_day(date: Date, reason: Text)
  | count_day(Date)
  | finish(takeaway: Text)
  | note(takeaway: Text)

// The experiments are by id, in the order that they were added.
pub type Diary { pub readonly experiments: Map<Text, Experiment> }
  // Short of being deleted, no experiment can be swapped for one with other lines.
  claim every method {
    every id, was in old @experiments {
      if @experiments.get(id) is some(now) { keeps_its_word(was, now) }
    }
  }

pub Diary is Json

pub fn Diary.new() -> Diary { Diary { experiments: Map() } }

// Returns false, and adds nothing, if the id is taken.
pub fn Diary.add(edit self, id: Str, take added: Experiment) -> Bool {
  claim result == not old @experiments.has(id)
  claim if result { @experiments.get(id) == added }
  claim every other, was in old @experiments { @experiments.get(other) == was }

  if @experiments.has(id) { return false }
  @experiments[id] = added
  true
}

// Adds the backup's experiments that aren't here, and returns how many. Those that are here stay as
// they are, or an old backup would erase days and free a plan.
pub fn Diary.restore(edit self, backup: Diary) -> Int {
  claim every id, was in old @experiments { @experiments.get(id) == was }
  claim every id, _ in backup.experiments { @experiments.has(id) }

  var added = 0
  for id, found in backup.experiments {
    if @add(id, found) { added += 1 }
  }

  added
}

pub fn Diary.delete(edit self, id: Str) {
  claim not @experiments.has(id)
  claim every other, was in old @experiments { other == id or @experiments.get(other) == was }

  @experiments.retain((other, _) => other != id)
}

// A change is made whole or not at all, so a paste with one bad day adds none.
pub fn Diary.apply(edit self, id: Str, change: Change, today: Date) {
  claim if fails { identical(self, old self) }
  claim every other, was in old @experiments { other == id or @experiments.get(other) == was }

  was = @experiments.get(id) else fail Refusal.no_such_experiment
  @experiments[id] = changed(was, change, today)
}

fn changed(was: Experiment, change: Change, today: Date) -> Experiment {
  claim if succeeds { keeps_its_word(was, result) }

  var now = was
  match change {
    :revise(labels, plan) => {
      now.replan(plan)
      now.rename(labels)
    }
    :add_days(days) => for entry in days { now.add_day(entry, today) }
    :correct_day(date, entry) => now.correct_day(date, entry, today)
    :exclude_day(date, reason) => now.set_exclusion(date, reason)
    :count_day(date) => now.set_exclusion(date, none)
    :finish(takeaway) => {
      now.finish(today)
      now.note(takeaway)
    }
    :note(takeaway) => now.note(takeaway)
  }

  now
}
