// All the experiments. This is what's saved, and the page changes it only by the methods here.
import json { Json }
import time { Date }
import ./day { Day }
import ./experiment {
  Change, Experiment, Refusal, Source, can_enter, changed, entered, forgets_nothing, is_allowed,
  is_entered, is_made, is_undone, keeps_its_word, loses_just,
}

// A typed day or a paste, as the tab that made it remembers it. Only Diary.enter can make one.
pub type Entry {
  pub readonly experiment_id: Text,
  pub readonly mark: Text,
  pub readonly added: List<Day>,
  pub readonly before: Experiment,
  pub readonly days_after: List<Day>,
}
  claim is_permutation(@days_after, @before.days + @added)
  claim every day in @added { not @before.has_day(day.date) }

// The experiments are by id, in the order that they were added.
//
// `undoable` has the mark of each one's latest entry, until something ends the offer to undo it.
// The days alone wouldn't tell a tab that's behind of a change that has since been put back.
pub type Diary {
  pub readonly experiments: Map<Text, Experiment>,
  pub readonly undoable: Map<Text, Text> = Map(),
}
  // Short of being deleted, no experiment can be swapped for one with other lines.
  claim every method {
    every id, was in old @experiments {
      if @experiments.get(id) is some(now) { keeps_its_word(was, now) }
    }
  }
  // There's no other way to delete a day.
  claim every method except [undo] {
    every id, was in old @experiments {
      if @experiments.get(id) is some(now) { now.days.size >= was.days.size }
    }
  }
  // Nor to forget a row that has been counted, whatever has become of its day.
  claim every method except [undo] {
    every id, was in old @experiments {
      if @experiments.get(id) is some(now) { forgets_nothing(was, now) }
    }
  }
  // Only an entry can change an experiment's order of day and month, so an Undo leaves it.
  claim every method except [enter] {
    every id, was in old @experiments {
      if @experiments.get(id) is some(now) { now.date_order == was.date_order }
    }
  }
  // Only a new entry makes an offer, so one that has ended doesn't come back.
  claim every method except [enter] {
    every id, mark in @undoable { (old @undoable).get(id) == mark }
  }

pub Diary is Json

pub fn Diary.new() -> Diary { Diary { experiments: Map() } }

// Returns false, and adds nothing, if the id is taken.
pub fn Diary.add(edit self, id: Str, take added: Experiment) -> Bool {
  claim result == not old @experiments.has(id)
  claim if result { @experiments.get(id) == added }
  claim every other, was in old @experiments { @experiments.get(other) == was }
  claim @experiments.size == old @experiments.size + if result { 1 } else { 0 }

  if @experiments.has(id) { return false }
  @experiments[id] = added
  true
}

// Adds the backup's experiments that aren't here, and returns how many. Those that are here stay as
// they are, or an old backup would erase days and free a plan. One with a day that isn't over is
// left out whole.
pub fn Diary.restore(edit self, backup: Diary, today: Date) -> Int {
  claim every id, was in old @experiments { @experiments.get(id) == was }
  claim every id, found in backup.experiments {
    @experiments.has(id) or any day in found.days { not (day.date < today) }
  }

  claim every id, now in @experiments {
    (old @experiments).has(id) or backup.experiments.get(id) == now
  }

  // No day comes in before it's over, whether it's counted or not.
  claim every id, now in @experiments {
    (old @experiments).has(id) or every day in now.days { day.date < today }
  }

  claim result == @experiments.size - old @experiments.size

  var added = 0
  for id, found in backup.experiments {
    if found.latest_day_not_over(today) is none and @add(id, found) { added += 1 }
  }

  added
}

pub fn Diary.delete(edit self, id: Str) {
  claim not @experiments.has(id) and not @undoable.has(id)
  claim keeps_other_offers(old self, self, id)
  claim every other, was in old @experiments { other == id or @experiments.get(other) == was }
  claim every other, _ in @experiments { (old @experiments).has(other) }

  @experiments.retain((other, _) => other != id)
  _ = @undoable.swap_remove(id)
}

// A change is made whole or not at all.
pub fn Diary.apply(edit self, id: Str, change: Change, today: Date) {
  claim succeeds == ((old @experiments).get(id) is some(was) and is_allowed(was, change, today))
  claim if succeeds {
    is_made((old @experiments)[id], @experiments[id], change, today)
  }

  claim if fails { identical(self, old self) }
  claim @experiments.size == old @experiments.size
  claim every other, was in old @experiments { other == id or @experiments.get(other) == was }

  // Finishing, or any change to the days, ends the offer of an Undo. A new name or limit doesn't.
  claim keeps_other_offers(old self, self, id)
  claim if succeeds {
    match change {
      :correct_day(_, _) | :exclude_day(_, _) | :count_day(_) | :finish(_) => not @undoable.has(id)
      :revise(_, _, _) | :note(_) => every entry: Entry {
        if (old self).can_undo(entry) and not entry.added.is_empty() { @can_undo(entry) }
      }
    }
  }

  was = @experiments.get(id) else fail Refusal.no_such_experiment
  @experiments[id] = changed(was, change, today)
  if change is not :revise(_, _, _) | :note(_) { _ = @undoable.swap_remove(id) }
}

// This is the one way to add days, and it adds all of them or none. No other entry may ever have
// had this `mark`.
pub fn Diary.enter(
  edit self,
  id: Str,
  days: [Day],
  source: Source,
  mark: Str,
  today: Date,
) -> Entry {
  claim succeeds
    == ((old @experiments).get(id) is some(was) and can_enter(was, days, source, today))
  claim if fails { identical(self, old self) }
  claim if succeeds {
    is_entered((old @experiments)[id], @experiments[id], days, source)
  }

  claim @experiments.size == old @experiments.size
  claim every other, was in old @experiments { other == id or @experiments.get(other) == was }

  // The experiment now has each row, so none can be pasted again.
  claim if succeeds {
    every row in days { @experiments[id].has_had(row.reading()) }
  }

  // The entry is a true record, and it takes the place of any earlier offer.
  claim if succeeds {
    result.experiment_id == id and result.added == days and result.before == (old @experiments)[id]
  }

  claim if succeeds {
    @undoable.get(id) == mark and (days.is_empty() or @can_undo(result))
  }

  claim keeps_other_offers(old self, self, id)

  before = copy @experiments.get(id) else fail Refusal.no_such_experiment
  @experiments[id] = entered(before, days, source, today)
  @undoable[id] = mark
  Entry { experiment_id: id, mark, added: days, before, days_after: @experiments[id].days }
}

// It doesn't go by the mark alone, so even a diary that was edited by hand can't lose another day.
pub fn Diary.can_undo(self, entry: Entry) -> Bool {
  claim if result { @undoable.get(entry.experiment_id) == entry.mark }

  now = @experiments.get(entry.experiment_id) else return false
  @undoable.get(entry.experiment_id) == entry.mark
    and now.is_running()
    and now.days == entry.days_after
    and now.plan == entry.before.plan
}

pub fn Diary.undo(edit self, entry: Entry) {
  spec id = entry.experiment_id

  claim succeeds == (old self).can_undo(entry)
  claim if fails { identical(self, old self) }
  claim if succeeds {
    is_undone((old @experiments)[id], @experiments[id], entry.before)
  }

  claim if succeeds {
    loses_just((old @experiments)[id], @experiments[id], entry.added)
  }

  claim if succeeds { not @undoable.has(id) }
  claim @experiments.size == old @experiments.size
  claim every other, was in old @experiments { other == id or @experiments.get(other) == was }
  claim keeps_other_offers(old self, self, id)

  if not @can_undo(entry) { fail Refusal.nothing_to_undo }
  @experiments[entry.experiment_id].put_back_days(entry.before)
  _ = @undoable.swap_remove(entry.experiment_id)
}

pub spec fn keeps_other_offers(was: Diary, now: Diary, id: Str) -> Bool {
  every other, mark in was.undoable { other == id or now.undoable.get(other) == mark }
}
