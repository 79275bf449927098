import ./experiment { Labels }
import ./plan { Plan }
import ./samples { day_of, diary_of, experiment_of, march }

const both: List<Experiment> = [
  experiment_of([], name: "First"),
  experiment_of([], name: "Second", planned: Plan { lift: 5 }),
]

const labels = both[0].labels

test "a paste with a bad day adds none of its days" {
  var kept = diary_of(both)
  days = [
    day_of(march(1), (9, 1), (9, 1)), day_of(march(2), (9, 1), (9, 1)),
    day_of(march(1), (9, 1), (9, 1)),
  ]
  expect kept.enter("first", days, :pasted(:day_first), "mark", march(9)) fails :already_entered(_)
  expect kept == diary_of(both)
}

test "a revision whose plan is refused doesn't rename either" {
  var kept = diary_of(both)
  _ = kept.enter("first", [day_of(march(1), (9, 1), (9, 1))], :typed, "earlier", march(9))
  renamed = Labels { ..labels, name: "Renamed" }
  expect kept.apply("first", :revise(renamed, Plan { lift: 5 }, 14), march(9)) fails :plan_is_fixed
  expect kept.experiments.get("first")?.labels == labels
  expect kept.experiments["first"].limit is none

  kept.apply("first", :revise(renamed, Plan { lift: 20 }, none), march(9))
  expect kept.experiments.get("first")?.labels == renamed
}

test "an id can't be used twice, and a deleted experiment takes no changes" {
  var kept = diary_of(both)
  expect not kept.add("first", Experiment(labels, Plan { lift: 1 }))
  kept.delete("first")
  expect kept.experiments.keys() == ["second"]
  expect kept.apply("first", :finish(""), march(9)) fails :no_such_experiment
}

type Step = enter(List<Day>, Source) | apply(Change)

test "whatever is done to a diary, it can be saved and read back" (steps: List<Step>) {
  var kept = diary_of(both)
  for i, step in steps {
    match step {
      :enter(days, source) => _ = kept.enter("first", days, source, "{i}", march(9)) catch _ {
        continue
      }
      :apply(change) => kept.apply("first", change, march(9)) catch _ { continue }
    }
  }

  expect json.try_decode<Diary>(json.encode(kept)) == kept
}

fn plain_days(numbers: [Int]) -> List<Day> {
  numbers.map(number => day_of(march(number), (9, 1), (9, 2)))
}

test "an undo takes out just the entry's days, wherever they fall, and only once" {
  var kept = diary_of(both)
  _ = kept.enter("first", plain_days([2, 4]), :typed, "earlier", march(9))
  kept.apply("first", :exclude_day(march(4), "Outage"), march(9))
  before = copy kept
  entry = kept.enter("first", plain_days([5, 1, 3]), :typed, "mark", march(9))
  expect kept.experiments["first"].days.size == 5
  kept.undo(entry)
  expect kept == before

  _ = kept.enter("first", plain_days([5, 1, 3]), :typed, "later mark", march(9))
  expect kept.undo(entry) fails :nothing_to_undo
}

test "undoing the first entry doesn't free the plan, even in a backup" {
  var kept = diary_of(both)
  entry = kept.enter("first", plain_days([1, 2]), :typed, "mark", march(9))
  kept.undo(entry)
  expect kept.experiments["first"].days.is_empty()

  var restored = Diary()
  expect restored.restore(json.decode<Diary>(json.encode(kept)), march(9)) == 2
  bolder = Change.revise(labels, Plan { lift: 50 }, none)
  expect kept.apply("first", bolder, march(9)) fails :plan_is_fixed
  expect restored.apply("first", bolder, march(9)) fails :plan_is_fixed
  restored.apply("second", bolder, march(9))
}

type RoundTrip = exclude_and_include | correct_nothing | enter_and_undo | delete_and_restore

test "a change that leaves the days as they were still ends the offer" {
  var kept = diary_of(both)
  entry = kept.enter("first", plain_days([1]), :typed, "mark", march(9))
  backup = copy kept
  match each(RoundTrip.all) {
    :exclude_and_include => {
      kept.apply("first", :exclude_day(march(1), "Outage"), march(9))
      kept.apply("first", :count_day(march(1)), march(9))
    }
    :correct_nothing => kept.apply("first", :correct_day(march(1), entry.added[0]), march(9))
    :enter_and_undo => {
      later = kept.enter("first", plain_days([2]), :typed, "later mark", march(9))
      kept.undo(later)
    }
    :delete_and_restore => {
      kept.delete("first")
      expect kept.restore(backup, march(9)) == 1
    }
  }

  expect kept.experiments == backup.experiments
  expect backup.can_undo(entry)
  expect kept.undo(entry) fails :nothing_to_undo
}

test "a diary that was saved before there was an Undo opens, with its plans as fixed as they were" {
  saved = json.encode(diary_of(both))
  earlier = saved.replace(`,"was_emptied":false`, "").replace(`,"undoable":{}`, "")
  expect not earlier.contains("was_emptied") and not earlier.contains("undoable")
  expect json.try_decode<Diary>(earlier) == diary_of(both)
}
