import ./samples { day_of, march }

const labels = Labels { name: "Headline", a: "Old", b: "New" }

fn with_two() -> Diary {
  var made = Diary()
  expect made.add("first", Experiment(labels, Plan { lift: 20 }))
  expect made.add("second", Experiment(labels, Plan { lift: 5 }))
  made
}

test "a paste with a bad day adds none of its days" {
  var kept = with_two()
  days = [day_of(1, (9, 1), (9, 1)), day_of(2, (9, 1), (9, 1)), day_of(1, (9, 1), (9, 1))]
  expect kept.apply("first", :add_days(days), march(9)) fails :already_entered(_)
  expect kept == with_two()
}

test "a revision whose plan is refused doesn't rename either" {
  var kept = with_two()
  kept.apply("first", :add_days([day_of(1, (9, 1), (9, 1))]), march(9))
  renamed = Labels { ..labels, name: "Renamed" }
  expect kept.apply("first", :revise(renamed, Plan { lift: 5 }, 14), march(9)) fails :plan_is_fixed
  expect kept.experiments.get("first")?.labels == labels
  expect kept.experiments["first"].limit is none

  kept.apply("first", :revise(renamed, Plan { lift: 20 }, none), march(9))
  expect kept.experiments.get("first")?.labels == renamed
}

test "an id can't be used twice, and a deleted experiment takes no changes" {
  var kept = with_two()
  expect not kept.add("first", Experiment(labels, Plan { lift: 1 }))
  kept.delete("first")
  expect kept.experiments.keys() == ["second"]
  expect kept.apply("first", :finish(""), march(9)) fails :no_such_experiment
}

test "whatever is done to a diary, it can be saved and read back" (changes: List<Change>) {
  var kept = with_two()
  for change in changes {
    kept.apply("first", change, march(9)) catch _ { continue }
  }

  expect json.try_decode<Diary>(json.encode(kept)) == kept
}
