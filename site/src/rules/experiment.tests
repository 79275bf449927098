import ./samples { day_of, experiment_of, march }

fn with_days(numbers: [Int]) -> Experiment {
  experiment_of(numbers.map(number => day_of(march(number), (100, 5), (100, 6))))
}

test "the plan can change until the first day is entered" {
  var headline = with_days([])
  headline.replan(Plan { lift: 10 })
  headline.add_day(day_of(march(1), (100, 5), (100, 6)), march(2))
  expect headline.replan(Plan { lift: 20 }) fails :plan_is_fixed
  expect headline.replan(Plan { lift: 10, caution: :quick }) fails :plan_is_fixed

  headline.set_exclusion(march(1), "To free the plan")
  expect headline.replan(Plan { lift: 20 }) fails :plan_is_fixed
}

test "days are kept in order, once each, and only when they're over" {
  var headline = with_days([3, 1, 2])
  expect headline.days.map(entry => entry.date.day) == [1, 2, 3]
  expect headline.add_day(day_of(march(2), (1, 0), (1, 0)), march(5)) fails :already_entered(_)
  expect headline.add_day(day_of(march(5), (1, 0), (1, 0)), march(5)) fails :not_over(_)
}

test "a correction can move a day, and keeps it excluded" {
  var headline = with_days([1, 2, 3])
  headline.set_exclusion(march(1), "Outage")
  headline.correct_day(march(1), day_of(march(4), (70, 7), (80, 8)), march(9))
  expect headline.days.map(entry => entry.date.day) == [2, 3, 4]
  expect headline.days[2] == Day {
    ..day_of(march(4), (70, 7), (80, 8)),
    excluded_for: "Outage",
    corrected_from: [day_of(march(1), (100, 5), (100, 6)).reading()],
  }

  entry = day_of(march(3), (1, 0), (1, 0))
  expect headline.correct_day(march(2), entry, march(9)) fails :already_entered(_)
  expect headline.correct_day(march(3), entry, march(3)) fails :not_over(_)
  expect headline.correct_day(march(8), entry, march(9)) fails :no_such_day
}

test "a finished experiment takes no more changes to its days" {
  var headline = with_days([1])
  headline.finish(march(2))
  expect headline.add_day(day_of(march(2), (1, 0), (1, 0)), march(9)) fails :finished
  expect headline.correct_day(march(1), day_of(march(1), (1, 0), (1, 0)), march(9)) fails :finished
  expect headline.set_exclusion(march(1), "Outage") fails :finished
  expect headline.finish(march(3)) fails :finished
}

test "a saved experiment is read back, unless it breaks a rule" {
  saved = json.encode(with_days([1, 2]))
  expect json.try_decode<Experiment>(saved) == with_days([1, 2])
  expect json.try_decode<Experiment>(saved.replace("2027-03-02", "2027-03-01")) is none
  expect json.try_decode<Experiment>(saved.replace(`"signups":6`, `"signups":101`)) is none
}

test "the limit can be set, changed and cleared until the experiment is finished" {
  var headline = with_days([1])
  limits: List<Limit?> = [14, 21, none, 7]
  for limit in limits {
    headline.set_limit(limit)
    expect headline.limit == limit
  }

  headline.finish(march(2))
  headline.set_limit(7)
  expect headline.set_limit(8) fails :limit_is_fixed
  expect headline.set_limit(none) fails :limit_is_fixed

  saved = json.encode(headline)
  expect json.try_decode<Experiment>(saved) == headline
  expect json.try_decode<Experiment>(saved.replace(`"limit":7`, `"limit":6`)) is none
}

test "a copy with an order of day and month has something that one without, or with the other, lacks" {
  var day_first = with_days([1]), month_first = with_days([1])
  day_first.keep_date_order(:day_first)
  month_first.keep_date_order(:month_first)
  expect day_first.has_all_of(day_first) and day_first.has_all_of(with_days([1]))
  expect not with_days([1]).has_all_of(day_first) and not month_first.has_all_of(day_first)
}

test "a copy that remembers a correction has something that one without lacks" {
  var moved_back = with_days([1])
  moved_back.correct_day(march(1), day_of(march(2), (100, 5), (100, 6)), march(9))
  moved_back.correct_day(march(2), day_of(march(1), (100, 5), (100, 6)), march(9))
  expect moved_back.has_all_of(with_days([1])) and not with_days([1]).has_all_of(moved_back)
}

test "a day that has never been corrected is saved and read as in earlier diaries" {
  earlier = `{"date":"2027-03-01","a":{"visitors":9,"signups":0},"b":{"visitors":0,"signups":0}}`
  expect json.encode(day_of(march(1), (9, 0), (0, 0))) == earlier
  expect json.try_decode<Day>(earlier) == day_of(march(1), (9, 0), (0, 0))
}
