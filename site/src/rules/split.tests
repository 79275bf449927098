import ./samples { day_of, same_days }

test "a day is lopsided from just over four standard deviations" {
  // Of 10,000 visitors, one standard deviation is 50.
  expect not is_lopsided(day_of(1, (4800, 0), (5200, 0)), 50)
  expect is_lopsided(day_of(1, (4799, 0), (5201, 0)), 50)
  expect is_lopsided(day_of(1, (5201, 0), (4799, 0)), 50)
}

test "the split is compared with the planned share" {
  expect not is_flagged(same_days(7, (900, 0), (100, 0)), 10)
  expect is_flagged(same_days(1, (500, 0), (500, 0)), 10)
  expect is_flagged(same_days(1, (900, 0), (100, 0)), 90)
}

test "a small drift is flagged once it adds up" {
  // Each day is 40 visitors off, and the limit is √12 × √(1000 × days).
  expect not is_flagged(same_days(7, (520, 0), (480, 0)), 50)
  expect is_flagged(same_days(8, (520, 0), (480, 0)), 50)
}

test "two bad days that cancel out are still flagged" {
  days = [day_of(1, (900, 0), (100, 0)), day_of(2, (100, 0), (900, 0))]
  expect not is_uneven_overall(days, 50)
  expect is_flagged(days, 50)
}

test "a handful of visitors, or none, isn't flagged" {
  expect not is_flagged([], 50)
  expect not is_flagged(same_days(1, (5, 0), (0, 0)), 50)
  expect not is_flagged(same_days(1, (0, 0), (2, 0)), 10)
}

test "ten years of the largest days don't overflow" {
  expect is_uneven_overall(same_days(3650, (1_000_000_000, 0), (0, 0)), 90)
}
