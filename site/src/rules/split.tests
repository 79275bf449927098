import ./samples { day_of, march, steady }

test "a day is lopsided from just over four standard deviations" {
  // Of 10,000 visitors, one standard deviation is 50.
  expect not is_lopsided(day_of(march(1), (4800, 0), (5200, 0)), 50)
  expect is_lopsided(day_of(march(1), (4799, 0), (5201, 0)), 50)
  expect is_lopsided(day_of(march(1), (5201, 0), (4799, 0)), 50)
}

test "the split is compared with the planned share" {
  expect not is_flagged(steady(7, (900, 0), (100, 0)), 10)
  expect is_flagged(steady(1, (500, 0), (500, 0)), 10)
  expect is_flagged(steady(1, (900, 0), (100, 0)), 90)
}

test "a small drift is flagged once it adds up" {
  // Each day is 40 visitors off, and the limit is √12 × √(1000 × days).
  expect not is_flagged(steady(7, (520, 0), (480, 0)), 50)
  expect is_flagged(steady(8, (520, 0), (480, 0)), 50)
}

test "two bad days that cancel out are still flagged" {
  days = [day_of(march(1), (900, 0), (100, 0)), day_of(march(2), (100, 0), (900, 0))]
  expect not is_uneven_overall(days, 50)
  expect is_flagged(days, 50)
}

test "a handful of visitors, or none, isn't flagged" {
  expect not is_flagged([], 50)
  expect not is_flagged(steady(1, (5, 0), (0, 0)), 50)
  expect not is_flagged(steady(1, (0, 0), (2, 0)), 10)
}

test "ten years of the largest days don't overflow" {
  expect is_uneven_overall(steady(3650, (1_000_000_000, 0), (0, 0)), 90)
}
