import ./samples { day_of, february, steady }

fn found(days: [Day]) -> List<(Date, Version)> { suspects(days).map(it => (it.date, it.version)) }

test "a digit too many or too few is suspect, and the other days aren't" {
  usual = steady(2, (1000, 41), (1000, 45))
  expect found(usual + [day_of(february(3), (1000, 41), (1000, 450))]) == [(february(3), :b)]
  expect found(usual + [day_of(february(3), (1000, 4), (1000, 45))]) == [(february(3), :a)]
}

test "a busy day, a small number's swing and a version with no visitors aren't suspect" {
  expect found(steady(4, (1000, 41), (1000, 45)) + [day_of(february(5), (9000, 380), (0, 0))])
    .is_empty()
  expect found(steady(4, (50, 0), (50, 1)) + [day_of(february(5), (50, 4), (50, 7))]).is_empty()
}

test "two days are too few to tell" {
  expect found([
    day_of(february(1), (1000, 41), (1000, 45)),
    day_of(february(2), (1000, 41), (1000, 450)),
  ]).is_empty()
}

test "a figure is suspect once it's over three times the usual and ten more" {
  usual = steady(2, (1000, 40), (1000, 40))
  expect found(usual + [day_of(february(3), (1000, 130), (1000, 131))]) == [(february(3), :b)]
  expect found(usual + [day_of(february(3), (1000, 9), (1000, 10))]) == [(february(3), :a)]
}
