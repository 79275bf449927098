test "the improvement is from 1% to 300%, and B's share from 10% to 90%" {
  expect [0, 1, 300, 301].filter(it => Lift.of(it) is not none) == [1, 300]
  expect [9, 10, 90, 91].filter(it => Share.of(it) is not none) == [10, 90]
}
