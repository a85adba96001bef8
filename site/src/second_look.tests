test "a total is doubted once it has moved by over a fifth" {
  expect [79, 80, 120, 121].map(total => differs_by_over_a_fifth(total, 100))
    == [true, false, false, true]
}
