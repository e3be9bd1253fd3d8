test "a percentage is rounded down" {
  expect percent_of(0.99, 10) == 0.09
  expect percent_of(200, 12.5) == 25
  expect percent_of(92_233_720_368_547_758.07, 100) == 92_233_720_368_547_758.07
}

test "spare cents go to the largest remainders, and in a tie to the first" {
  expect divide(1, [5, 5, 5]) == [0.34, 0.33, 0.33]
  expect divide(1, [1, 0, 2]) == [0.33, 0, 0.67]
}

test "nothing can be divided among nobody" {
  expect divide(0, []).is_empty()
  expect divide(0, [0, 0]) == [0, 0]
}
