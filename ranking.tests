expect by_importance([2, 9, 4], (a, b) => a > b) == [1, 2, 0]
expect places_in([1, 2, 0]) == [2, 0, 1]

test "ties keep their order, whether the comparison is > or >=" {
  scores = [5, 7, 5, 7]
  expect by_importance(scores, (a, b) => a > b) == [1, 3, 0, 2]
  expect by_importance(scores, (a, b) => a >= b) == [1, 3, 0, 2]
}
