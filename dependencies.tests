test sorted {
  [[1, 2], [2], []], [0, 1, 2] => [2, 1, 0]
  [[], [], [0]], [1, 0, 2]     => [1, 0, 2]
  [[], [2, 2], []], [1]        => [2, 1]
}

test "a loop is reported without the path that led to it" {
  expect sorted([[1], [2], [3, 1], []], [0]) fails Loop { members: [1, 2] }
  expect sorted([[0]], [0]) fails Loop { members: [0] }
}
