fn triangle() -> Rules {
  Rules { lines: [[0, 1, 2], [2, 3, 4], [4, 5, 0]], numbers: [1, 2, 3, 4, 5, 6] }
}

test "an answer is accepted with its own total alone" {
  expect triangle().accepts([1, 6, 2, 4, 3, 5], 9)
  expect not triangle().accepts([1, 6, 2, 4, 3, 5], 10)
}

test "one line with another total spoils an answer" {
  expect not triangle().accepts([1, 6, 2, 3, 4, 5], 9)
}

test "equal lines aren't enough without the supplied numbers" {
  expect not triangle().accepts([3, 3, 3, 3, 3, 3], 9)
  expect not triangle().accepts([2, 7, 3, 5, 4, 6], 12)
  expect not triangle().accepts([1, 6, 2, 4, 3], 9)
  expect not triangle().accepts([], 0)
}
