test "a chain gets scratch space and three quarters of what's spare, rounded down" {
  expect sender_budget(1, 0) == 1 << 20
  expect sender_budget(1, 19) == (1 << 20) + 3
  expect sender_budget(4096, 4 << 20) == 448
}

test "no chain is made on no points, or on more than a block has members" {
  expect sender_budget(each(0, 4097), 1 << 30) is none
}
