import ../counting { count_groups, max_count }

test count_groups {
  0, 0, 1  => 1
  0, 2, 0  => 0
  1, 2, 1  => 0
  5, 2, 1  => 10
  5, 2, 0  => 15
  5, 3, 1  => 10
  5, 3, 0  => 35
  49, 6, 1 => 13_983_816
  52, 5, 1 => 2_598_960
  6, 5, 0  => 252
}

test "counts are exact where the formulas hand over to the loop" {
  expect count_groups((1 << 28) - 1, 2, 0) == 36_028_796_884_746_240
  expect count_groups(1 << 28, 2, 1) == 36_028_796_884_746_240
  expect count_groups((1 << 18) - 1, 3, 0) == count_groups((1 << 18) + 1, 3, 1)
}

test "a count is none only if it's too large, however large the group is" {
  expect count_groups(59, 29, 1) == 59_132_290_782_430_712
  expect count_groups(60, 30, 1) is none
  expect count_groups(max_count, 2, 1) is none
  expect count_groups(max_count, max_count - 1, 1) == max_count
  expect count_groups(1, max_count, 0) == 1
  expect count_groups(max_count, max_count, 0) is none
}
