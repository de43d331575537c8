import ./helpers { group_of }

test "a group lists its members, with the longest-standing first" {
  expect group_of([7, 0, 3]).players() == [0, 3, 7]
  expect group_of([7, 0, 3]).size() == 3
}

test "half isn't a majority, and outsiders don't count" {
  whole = group_of([0, 1, 2, 3])
  expect group_of([1, 2, 3]).is_majority_of(whole)
  expect not group_of([0, 1]).is_majority_of(whole)
  expect not group_of([0, 1, 5, 6, 7]).is_majority_of(whole)
}

test "size comes before standing" {
  expect group_of([5, 6, 7]).outranks(group_of([0, 1]))
  expect group_of([0, 6, 7]).outranks(group_of([1, 2, 3]))
  expect group_of([0, 2, 7]).outranks(group_of([0, 3, 4]))
  expect not group_of([0, 1]).outranks(group_of([0, 1]))
}
