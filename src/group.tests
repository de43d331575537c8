import ./helpers { group_of, rejoined }

test "a group lists its members in the order of their numbers" {
  expect group_of([7, 0, 3]).players() == [0, 3, 7]
  expect group_of([7, 0, 3]).size() == 3
}

test "half isn't a majority, and outsiders don't count" {
  whole = group_of([0, 1, 2, 3])
  expect group_of([1, 2, 3]).is_majority_of(whole)
  expect not group_of([0, 1]).is_majority_of(whole)
  expect not group_of([0, 1, 5, 6, 7]).is_majority_of(whole)
}

test "size comes before standing" {
  expect group_of([5, 6, 7]).outranks(group_of([0, 1]), Standing {})
  expect group_of([0, 6, 7]).outranks(group_of([1, 2, 3]), Standing {})
  expect group_of([0, 2, 7]).outranks(group_of([0, 3, 4]), Standing {})
  expect not group_of([0, 1]).outranks(group_of([0, 1]), Standing {})
}

test "whoever comes back stands last, and those who come together rank by their numbers" {
  standing = rejoined([2]).after_joining(group_of([0]))
  expect standing.most_senior(group_of([0, 2, 7])) == 7
  expect standing.most_senior(group_of([0, 2])) == 2
  expect standing.after_joining(group_of([0, 2])).most_senior(group_of([0, 2])) == 0
  expect group_of([1, 2, 3]).outranks(group_of([0, 6, 7]), standing)
}
