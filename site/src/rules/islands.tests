import ./samples { over }

test "many answers inside two islands don't join them" {
  apart = [over(0, 1, 2), over(1, 2, 2), over(0, 2, 4), over(3, 4, 1)]
  expect not are_joined(5, apart)
  expect links_needed(5, apart) == 1
  expect links_needed(7, apart) == 3
}

test "a chain joins everything, in whatever order it's given" {
  chain = [over(3, 4, 1), over(1, 0, 2), over(2, 3, 9), over(1, 2, 2)]
  expect are_joined(5, chain)
  expect links_needed(5, chain) == 0
}

expect links_needed(0, []) == 0
expect links_needed(4, []) == 3
