import ./limits { Share }

test "only exact repeats are dropped, and each limit stays where it first appears" {
  fifth = Share(1, 5)
  limits: List<Limit<Char>> = [
    Limit.at_most('a', fifth),
    Limit.at_most('b', fifth),
    Limit.at_most('a', fifth, :down),
    Limit.at_least('a', fifth, :up),
    Limit.at_most('a', Share(2, 10)),
  ]

  expect without_repeats(limits[..1] + limits + limits.reversed()) == limits
}
