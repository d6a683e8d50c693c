import ./limits { Share }

const half = Share(1, 2)
const third = Share(1, 3)

test "minimums conflict at the first depth that they overfill, though they fit later ones" {
  (a, b) = (Limit.at_least('a', Share(3, 5)), Limit.at_least('b', half))
  limits = [a, Limit.at_most('c', half), b]
  expect first_conflict(limits, each(0, 1, 9)) is none
  expect first_conflict(limits, each(10, 11, 1000)) == Conflict { depth: 10, limits: [a, b] }
}

test "a minimum can conflict with its own category's maximum" {
  limits = [Limit.at_least('a', half, :up), Limit.at_most('a', half, :down)]
  expect first_conflict(limits, 4).map(conflict => "{conflict}")
    == "the limits conflict at depth 1: at least 1/2 a (rounded up), at most 1/2 a (rounded down)"
}

test "limits can conflict although each depth could be met by itself" {
  limits: List<Limit<Char>> = [
    Limit.at_least('a', third),
    Limit.at_most('b', third, :down),
    Limit.at_most('a', third, :down),
    Limit.at_least('b', third),
  ]
  expect first_conflict(limits, each(3, 100)) == Conflict { depth: 3, limits }
}

test "the minimums of one category don't add up" {
  limits = [half, Share(2, 3), half].map(share => Limit.at_least('a', share))
  expect first_conflict(limits + [Limit.at_least('b', third)], 100) is none
}

test "maximums alone never conflict, even if they cover every value of the type" {
  limits = [true, false].map(category => Limit.at_most(category, Share(0, 1)))
  expect first_conflict(limits[..each(0..=2)], 100) is none
}

test "an early conflict is found without stocking every depth" {
  limits = List.filled_by(3, category => Limit.at_least(Int(category), half))
  expect first_conflict(limits, 1 << 56) == Conflict { depth: 2, limits }
}
