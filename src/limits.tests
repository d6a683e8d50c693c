test "a share is a fraction from 0 to 1" {
  expect Share.checked(0, 1) == Share(0, 1) and Share.checked(7, 7) == Share(7, 7)
  expect Share.checked(125, 1000) == Share { numerator: 125, denominator: 1000 }
  (numerator, denominator) = each((-1, 2), (3, 2), (0, 0), (1, 0), (-1, -2))
  expect Share.checked(numerator, denominator) is none
}

fn first_quotas(limit: Limit<Int>) -> List<Size> { List.filled_by(7, depth => limit.quota(depth)) }

test "a minimum rounds down and a maximum rounds up, unless the limit says otherwise" {
  expect first_quotas(Limit.at_least(0, Share(1, 3))) == [0, 0, 0, 1, 1, 1, 2]
  expect first_quotas(Limit.at_most(0, Share(1, 3))) == [0, 1, 1, 1, 2, 2, 2]
  expect first_quotas(Limit.at_least(0, Share(1, 3), :up)) == [0, 1, 1, 1, 2, 2, 2]
  expect first_quotas(Limit.at_most(0, Share(1, 3), :down)) == [0, 0, 0, 1, 1, 1, 2]
}

test "quotas are exact where floats aren't" {
  expect Limit.at_least(0, Share(29, 100)).quota(100) == 29
  expect Limit.at_most(0, Share(7, 100)).quota(100) == 7

  nearly_all = Share(Int.max_value() - 1, Int.max_value())
  expect Limit.at_least(0, nearly_all).quota(1 << 56) == (1 << 56) - 1
  expect Limit.at_most(0, nearly_all).quota(1 << 56) == 1 << 56
}

test "a quota is reached at its first depth" {
  expect first_depth_with_quota(Limit.at_least(0, Share(3, 10)), 2) == 7
  expect first_depth_with_quota(Limit.at_most(0, Share(3, 10)), 2) == 4
}

test "a quota's depth may be far past any list, and a share of zero has none" {
  expect first_depth_with_quota(Limit.at_most(0, Share(1, Int.max_value())), 3)
    == (i128(1) << 64) - 1
  expect first_depth_with_quota(Limit.at_most(0, Share(0, 1), each(:up, :down)), 1) == no_depth
}
