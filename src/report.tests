import ./limits { Share }

const half = Share(1, 2)

// Each miss as its first depth, the number of depths broken, and the most items missed.
fn measured(letters: Str, limit: Limit<Char>) -> List<(Int, Int, Int)> {
  misses_in(letters.char_list(), [limit])
    .map(miss => (miss.first_depth, miss.depths_broken, miss.most_missed))
}

test "a minimum can be missed before, between or after its category's items" {
  limit = Limit.at_least('b', half)
  expect measured(each("", "a", "ababa"), limit) == []
  expect measured("aabbbb", limit) == [(2, 1, 1)]
  expect measured("baaabb", limit) == [(4, 1, 1)]
  expect measured("ababaa", limit) == [(6, 1, 1)]
  expect measured("aaaaaa", limit) == [(2, 5, 3)]
}

test "depths where a limit holds again aren't counted, and the worst miss needn't be the last" {
  expect measured("aaaabbbaa", Limit.at_most('a', half)) == [(2, 7, 2)]
  expect measured("aaaabbbaa", Limit.at_least('b', half)) == [(2, 7, 2)]
}

test "misses are sorted by first depth and then as given, with one for each copy of a limit" {
  (late, a, b) =
    (Limit.at_least('z', Share(1, 3)), Limit.at_most('a', half), Limit.at_least('b', half))
  misses = misses_in("aaa".char_list(), [late, b, Limit.at_least('a', half), a, b])
  expect misses.map(miss => miss.limit) == [b, a, b, late]
}

test "a miss prints as a sentence" {
  misses =
    misses_in("aaaa".char_list(), [Limit.at_most('a', half), Limit.at_least('b', Share(1, 4))])
  expect misses.map(miss => "{miss}") == [
    "at most 1/2 a (rounded up) is broken at 3 depths, first at depth 2, and at worst is 2 items over",
    "at least 1/4 b (rounded down) is broken at 1 depth, first at depth 4, and at worst is 1 item short",
  ]
}
