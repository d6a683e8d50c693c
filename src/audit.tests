import ./limits { Share }

fn passes(letters: Str, limit: Limit<Char>, covered: Size) -> Bool {
  meets_limits(letters.char_list(), [limit], covered)
}

test "a minimum can break before, between or after its category's items" {
  limit = Limit.at_least('b', Share(1, 2))
  expect passes("ababab", limit, 6) and passes("ababaa", limit, 5)
  expect not passes(each("aabbbb", "baaabb", "ababaa", "aaaaaa"), limit, 6)
}

test "a maximum can break at the top of a list that meets it overall" {
  limit = Limit.at_most('a', Share(1, 2))
  expect passes("abab", limit, 4) and passes("aabb", limit, 1)
  expect not passes("aabb", limit, 4)
}

test "an order can't swap, repeat or invent a category's items" {
  categories = "aab".char_list()
  expect keeps_category_order(categories, [0, 2, 1])
  expect not keeps_category_order(categories, each([1, 0, 2], [0, 2, 2], [0, 1, 3], [-1, 0, 1]))
}
