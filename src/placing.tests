import ./limits { Limit, Share }
import ./windows { windows_for }

fn placed(letters: Str, limits: [Limit<Char>], through: Size? = none) -> Text {
  categories = letters.char_list()
  covered = through else categories.size
  picks = place_all(windows_for(categories, limits, covered), covered)
  picks.map(pick => "{categories[pick.item]}").join("")
}

test "a category that runs short has its items on time, and the other limits go on holding" {
  limits = [Limit.at_least('b', Share(1, 2)), Limit.at_most('a', Share(1, 2))]
  expect placed("aaabcc", limits) == "abacac"
}

test "an item goes early if no window is open, and its category then waits for room" {
  limits = [Limit.at_most('a', Share(1, 3)), Limit.at_most('b', Share(1, 3))]
  expect placed("aaaabb", limits) == "ababaa"
}

test "an item that went early isn't placed again when its window opens" {
  limits = ['a', 'b'].map(category => Limit.at_most(category, Share(1, 2), :down))
  expect placed("ab", limits) == "ab"
}

test "a maximum has no force past the covered depths, where the rest follow in merit order" {
  expect placed("aabb", [Limit.at_most('a', Share(0, 1))], through: 1) == "baab"
}
