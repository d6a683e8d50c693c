import ./limits { Share }
import ./windows { windows_for }

const half = Share(1, 2)
const third = Share(1, 3)

fn unmet(letters: Str, limits: [Limit<Char>]) -> Unmet<Char>? {
  categories = letters.char_list()
  first_unmet(categories, limits, categories.size, windows_for(categories, limits, categories.size))
}

fn message(letters: Str, limits: [Limit<Char>]) -> Text? {
  unmet(letters, limits).map(found => "{found}")
}

test "limits that leave no slack can still be met" {
  expect unmet("aabbcc", [
    Limit.at_least('a', third),
    Limit.at_least('b', third),
    Limit.at_least('c', third),
  ]) is none
}

test "a category that runs short is named, with the depth" {
  expect message("aaaaabb", [Limit.at_least('b', half)])
    == "b runs short at depth 6: at least 1/2 b (rounded down) needs 3, and the list has 2"
}

test "the first category to run short is named, even if it has no items" {
  limit = Limit.at_least('z', third)
  expect unmet("aaaaab", [Limit.at_least('b', third), limit, Limit.at_least('y', third)])
    == Unmet { depth: 3, cause: :runs_short(Shortage { limit, needed: 1, available: 0 }) }
}

test "minimums that add up to more than the whole fail only once rounding stops hiding it" {
  (a, b) = (Limit.at_least('a', Share(3, 5)), Limit.at_least('b', half))
  expect unmet("aaaaaabbbbbbc", [Limit.at_most('c', half), a, b])
    == Unmet { depth: 10, cause: :conflict([a, b]) }
}

test "a minimum can conflict with its own category's maximum" {
  expect message("abab", [Limit.at_least('a', half, :up), Limit.at_most('a', half, :down)])
    == "the limits conflict at depth 1: at least 1/2 a (rounded up), at most 1/2 a (rounded down)"
}

test "limits can conflict although each depth could be met by itself" {
  // Neither a nor b may come before the third place, and both are due there.
  limits: List<Limit<Char>> = [
    Limit.at_least('a', third),
    Limit.at_most('a', third, :down),
    Limit.at_least('b', third),
    Limit.at_most('b', third, :down),
  ]
  expect unmet("abccc", limits) == Unmet { depth: 3, cause: :conflict(limits) }
  expect unmet("abccc", limits + [Limit.at_most('c', Share(1, 1))])
    == Unmet { depth: 3, cause: :conflict(limits) }
}

test "minimums that conflict by themselves are named without their categories' maximums" {
  (a, b) = (Limit.at_least('a', Share(3, 5)), Limit.at_least('b', half))
  limits = [a, b, Limit.at_most('a', Share(9, 10)), Limit.at_most('b', Share(1, 1))]
  expect unmet("aaaaaabbbbbb", limits) == Unmet { depth: 10, cause: :conflict([a, b]) }
}

test "a minimum isn't named if the others conflict without it" {
  (a, b) = (Limit.at_least('a', Share(2, 3)), Limit.at_least('b', Share(2, 3)))
  expect unmet("caabb", [Limit.at_least('c', third), a, b])
    == Unmet { depth: 3, cause: :conflict([a, b]) }
}

test "of two maximums that agree on a later item, the one that bars the first place is named" {
  // The minimums need all five places, and neither category may have the first.
  needed: List<Limit<Char>> = [
    Limit.at_least('a', Share(2, 5)),
    Limit.at_most('a', Share(2, 3), :down),
    Limit.at_least('b', Share(3, 5)),
    Limit.at_most('b', Share(2, 3), :down),
  ]
  expect unmet("aabbbc", [Limit.at_most('a', half)] + needed)
    == Unmet { depth: 5, cause: :conflict(needed) }
}

test "maximums fail where nothing else is left" {
  expect message("aaaab", [Limit.at_most('b', half), Limit.at_most('a', half)])
    == "every item that's left is over a limit at depth 4: at most 1/2 a (rounded up)"
}

test "a maximum isn't named if it allows the category's next item" {
  ban = Limit.at_most('a', Share(0, 1))
  expect unmet("aa", [Limit.at_most('a', half), ban])
    == Unmet { depth: 1, cause: :all_capped([ban]) }
}

test "a maximum isn't named if its category has no items left" {
  limits = ['a', 'b', 'c'].map(category => Limit.at_most(category, Share(1, 4)))
  expect unmet("aabbc", limits) == Unmet { depth: 4, cause: :all_capped(limits[..2]) }
}

test "a shortage is reported ahead of a maximum that fails at the same depth" {
  expect unmet("aaaab", [Limit.at_most('a', half), Limit.at_least('b', half)])
    is some(Unmet { depth: 4, cause: :runs_short(_) })
}

test "a conflict is reported ahead of a maximum that bars all that's left at the same depth" {
  limits: List<Limit<Char>> = [Limit.at_least('a', Share(1, 1)), Limit.at_most('a', Share(0, 1))]
  expect unmet("aa", limits) == Unmet { depth: 1, cause: :conflict(limits) }
}

test "a shortage is reported ahead of a conflict at the same depth" {
  expect unmet("bb", [Limit.at_least('a', Share(1, 1)), Limit.at_most('a', Share(0, 1))])
    is some(Unmet { depth: 1, cause: :runs_short(_) })
}
