import ./limits { Share }

fn spans(categories: Str, limits: [Limit<Char>], covered: Size) -> List<(i128, Int)> {
  windows_for(categories.char_list(), limits, covered)
    .map(window => (window.earliest, window.latest))
}

test "a minimum sets latest places, and a maximum sets earliest ones" {
  expect spans("aabb", [Limit.at_least('b', Share(1, 2))], 4) == [(1, 4), (1, 4), (1, 2), (1, 4)]
  expect spans("aabb", [Limit.at_most('a', Share(1, 2))], 4) == [(1, 4), (3, 4), (1, 4), (1, 4)]
}

test "a minimum calls for nothing past the covered depths" {
  expect spans("aabb", [Limit.at_least('b', Share(1, 1))], 1) == [(1, 4), (1, 4), (1, 1), (1, 4)]
}

test "a maximum's room may lie past the covered depths, or nowhere" {
  expect spans("aabb", [Limit.at_most('a', Share(1, 9))], 1) == [(1, 4), (10, 4), (1, 4), (1, 4)]
  expect spans("aabb", [Limit.at_most('a', Share(0, 1))], 1)
    == [(no_depth, 4), (no_depth, 4), (1, 4), (1, 4)]
}

test "the strictest of a category's limits sets each end of a window" {
  limits: List<Limit<Char>> = [
    Limit.at_least('a', Share(1, 4)),
    Limit.at_least('a', Share(1, 3)),
    Limit.at_most('a', Share(1, 2), :down),
    Limit.at_most('a', Share(1, 2)),
  ]
  expect windows_for("abbb".char_list(), limits, 4)[0]
    == Window { earliest: 2, latest: 3, held_by: 2, due_by: 1 }
}
