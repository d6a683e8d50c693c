// Lemmas that count the items in a prefix of an order. An item is its index in merit order.

import ../rules { categories_in, count_in, is_selection, rank_of }

pub proof fn count_at_most(size: Int, is_fewer: fn(Int) -> Bool, is_more: fn(Int) -> Bool) {
  require every item in 0..size {
    if is_fewer(item) { is_more(item) }
  }

  claim range_list(0, size).count(is_fewer) <= range_list(0, size).count(is_more)
  claim if any item in 0..size { is_more(item) and not is_fewer(item) } {
    range_list(0, size).count(is_fewer) < range_list(0, size).count(is_more)
  }

  if size > 0 { count_at_most(size - 1, is_fewer, is_more) }
}

pub proof fn count_at_least(size: Int, from: Int, to: Int, is_counted: fn(Int) -> Bool) {
  require 0 <= from <= to <= size, every item in from..to { is_counted(item) }
  claim range_list(0, size).count(is_counted) >= to - from

  if to > from {
    count_at_least(size - 1, from, min(to, size - 1), is_counted)
  }
}

pub proof fn count_splits(
  size: Int,
  is_either: fn(Int) -> Bool,
  is_one: fn(Int) -> Bool,
  is_other: fn(Int) -> Bool,
) {
  spec items = range_list(0, size)

  require every item in 0..size {
    Int(is_either(item)) == Int(is_one(item)) + Int(is_other(item))
  }

  claim items.count(is_either) == items.count(is_one) + items.count(is_other)

  if size > 0 { count_splits(size - 1, is_either, is_one, is_other) }
}

pub proof fn count_selected(order: [Int], size: Int) {
  require is_selection(order, size)
  claim range_list(0, size).count(item => order.has(item)) == order.size

  if order.last() is some(last) {
    rest = order[..order.size - 1]
    count_selected(rest, size)
    count_differs_at(range_list(0, size), last, item => order.has(item), item => rest.has(item))
  }
}

// Whether the item is in the category, and its rank is in `from..to`.
pub spec fn is_ranked<Category: Key + Owned>(
  categories: [Category],
  item: Int,
  category: Category,
  from: Int,
  to: Int,
) -> Bool {
  0 <= item < categories.size
    and categories[item] == category
    and from <= rank_of(categories, item) < to
}

pub proof fn count_ranked<Category: Key + Owned>(
  categories: [Category],
  category: Category,
  from: Int,
  to: Int,
  size: Int,
) {
  require 0 <= size <= categories.size, 0 <= from
  claim range_list(0, size).count(item => is_ranked(categories, item, category, from, to))
    == max(min(to, count_in(categories, category, size)) - from, 0)

  if size > 0 { count_ranked(categories, category, from, to, size - 1) }
}

// Whether the item is in the category, and in the first `depth` of the order.
pub spec fn is_counted<Category: Key + Owned>(
  categories: [Category],
  item: Int,
  category: Category,
  order: [Int],
  depth: Int,
) -> Bool {
  0 <= item < categories.size
    and categories[item] == category
    and 0 <= depth <= order.size
    and order[..depth].has(item)
}

// Counting along an order is the same as counting the items that are in it.
pub proof fn count_by_items<Category: Key + Owned>(
  categories: [Category],
  category: Category,
  order: [Int],
  depth: Int,
) {
  require is_selection(order, categories.size), 0 <= depth <= order.size
  claim count_in(categories_in(categories, order), category, depth)
    == range_list(0, categories.size)
      .count(item => is_counted(categories, item, category, order, depth))

  if depth > 0 {
    count_by_items(categories, category, order, depth - 1)
    count_differs_at(
      range_list(0, categories.size),
      order[depth - 1],
      item => is_counted(categories, item, category, order, depth),
      item => is_counted(categories, item, category, order, depth - 1),
    )
  }
}

// Compares a prefix with the best `rank` items of a category.
pub proof fn count_against_best<Category: Key + Owned>(
  categories: [Category],
  category: Category,
  order: [Int],
  depth: Int,
  rank: Int,
) {
  spec size = categories.size
  spec best = min(rank, count_in(categories, category, size))

  require is_selection(order, size), 0 <= depth <= order.size, 0 <= rank

  claim if every item in 0..size {
    if is_counted(categories, item, category, order, depth) {
      is_ranked(categories, item, category, 0, rank)
    }
  } {
    count_in(categories_in(categories, order), category, depth) <= best
  }

  claim if every item in 0..size {
    if is_ranked(categories, item, category, 0, rank) {
      is_counted(categories, item, category, order, depth)
    }
  } {
    count_in(categories_in(categories, order), category, depth) >= best
  }

  count_by_items(categories, category, order, depth)
  count_ranked(categories, category, 0, rank, size)
}

pub proof fn never_more_than_supply<Category: Key + Owned>(
  categories: [Category],
  category: Category,
  order: [Int],
  depth: Int,
) {
  require is_selection(order, categories.size), 0 <= depth <= order.size
  claim count_in(categories_in(categories, order), category, depth)
    <= count_in(categories, category, categories.size)

  count_against_best(categories, category, order, depth, categories.size)
}

// Whether the item would be in the first `depth`, if each category's items took that category's
// places in turn. This lets a proof treat any order as one that keeps each category's.
pub spec fn has_turn<Category: Key + Owned>(
  categories: [Category],
  shown: [Category],
  item: Int,
  depth: Int,
) -> Bool {
  0 <= item < categories.size
    and rank_of(categories, item) < count_in(shown, categories[item], depth)
}

pub spec fn has_turn_between<Category: Key + Owned>(
  categories: [Category],
  shown: [Category],
  item: Int,
  above: Int,
  depth: Int,
) -> Bool {
  has_turn(categories, shown, item, depth) and not has_turn(categories, shown, item, above)
}

proof fn only_one_has_this_turn<Category: Key + Owned>(
  categories: [Category],
  shown: [Category],
  next: Int,
  index: Int,
) {
  require 0 <= index < shown.size,
    categories.get(next) == shown[index],
    rank_of(categories, next) == rank_of(shown, index)
  claim every item in 0..categories.size {
    has_turn_between(categories, shown, item, index, index + 1) == (item == next)
  } by {
    category = categories[item]
    prove count_in(shown, category, index + 1)
      == count_in(shown, category, index) + Int(category == shown[index])
    prove count_in(categories, category, item + 1) == rank_of(categories, item) + 1
    prove count_in(categories, categories[next], next + 1) == rank_of(categories, next) + 1
  }
}

pub proof fn each_place_is_one_turn<Category: Key + Owned>(
  categories: [Category],
  order: [Int],
  above: Int,
  depth: Int,
) {
  spec items = range_list(0, categories.size)
  spec shown = categories_in(categories, order)

  require is_selection(order, categories.size), 0 <= above <= depth <= order.size

  claim items.count(item => has_turn_between(categories, shown, item, above, depth))
    == depth - above

  if depth > above {
    category = shown[depth - 1]
    each_place_is_one_turn(categories, order, above, depth - 1)
    never_more_than_supply(categories, category, order, depth)
    next =
      item_with_rank(categories, category, count_in(shown, category, depth - 1), categories.size)
    only_one_has_this_turn(categories, shown, next, depth - 1)
    count_differs_at(
      items,
      next,
      item => has_turn_between(categories, shown, item, above, depth),
      item => has_turn_between(categories, shown, item, above, depth - 1),
    )
  }
}

// A place may be nobody's turn, if `shown` has more of a category than there are.
pub proof fn each_place_is_one_turn_at_most<Category: Key + Owned>(
  categories: [Category],
  shown: [Category],
  above: Int,
  depth: Int,
) {
  spec items = range_list(0, categories.size)

  require 0 <= above <= depth <= shown.size

  claim items.count(item => has_turn_between(categories, shown, item, above, depth))
    <= depth - above

  if depth > above {
    each_place_is_one_turn_at_most(categories, shown, above, depth - 1)
    if items.find_where(item => has_turn_between(categories, shown, item, depth - 1, depth))
        is some(next) {
      only_one_has_this_turn(categories, shown, next, depth - 1)
    }
  }
}

// The category's item that has this rank, among the first `size`.
pub spec fn item_with_rank<Category: Key + Owned>(
  categories: [Category],
  category: Category,
  rank: Int,
  size: Int,
) -> Int {
  require 0 <= size <= categories.size, 0 <= rank < count_in(categories, category, size)
  claim 0 <= result < size and categories[result] == category
  claim count_in(categories, category, result) == rank
    and count_in(categories, category, result + 1) == rank + 1

  if rank < count_in(categories, category, size - 1) {
    item_with_rank(categories, category, rank, size - 1)
  } else {
    size - 1
  }
}
