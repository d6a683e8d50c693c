// The words in which the claims state the rules. None of this is ever run.

import ./limits { Limit }

// Whether `order` holds only indexes of `categories`, and those of each category ascend.
pub spec fn is_stable<Category: Key + Owned>(categories: [Category], order: [Int]) -> Bool {
  (every item in order { 0 <= item < categories.size }) and every j in 0..order.size {
    every i in 0..j {
      if categories[order[i]] == categories[order[j]] { order[i] < order[j] }
    }
  }
}

// Whether every prefix of up to `through` items meets every limit.
pub spec fn complies<Category: Key + Owned>(
  categories: [Category],
  limits: [Limit<Category>],
  through: Int,
) -> Bool {
  every limit in limits { holds(categories, limit, through) }
}

pub spec fn holds<Category: Key + Owned>(
  categories: [Category],
  limit: Limit<Category>,
  through: Int,
) -> Bool {
  every depth in 0..through + 1 { holds_at(categories, limit, depth) }
}

pub spec fn holds_at<Category: Key + Owned>(
  categories: [Category],
  limit: Limit<Category>,
  depth: Int,
) -> Bool {
  limit.is_met(count_in(categories, limit.category, depth), depth)
}

// How many of the first `depth` items are in the category.
pub spec fn count_in<Category: Key + Owned>(
  categories: [Category],
  category: Category,
  depth: Int,
) -> Int {
  categories[..depth.clamp(0, categories.size)].count(other => other == category)
}

// How many items of its own category are better than this one.
pub spec fn rank_of<Category: Key + Owned>(categories: [Category], item: Int) -> Int {
  require 0 <= item < categories.size

  count_in(categories, categories[item], item)
}
