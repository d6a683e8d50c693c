// Measures how an order misses its limits, without trusting how it was made.

import ./limits { Limit, first_depth_with_quota }
import ./windows { indexes_by_category }

// A limit that's broken at one or more of the covered depths.
pub data Miss<Category: Owned> {
  limit: Limit<Category>,
  first_depth: Size,
  // How many of the covered depths it's broken at. It may hold again between them.
  depths_broken: Size,
  // The most items by which it's short or over at any of those.
  most_missed: Size,
}

pub Miss<Category: Owned + Shown> is Shown {
  fn text(self) -> Text {
    side = match @limit.bound {
      :minimum => "short"
      :maximum => "over"
    }

    (items, depths) = (@most_missed.with_noun("item"), @depths_broken.with_noun("depth"))
    "{@limit} is broken at {depths}, first at depth {@first_depth}, and at worst is {items} {side}"
  }
}

// Takes the categories at the covered places. The misses are sorted by their first depths, and ties
// stay in the order of the limits.
pub fn misses_in<Category: Key + Copy + Owned>(
  shown: [Category],
  limits: [Limit<Category>],
) -> List<Miss<Category>> {
  indexes = indexes_by_category(shown)
  var misses = List<Miss<Category>>()
  for limit in limits {
    if miss_of(limit, indexes.get(limit.category) else [], shown.size) is some(miss) {
      misses.push(miss)
    }
  }

  misses.sort_by_int(miss => miss.first_depth)
  misses
}

// `indexes` says where the category's items are. Its count stands still between two of them, so
// each such run of depths is measured in one step, however long it is.
fn miss_of<Category: Key + Copy + Owned>(
  limit: Limit<Category>,
  indexes: [Size],
  through: Size,
) -> Miss<Category>? {
  var first_depth: Size? = none, depths_broken: Size = 0, most_missed: Size = 0
  for count in 0..indexes.size + 1 {
    top: Size = if count == 0 { 0 } else { indexes[count - 1] + 1 }
    bottom = indexes.get(count) else through
    run = miss_in_run(limit, count, top, bottom) else continue
    first_depth = first_depth else run.first_depth
    depths_broken += run.depths_broken
    most_missed = max(most_missed, run.most_missed)
  }

  Miss { limit, first_depth: try first_depth, depths_broken, most_missed }
}

data RunMiss { first_depth: Size, depths_broken: Size, most_missed: Size }

// How `count` items miss the limit at the depths from `top` through `bottom`. Quotas only grow, so
// a minimum is broken in the last part of the run, and a maximum in the first.
fn miss_in_run<Category: Owned>(
  limit: Limit<Category>,
  count: Size,
  top: Size,
  bottom: Size,
) -> RunMiss? {
  match limit.bound {
    :minimum => {
      first_depth = max(top, try first_depth_with_quota(limit, count + 1, bottom))
      most_missed = limit.quota(bottom) - count
      RunMiss { first_depth, depths_broken: bottom + 1 - first_depth, most_missed }
    }
    :maximum => {
      most_missed = count - limit.quota(top)
      if most_missed <= 0 { return none }
      mended_at = first_depth_with_quota(limit, count, bottom) else (bottom + 1)
      RunMiss { first_depth: top, depths_broken: mended_at - top, most_missed }
    }
  }
}
