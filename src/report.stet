// Measures how an order misses its limits, without trusting how it was made.

part proofs/report

import ./limits { Limit, first_depth_with_quota }
import ./rules { Order, complies, count_broken, count_in, holds, holds_at, missed_at, rank_of }
import ./windows { indexes_by_category }

// A limit that's broken at one or more of the covered depths.
pub data Miss<Category: Owned> {
  limit: Limit<Category>,
  first_depth: Size,
  // How many of the covered depths it's broken at. It may hold again between them.
  depths_broken: Size,
  // The most items by which it's short or over at any of those.
  most_missed: Size,
}

pub Miss<Category: Owned + Shown> is Shown {
  fn text(self) -> Text {
    side = match @limit.bound {
      :minimum => "short"
      :maximum => "over"
    }

    (items, depths) = (@most_missed.with_noun("item"), @depths_broken.with_noun("depth"))
    "{@limit} is broken at {depths}, first at depth {@first_depth}, and at worst is {items} {side}"
  }
}

// Whether its limit is broken in `shown`, and its numbers are right.
pub spec fn Miss.is_true_of<Category: Key + Owned>(self, shown: [Category]) -> Bool {
  opaque

  @first_depth <= shown.size
    and not holds_at(shown, @limit, @first_depth)
    and holds(shown, @limit, @first_depth - 1)
    and @depths_broken == count_broken(shown, @limit, shown.size + 1)
    and (every depth in 0..shown.size + 1 { missed_at(shown, @limit, depth) <= @most_missed })
    and any depth in 0..shown.size + 1 { missed_at(shown, @limit, depth) == @most_missed }
}

// Whether there's one true miss for each limit that's broken, by first depth and then as given.
pub spec fn is_report<Category: Key + Owned>(
  misses: [Miss<Category>],
  shown: [Category],
  limits: [Limit<Category>],
) -> Bool {
  any indexes: Order { is_report_on(misses, shown, limits, indexes.items) }
}

// `indexes` says which of the limits each miss is for.
pub spec fn is_report_on<Category: Key + Owned>(
  misses: [Miss<Category>],
  shown: [Category],
  limits: [Limit<Category>],
  indexes: [Int],
) -> Bool {
  indexes.size == misses.size
    and (every index, limit in limits { holds(shown, limit, shown.size) or indexes.has(index) })
    and every j, miss in misses {
      limits.get(indexes[j]) == miss.limit and miss.is_true_of(shown) and every i in 0..j {
        misses[i].first_depth < miss.first_depth
          or (misses[i].first_depth == miss.first_depth and indexes[i] < indexes[j])
      }
    }
}

// A miss, and the index of its limit.
data Entry<Category: Owned> { index: Int, miss: Miss<Category> }

// Takes the categories at the covered places. The misses are sorted by their first depths, and ties
// stay in the order of the limits. A limit that's repeated is measured once, and reported each
// time.
pub fn misses_in<Category: Key + Copy + Owned>(
  shown: [Category],
  limits: [Limit<Category>],
) -> List<Miss<Category>> {
  claim is_report(result, shown, limits)

  members = indexes_by_category(shown)
  var entries = List<Entry<Category>>(), measured = Map<Limit<Category>, Miss<Category>?>()
  for index, limit in limits {
    invariant every done in 0..index {
      holds(shown, limits[done], shown.size) or any entry in entries { entry.index == done }
    }

    invariant entries.all_distinct(entry => entry.index) and every entry in entries {
      entry.index < index
        and limits.get(entry.index) == entry.miss.limit
        and entry.miss.is_true_of(shown)
    }

    invariant every other, known in measured {
      if known is some(miss) {
        miss.limit == other and miss.is_true_of(shown)
      } else {
        holds(shown, other, shown.size)
      }
    }

    miss = measured.get_or_insert_by(limit, () => {
      miss_of(limit, members.get(limit.category) else [], shown)
    }) else continue

    entries.push(Entry { index, miss })
  }

  entries.sort_by(entry => (entry.miss.first_depth, entry.index))
  misses = entries.map(entry => entry.miss)
  prove is_report_on(
    misses,
    shown,
    limits,
    Order { items: entries.map(entry => entry.index) }.items,
  )
  misses
}

// `indexes` says where the category's items are in `shown`. Its count stands still between two of
// them, so each such run of depths is measured in one step, however long it is.
fn miss_of<Category: Key + Copy + Owned>(
  limit: Limit<Category>,
  indexes: [Size],
  shown: [Category],
) -> Miss<Category>? {
  proved require are_indexes_of(indexes, shown, limit.category)
  claim never panics
  claim if result is some(miss) {
    miss.limit == limit and miss.is_true_of(shown)
  } else {
    holds(shown, limit, shown.size)
  }

  var first_depth: Size? = none, depths_broken: Size = 0, most_missed: Size = 0
  for count in 0..indexes.size + 1 {
    invariant measures(
      shown,
      limit,
      run_start(indexes, count, shown.size),
      first_depth,
      depths_broken,
      most_missed,
    )

    proof count_stands_still(indexes, shown, limit.category, count)
    top: Size = if count == 0 { 0 } else { indexes[count - 1] + 1 }
    bottom = indexes.get(count) else shown.size
    run = miss_in_run(limit, count, top, bottom) else {
      proof run_adds_broken(shown, limit, top, bottom + 1, top, 0)
      continue
    }

    proof run_adds_broken(shown, limit, top, bottom + 1, run.first_depth, run.depths_broken)
    prove run.most_missed == max(missed_at(shown, limit, top), missed_at(shown, limit, bottom))
    first_depth = first_depth else run.first_depth
    depths_broken += run.depths_broken
    most_missed = max(most_missed, run.most_missed)
  }

  Miss { limit, first_depth: try first_depth, depths_broken, most_missed }
}

data RunMiss { first_depth: Size, depths_broken: Size, most_missed: Size }

// How `count` items miss the limit at the depths from `top` through `bottom`. Quotas only grow, so
// a minimum is broken in the last part of the run, and a maximum in the first.
fn miss_in_run<Category: Owned>(
  limit: Limit<Category>,
  count: Size,
  top: Size,
  bottom: Size,
) -> RunMiss? {
  proved require count <= top <= bottom
  claim never panics
  claim if result is some(run) {
    top <= run.first_depth < run.first_depth + run.depths_broken <= bottom + 1
      and run.most_missed == max(limit.missed_by(count, top), limit.missed_by(count, bottom))
      and every depth in top..bottom + 1 {
        limit.is_met(count, depth)
            != (run.first_depth <= depth < run.first_depth + run.depths_broken)
          and limit.missed_by(count, depth) <= run.most_missed
      }
  } else {
    every depth in top..bottom + 1 { limit.is_met(count, depth) }
  }

  match limit.bound {
    :minimum => {
      most_missed = limit.quota(bottom) - count
      if most_missed <= 0 { return none }
      first_depth = max(top, Size(first_depth_with_quota(limit, count + 1)))
      RunMiss { first_depth, depths_broken: bottom + 1 - first_depth, most_missed }
    }
    :maximum => {
      most_missed = count - limit.quota(top)
      if most_missed <= 0 { return none }
      mended_at = Int(min(first_depth_with_quota(limit, count), i128(bottom + 1)))
      RunMiss { first_depth: top, depths_broken: mended_at - top, most_missed }
    }
  }
}
