// Why measuring a limit one run of depths at a time gives the same numbers as trying every depth.

part of report

// Whether `indexes` has each of the category's items, at its rank.
spec fn are_indexes_of<Category: Key + Owned>(
  indexes: [Size],
  shown: [Category],
  category: Category,
) -> Bool {
  indexes.size == count_in(shown, category, shown.size) and every rank, index in indexes {
    index < shown.size and shown[index] == category and rank_of(shown, index) == rank
  }
}

// The first depth that has `count` of the items, or one past the last if none has.
spec fn run_start(indexes: [Size], count: Int, last_depth: Int) -> Int {
  if count <= 0 {
    0
  } else if count <= indexes.size {
    indexes[count - 1] + 1
  } else {
    last_depth + 1
  }
}

proof fn count_stands_still<Category: Key + Owned>(
  indexes: [Size],
  shown: [Category],
  category: Category,
  count: Int,
) {
  spec top = run_start(indexes, count, shown.size)
  spec end = run_start(indexes, count + 1, shown.size)

  require are_indexes_of(indexes, shown, category), 0 <= count <= indexes.size

  claim top < end and every depth in top..end { count_in(shown, category, depth) == count }

  prove count_in(shown, category, top) == count
}

// Whether these are the limit's numbers for the depths above `end`.
spec fn measures<Category: Key + Owned>(
  shown: [Category],
  limit: Limit<Category>,
  end: Int,
  first_depth: Size?,
  depths_broken: Int,
  most_missed: Int,
) -> Bool {
  depths_broken == count_broken(shown, limit, end)
    and (every depth in 0..end { missed_at(shown, limit, depth) <= most_missed })
    and if first_depth is some(first) {
      first < end
        and not holds_at(shown, limit, first)
        and holds(shown, limit, first - 1)
        and any depth in 0..end { missed_at(shown, limit, depth) == most_missed }
    } else {
      most_missed == 0 and holds(shown, limit, end - 1)
    }
}

proof fn run_adds_broken<Category: Key + Owned>(
  shown: [Category],
  limit: Limit<Category>,
  top: Int,
  end: Int,
  first: Int,
  broken: Int,
) {
  require 0 <= top <= min(first, end), broken >= 0
  require every depth in top..end {
    holds_at(shown, limit, depth) != (first <= depth < first + broken)
  }

  claim count_broken(shown, limit, end)
    == count_broken(shown, limit, top) + (end - first).clamp(0, broken)

  if end > top { run_adds_broken(shown, limit, top, end - 1, first, broken) }
}

pub proof fn complying_misses_nothing<Category: Key + Owned>(
  misses: [Miss<Category>],
  shown: [Category],
  limits: [Limit<Category>],
  covered: Int,
) {
  require 0 <= covered <= shown.size, is_report(misses, shown[..covered], limits)
  claim if complies(shown, limits, covered) { misses.is_empty() }

  if misses.first() is some(miss) {
    prove limits.has(miss.limit) and miss.is_true_of(shown[..covered])
  }
}

pub proof fn broken_is_reported<Category: Key + Owned>(
  misses: [Miss<Category>],
  shown: [Category],
  limits: [Limit<Category>],
) {
  require is_report(misses, shown, limits)
  claim every limit in limits {
    holds(shown, limit, shown.size) or any miss in misses { miss.limit == limit }
  }
}
