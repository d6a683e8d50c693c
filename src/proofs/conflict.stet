// Why the limits of the demands that are kept are enough for a conflict, and each needed.

part of blame

spec fn Demand.names(self, limit: Size) -> Bool { @minimum == limit or @maximum == limit }

// Whether `blamed` has each limit of the first `size` demands once, but for those that were left
// out.
spec fn names_kept<Category: Key + Owned>(
  blamed: [Size],
  demands: [Demand],
  kept: [Band<Category>],
  size: Int,
) -> Bool {
  size <= demands.size
    and kept.size == demands.size
    and blamed.all_distinct(limit => limit)
    and (every limit in blamed {
      any index in 0..size { kept[index].count > 0 and demands[index].names(limit) }
    })
    and every index in 0..size {
      if kept[index].count > 0 {
        blamed.has(demands[index].minimum)
          and if demands[index].maximum is some(maximum) { blamed.has(maximum) }
      }
    }
}

// Whether `named` has just the limits of the bands that have any items, and none twice.
spec fn are_limits_of<Category: Key + Owned>(
  named: [Limit<Category>],
  kept: [Band<Category>],
) -> Bool {
  named.all_distinct(limit => limit)
    and (every limit in named {
      any band in kept { band.count > 0 and band.has_limit(limit) }
    })
    and every band in kept {
      if band.count > 0 {
        named.has(band.minimum) and if band.maximum is some(maximum) { named.has(maximum) }
      }
    }
}

// Whether the bands are crowded, and wouldn't be without any one that has items.
spec fn are_just_crowded<Category: Key + Owned>(kept: [Band<Category>], depth: Int) -> Bool {
  are_crowded(kept, depth) and every index, band in kept {
    band.count == 0
      or (band.count == band.minimum.exact_quota(depth)
        and bands_fit(with_count(kept, index, 0), depth))
  }
}

proof fn conflict_is_right<Category: Key + Owned>(
  categories: [Category],
  limits: [Limit<Category>],
  depth: Int,
  demands: [Demand],
  kept: [Band<Category>],
  blamed: [Size],
) {
  spec bands = bands_for(demands, limits, depth)

  require every demand in demands { demand.is_valid(limits) }
  require are_crowded(bands, depth), is_trimmed(kept, bands, demands.size, depth)
  require names_kept(blamed, demands, kept, demands.size), can_meet(categories, limits, depth - 1)

  claim (every index in blamed { index < limits.size })
    and is_conflict(limits, blamed.map(index => limits[index]), depth)

  named = blamed.map(index => limits[index])
  kept_limits_are_named(limits, depth, demands, kept, blamed)
  prove are_just_crowded(kept, depth)
  prove every lineup: Lineup<Category> { not lineup.meets(named, depth) } by {
    shown_bands_fit(kept, lineup.shown, depth)
  }

  prove every order: Order {
    every spare: Category {
      every index in 0..named.size {
        if meets(categories, limits, order.items, depth - 1)
            and (every limit in limits { limit.category != spare }) {
          can_hold(named.without(index), depth)
        }
      }
    }
  } by {
    limit_is_needed(kept, named, depth, categories_in(categories, order.items), spare, index)
  }
}

proof fn kept_limits_are_named<Category: Key + Owned>(
  limits: [Limit<Category>],
  depth: Int,
  demands: [Demand],
  kept: [Band<Category>],
  blamed: [Size],
) {
  spec bands = bands_for(demands, limits, depth)

  require every demand in demands { demand.is_valid(limits) }
  require are_bands(bands), is_part_of(kept, bands), names_kept(blamed, demands, kept, demands.size)

  claim are_limits_of(blamed.map(index => limits[index]), kept)
}

// Without its minimum a band needs no items, and without its maximum it only loads the longest run.
proof fn limit_is_needed<Category: Key + Owned>(
  kept: [Band<Category>],
  named: [Limit<Category>],
  depth: Int,
  shorter: [Category],
  spare: Category,
  index: Int,
) {
  require are_just_crowded(kept, depth),
    are_limits_of(named, kept),
    0 <= index < named.size,
    0 <= depth <= shorter.size + 1
  require every band in kept {
    band.holds_in(shorter, depth - 1) and band.minimum.category != spare
  }

  claim can_hold(named.without(index), depth)

  owner = kept.find_where(band => band.count > 0 and band.has_limit(named[index])) else never
  fewer = with_count(kept, owner, 0)
  eased = if named[index].bound is :minimum {
    fewer
  } else {
    kept.with_item_at(owner, Band { ..kept[owner], maximum: none })
  }

  prove every above in 0..depth + 1 { load_of(eased, above) <= depth - above } by {
    prove load_of(eased, above) == load_of(fewer, above) + eased[owner].load(above)
  }

  lineup = Lineup<Category> { shown: serve(eased, shorter, spare, depth) }
  prove every other, limit in named { other == index or holds(lineup.shown, limit, depth) } by {
    its = kept.find_where(band => band.count > 0 and band.has_limit(limit)) else never
    served_limit_holds(eased[its], lineup.shown, limit, depth)
  }

  prove lineup.meets(named.without(index), depth)
}

proof fn served_limit_holds<Category: Key + Owned>(
  band: Band<Category>,
  shown: [Category],
  limit: Limit<Category>,
  depth: Int,
) {
  require band.minimum.bound is :minimum,
    band.count == band.minimum.exact_quota(depth),
    band.is_served(shown, depth),
    band.has_limit(limit)
  claim holds(shown, limit, depth)
}
