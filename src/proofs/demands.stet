// Why the demands that are found in an overbooked run can't all be met.

part of blame

// Whether it names a minimum on this category, and perhaps a maximum on it.
spec fn Demand.is_on<Category: Key + Owned>(
  self,
  limits: [Limit<Category>],
  category: Category,
) -> Bool {
  @minimum < limits.size
    and limits[@minimum].bound is :minimum
    and limits[@minimum].category == category
    and if @maximum is some(maximum) {
      maximum < limits.size
        and limits[maximum].bound is :maximum
        and limits[maximum].category == category
    }
}

spec fn Demand.is_valid<Category: Key + Owned>(self, limits: [Limit<Category>]) -> Bool {
  @minimum < limits.size and @is_on(limits, limits[@minimum].category)
}

spec fn Demand.band<Category: Key + Owned>(
  self,
  limits: [Limit<Category>],
  depth: Int,
) -> Band<Category> {
  require @is_valid(limits)

  Band {
    minimum: limits[@minimum],
    maximum: if @maximum is some(index) { limits[index] } else { none },
    count: limits[@minimum].exact_quota(depth),
  }
}

spec fn bands_for<Category: Key + Owned>(
  demands: [Demand],
  limits: [Limit<Category>],
  depth: Int,
) -> [Band<Category>] {
  require every demand in demands { demand.is_valid(limits) }

  demands.map(demand => demand.band(limits, depth))
}

// Whether the item is part of the band's load below the first `above` places.
spec fn is_in_load<Category: Key + Owned>(
  categories: [Category],
  band: Band<Category>,
  above: Int,
  item: Int,
) -> Bool {
  is_ranked(categories, item, band.minimum.category, band.count - band.load(above), band.count)
}

spec fn is_in_any_load<Category: Key + Owned>(
  categories: [Category],
  bands: [Band<Category>],
  above: Int,
  item: Int,
) -> Bool {
  any band in bands { is_in_load(categories, band, above, item) }
}

spec fn are_supplied<Category: Key + Owned>(
  categories: [Category],
  bands: [Band<Category>],
) -> Bool {
  every band in bands {
    band.count <= count_in(categories, band.minimum.category, categories.size)
  }
}

proof fn load_counts_items<Category: Key + Owned>(
  categories: [Category],
  bands: [Band<Category>],
  above: Int,
) {
  spec items = range_list(0, categories.size)

  require are_bands(bands), are_supplied(categories, bands), above >= 0

  claim load_of(bands, above) == items.count(item => is_in_any_load(categories, bands, above, item))

  if bands.last() is some(band) {
    rest = bands[..bands.size - 1]
    load_counts_items(categories, rest, above)
    count_ranked(
      categories,
      band.minimum.category,
      band.count - band.load(above),
      band.count,
      categories.size,
    )
    count_splits(
      categories.size,
      item => is_in_any_load(categories, bands, above, item),
      item => is_in_any_load(categories, rest, above, item),
      item => is_ranked(
        categories,
        item,
        band.minimum.category,
        band.count - band.load(above),
        band.count,
      ),
    )
  }
}

// Whether the bands don't fit, and only have maximums if they'd fit without them.
spec fn are_crowded<Category: Key + Owned>(bands: [Band<Category>], depth: Int) -> Bool {
  are_bands(bands)
    and not bands_fit(bands, depth)
    and (load_of(bands, 0) <= depth or every band in bands { band.maximum is none })
}

proof fn run_crowds_bands<Category: Key + Owned>(
  categories: [Category],
  limits: [Limit<Category>],
  covered: Int,
  windows: [Window],
  bands: [Band<Category>],
  start: Int,
  depth: Int,
) {
  require are_windows_for(categories, limits, covered, windows),
    0 <= depth <= covered,
    is_overbooked(windows, start, depth)
  require are_bands(bands), are_supplied(categories, bands)
  require every band in bands {
    limits.has(band.minimum) and band.count == band.minimum.exact_quota(depth)
  }

  require every item in 0..windows.size {
    if is_inside(windows, item, start, depth) { is_in_any_load(categories, bands, start - 1, item) }
  }

  require not is_overbooked(windows, 1, depth) or every band in bands { band.maximum is none }
  claim are_crowded(bands, depth)

  load_counts_items(categories, bands, start - 1)
  count_at_most(
    windows.size,
    item => is_inside(windows, item, start, depth),
    item => is_in_any_load(categories, bands, start - 1, item),
  )

  // Without their maximums, the bands ask only for items that are due by `depth`.
  load_counts_items(categories, bands, 0)
  count_at_most(
    windows.size,
    item => is_in_any_load(categories, bands, 0, item),
    item => is_inside(windows, item, 1, depth),
  )
}

spec fn opens_at(windows: [Window], item: Int, start: Int, depth: Int) -> Bool {
  is_inside(windows, item, start, depth) and windows[item].earliest == start
}
