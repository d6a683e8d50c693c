// When categories that have plenty of items can share the first so many places. It's just when no
// run of places that ends there is overloaded.

import ../limits { Limit }
import ../rules { count_in, holds, holds_at }

// A category that's to have `count` items, by the time its minimum calls for them and not before
// its maximum allows.
pub spec data Band<Category: Key + Owned> {
  minimum: Limit<Category>,
  maximum: Limit<Category>?,
  count: Int,
}

pub spec fn are_bands<Category: Key + Owned>(bands: [Band<Category>]) -> Bool {
  bands.all_distinct(band => band.minimum.category) and every band in bands {
    band.count >= 0
      and band.minimum.bound is :minimum
      and if band.maximum is some(maximum) {
        maximum.bound is :maximum and maximum.category == band.minimum.category
      }
  }
}

pub spec fn Band.has_limit(self, limit: Limit<Category>) -> Bool {
  @minimum == limit or @maximum == limit
}

// How many of its items have to go below the first `above` places.
pub spec fn Band.load(self, above: Int) -> Int {
  if above == 0 { return @count }
  maximum = @maximum else return 0
  max(@count - maximum.exact_quota(above), 0)
}

pub spec fn load_of<Category: Key + Owned>(bands: [Band<Category>], above: Int) -> Int {
  bands.sum(band => band.load(above))
}

pub spec fn bands_fit<Category: Key + Owned>(bands: [Band<Category>], depth: Int) -> Bool {
  every above in 0..depth + 1 { load_of(bands, above) <= depth - above }
}

pub spec fn with_count<Category: Key + Owned>(
  bands: [Band<Category>],
  index: Int,
  count: Int,
) -> [Band<Category>] {
  require 0 <= index < bands.size

  bands.with_item_at(index, Band { ..bands[index], count })
}

// Whether both of its limits hold through `depth`, whatever its count is.
pub spec fn Band.holds_in(self, shown: [Category], depth: Int) -> Bool {
  holds(shown, @minimum, depth) and if @maximum is some(maximum) { holds(shown, maximum, depth) }
}

pub spec fn Band.is_served(self, shown: [Category], depth: Int) -> Bool {
  count_in(shown, @minimum.category, depth) == @count
    and every place in 0..depth + 1 { @is_served_at(shown, place) }
}

pub spec fn Band.is_served_at(self, shown: [Category], place: Int) -> Bool {
  count_in(shown, @minimum.category, place) >= min(@count, @minimum.exact_quota(place))
    and if @maximum is some(maximum) { holds_at(shown, maximum, place) }
}

spec fn Band.count_between(self, shown: [Category], above: Int, depth: Int) -> Int {
  count_in(shown, @minimum.category, depth) - count_in(shown, @minimum.category, above)
}

proof fn bands_share_no_place<Category: Key + Owned>(
  bands: [Band<Category>],
  shown: [Category],
  above: Int,
  depth: Int,
) {
  require are_bands(bands), 0 <= above <= depth <= shown.size
  claim bands.sum(band => band.count_between(shown, above, depth)) <= depth - above

  if depth > above {
    bands_share_no_place(bands, shown, above, depth - 1)
    if bands.find_where(band => band.minimum.category == shown[depth - 1]) is some(index) {
      sum_differs_at(
        bands,
        index,
        band => band.count_between(shown, above, depth),
        band => band.count_between(shown, above, depth - 1),
      )
    } else {
      sum_same(
        bands,
        band => band.count_between(shown, above, depth),
        band => band.count_between(shown, above, depth - 1),
      )
    }
  }
}

pub proof fn shown_bands_fit<Category: Key + Owned>(
  bands: [Band<Category>],
  shown: [Category],
  depth: Int,
) {
  require are_bands(bands), 0 <= depth <= shown.size
  require every band in bands {
    band.count == 0
      or (band.count == band.minimum.exact_quota(depth) and band.holds_in(shown, depth))
  }

  claim bands_fit(bands, depth)

  prove every above in 0..depth + 1 { load_of(bands, above) <= depth - above } by {
    bands_share_no_place(bands, shown, above, depth)
    prove every band in bands { band.load(above) <= band.count_between(shown, above, depth) }
  }
}

// Whether its last item can wait for the place at `depth`, and is part of the load below `above`.
spec fn Band.can_go_last(self, above: Int, depth: Int) -> Bool {
  @load(above) > 0 and @count > @minimum.exact_quota(depth - 1)
}

// The items that are due earlier fit without the last place, so a full run must have some other.
proof fn some_band_can_go_last<Category: Key + Owned>(
  bands: [Band<Category>],
  shorter: [Category],
  above: Int,
  depth: Int,
) {
  require are_bands(bands),
    0 <= above < depth <= shorter.size + 1,
    load_of(bands, above) == depth - above
  require every band in bands { band.holds_in(shorter, depth - 1) }
  claim any band in bands { band.can_go_last(above, depth) }

  if every band in bands { not band.can_go_last(above, depth) } {
    bands_share_no_place(bands, shorter, above, depth - 1)
    prove every band in bands {
      band.load(above) <= band.count_between(shorter, above, depth - 1)
    }
  }
}

// Fills the places from the bottom. Each goes to an item of the shortest run that's full, or else
// to `spare`. `shorter` shows that the limits can hold through the place before.
pub spec fn serve<Category: Key + Owned>(
  bands: [Band<Category>],
  shorter: [Category],
  spare: Category,
  depth: Int,
) -> [Category] {
  opaque

  require are_bands(bands), 0 <= depth <= shorter.size + 1, bands_fit(bands, depth)
  require every band in bands {
    band.holds_in(shorter, depth - 1) and band.minimum.category != spare
  }

  decreases depth
  claim result.size == depth and every band in bands { band.is_served(result, depth) }

  prove load_of(bands, depth) <= 0
  prove every band in bands { band.load(depth) == 0 }

  if depth == 0 { return [] }
  if range_list(0, depth).find_last_where(above => load_of(bands, above) == depth - above)
      is some(full) {
    some_band_can_go_last(bands, shorter, full, depth)
    last = bands.find_where(band => band.can_go_last(full, depth)) else never
    fewer = with_count(bands, last, bands[last].count - 1)
    prove every above in 0..depth {
      load_of(fewer, above) <= load_of(bands, above) - Int(above <= full)
    }

    rest = serve(fewer, shorter, spare, depth - 1)
    category = bands[last].minimum.category
    prove every index, band in bands { band.is_served(rest + [category], depth) } by {
      prove fewer[index].is_served(rest, depth - 1)
      served_one_deeper(band, rest, category)
    }

    rest + [category]
  } else {
    rest = serve(bands, shorter, spare, depth - 1)
    prove every band in bands { band.is_served(rest + [spare], depth) } by {
      served_one_deeper(band, rest, spare)
    }

    rest + [spare]
  }
}

proof fn served_one_deeper<Category: Key + Owned>(
  band: Band<Category>,
  shown: [Category],
  last: Category,
) {
  spec is_own = band.minimum.category == last

  require are_bands([band]), band.load(shown.size + 1) == 0
  require Band { ..band, count: band.count - Int(is_own) }.is_served(shown, shown.size)
  require if is_own { band.count > band.minimum.exact_quota(shown.size) }

  claim band.is_served(shown + [last], shown.size + 1)
}
