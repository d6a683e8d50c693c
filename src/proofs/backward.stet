// Why an agenda of backward windows has time just when the bands that are left in it fit.

part of blame

// Where a band's items start, if each band's follow those of the one before.
spec fn offset<Category: Key + Owned>(bands: [Band<Category>], index: Int) -> Int {
  decreases index
  claim result >= 0

  if 0 < index <= bands.size {
    offset(bands, index - 1) + max(bands[index - 1].count, 0)
  } else {
    0
  }
}

proof fn offsets_ascend<Category: Key + Owned>(bands: [Band<Category>], index: Int, later: Int) {
  about offset(bands, index), offset(bands, later)

  decreases later

  claim if 0 <= index < later <= bands.size {
    offset(bands, index) + max(bands[index].count, 0) <= offset(bands, later)
  }

  if 0 <= index < later - 1 { offsets_ascend(bands, index, later - 1) }
}

// Whether the window has a band's item needed in just those runs that it's part of the load of.
spec fn is_backward<Category: Key + Owned>(
  window: Window,
  band: Band<Category>,
  rank: Int,
  depth: Int,
) -> Bool {
  window.latest <= depth and every above in 0..depth + 1 {
    (window.latest <= depth - above) == (rank >= band.count - band.load(above))
  }
}

// Whether `backward` has the windows of the first `size` bands.
spec fn lays_out<Category: Key + Owned>(
  backward: [Window],
  bands: [Band<Category>],
  size: Int,
  depth: Int,
) -> Bool {
  0 <= size <= bands.size and backward.size == offset(bands, size) and every index in 0..size {
    every item, window in backward {
      if is_in_band(bands, index, item) {
        is_backward(window, bands[index], item - offset(bands, index), depth)
      }
    }
  }
}

spec fn is_in_band<Category: Key + Owned>(bands: [Band<Category>], index: Int, item: Int) -> Bool {
  0 <= index < bands.size and 0 <= item - offset(bands, index) < bands[index].count
}

// Whether `kept` is `bands` with some left out, which is to say that their counts are 0.
spec fn is_part_of<Category: Key + Owned>(kept: [Band<Category>], bands: [Band<Category>]) -> Bool {
  kept.size == bands.size and every index, band in bands {
    kept[index].minimum == band.minimum
      and kept[index].maximum == band.maximum
      and (kept[index].count == band.count or kept[index].count == 0)
  }
}

spec fn removes_the_rest<Category: Key + Owned>(
  removed: [Bool],
  kept: [Band<Category>],
  bands: [Band<Category>],
) -> Bool {
  removed.size == offset(bands, bands.size) and every index, band in kept {
    every item, is_removed in removed {
      if is_in_band(bands, index, item) { is_removed == (band.count == 0) }
    }
  }
}

proof fn needed_is_the_load<Category: Key + Owned>(
  backward: [Window],
  removed: [Bool],
  kept: [Band<Category>],
  bands: [Band<Category>],
  depth: Int,
  places: Int,
  size: Int,
) {
  require are_bands(bands),
    lays_out(backward, bands, bands.size, depth),
    is_part_of(kept, bands),
    removes_the_rest(removed, kept, bands)
  require 0 <= size <= bands.size, places >= 0, depth >= 0
  claim range_list(0, offset(bands, size)).count(item => is_needed(backward, removed, item, places))
    == load_of(kept[..size], max(depth - places, 0))

  if size > 0 {
    needed_is_the_load(backward, removed, kept, bands, depth, places, size - 1)
    (first, end) = (offset(bands, size - 1), offset(bands, size))
    load = kept[size - 1].load(max(depth - places, 0))

    count_last_few(first, end - load, end, item => is_needed(backward, removed, item, places))
  }
}

proof fn count_last_few(first: Int, from: Int, end: Int, is_counted: fn(Int) -> Bool) {
  require 0 <= first <= from,
    first <= end,
    every item in first..end { is_counted(item) == (item >= from) }
  claim range_list(0, end).count(is_counted)
    == range_list(0, first).count(is_counted) + max(end - from, 0)

  if end > first { count_last_few(first, from, end - 1, is_counted) }
}

proof fn time_is_fit<Category: Key + Owned>(
  backward: [Window],
  removed: [Bool],
  kept: [Band<Category>],
  bands: [Band<Category>],
  depth: Size,
) {
  require are_bands(bands),
    lays_out(backward, bands, bands.size, depth),
    is_part_of(kept, bands),
    removes_the_rest(removed, kept, bands)
  claim has_time(backward, removed, 1) == bands_fit(kept, depth)

  if bands_fit(kept, depth) {
    prove every places: Size { has_time_through(backward, removed, 1, places) } by {
      needed_is_the_load(backward, removed, kept, bands, depth, places, bands.size)
    }
  } else if has_time(backward, removed, 1) {
    prove every above in 0..depth + 1 { load_of(kept, above) <= depth - above } by {
      needed_is_the_load(backward, removed, kept, bands, depth, depth - above, bands.size)
    }
  }
}

// Whether the items `first..end` are removed, as well as those that were before.
spec fn is_without(removed: [Bool], before: [Bool], first: Int, end: Int) -> Bool {
  removed.size == before.size
    and every item, is_removed in removed { is_removed == (before[item] or first <= item < end) }
}

// Whether the kept bands don't fit, but would without any one that's among the first `size`.
spec fn is_trimmed<Category: Key + Owned>(
  kept: [Band<Category>],
  bands: [Band<Category>],
  size: Int,
  depth: Int,
) -> Bool {
  is_part_of(kept, bands) and not bands_fit(kept, depth) and every index, band in kept {
    if index >= size {
      band.count == bands[index].count
    } else {
      band.count == 0 or bands_fit(with_count(kept, index, 0), depth)
    }
  }
}

proof fn one_more_is_trimmed<Category: Key + Owned>(
  kept: [Band<Category>],
  bands: [Band<Category>],
  index: Int,
  depth: Int,
) {
  spec fewer = with_count(kept, index, 0)

  require are_bands(bands), 0 <= index < bands.size, is_trimmed(kept, bands, index, depth)

  claim is_trimmed(if bands_fit(fewer, depth) { kept } else { fewer }, bands, index + 1, depth)

  prove every done in 0..index {
    kept[done].count == 0 or bands_fit(with_count(fewer, done, 0), depth)
  }
}
