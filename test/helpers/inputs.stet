// The large lists and limits that the tests share. Categories are numbered from 0.
import variety { Limit, Rounding, Share }
import ./calls { Call }
import ./timing { timed }

pub const size = 1_000_000
pub const many = 100_000

// Each category has the same number of items, and they're sorted by category.
pub fn equal_categories(count: Size) -> List<Int> {
  List.filled_by(size, index => Int(index * count / size))
}

pub fn minimums(count: Size, share: Share) -> List<Limit<Int>> {
  List.filled_by(count, category => Limit.at_least(Int(category), share))
}

pub fn maximums(count: Size, share: Share, rounding: Rounding = :up) -> List<Limit<Int>> {
  List.filled_by(count, category => Limit.at_most(Int(category), share, rounding))
}

// Holds each category to exactly its share, which leaves the least slack that there can be.
pub fn equal_shares(count: Size) -> List<Limit<Int>> {
  minimums(count, Share(1, count)) + maximums(count, Share(1, count))
}

// How long the strict call takes to reorder equal categories, under limits that they can meet.
pub fn time_reordering(count: Size, limits: [Limit<Int>]) -> Duration {
  items = equal_categories(count)
  (answer, taken) = timed(() => Call.strict.answer(items, limits))
  if answer is not :placed(_) { panic("the baseline's limits can be met") }
  taken
}
