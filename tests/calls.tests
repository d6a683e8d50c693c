// How the worked examples make a call and read its answer. The items are words, best first, and one
// such as "b2" is in the category 'b'.
import variety {
  BestEffort, Conflict, Limit, Miss, Placement, Promotion, Share, Unmet, rerank, rerank_best_effort,
}

pub const half = Share(1, 2)
pub const third = Share(1, 3)
pub const quarter = Share(1, 4)

pub data Call { items: Text, limits: List<Limit<Char>>, through: Size?, cap: Share? }

pub fn Call.new(
  items: Str,
  limits: [Limit<Char>] = [],
  through: Size? = none,
  cap: Share? = none,
) -> Call {
  Call { items, limits, through, cap }
}

pub fn Call.words(self) -> List<Text> { @items.words().map(word => "{word}") }

pub fn Call.strict(self) -> List<Placement<Text, Char>> {
  rerank(@words(), item => Char(item[0]), @limits, @through, general_cap: @cap)
}

pub fn Call.best_effort(self) -> BestEffort<Text, Char> {
  rerank_best_effort(@words(), item => Char(item[0]), @limits, @through, general_cap: @cap)
}

// The placements that both calls give, with nothing missed.
pub fn Call.met(self) -> List<Placement<Text, Char>> {
  placements = @strict()
  expect @best_effort() == BestEffort { placements, misses: [] }
  placements
}

// The strict call's refusal, if it's refused.
pub fn Call.unmet(self) -> Unmet<Char>? {
  _ = @strict() catch unmet { return unmet }
  none
}

// The best-effort call's refusal, if it's refused.
pub fn Call.conflict(self) -> Conflict<Char>? {
  _ = @best_effort() catch conflict { return conflict }
  none
}

pub fn order(placements: [Placement<Text, Char>]) -> Text {
  placements.map(placed => placed.item).join(" ")
}

pub fn promotions(placements: [Placement<Text, Char>]) -> List<Text> {
  placements.filter_map(placed => placed.promotion.map(promotion => "{placed.item}: {promotion}"))
}

pub fn promotion_of(placements: [Placement<Text, Char>], item: Str) -> Promotion<Char>? {
  (try placements.first_where(placed => placed.item == item)).promotion
}

pub fn miss(
  limit: Limit<Char>,
  first_depth: Size,
  depths_broken: Size,
  most_missed: Size,
) -> Miss<Char> {
  Miss { limit, first_depth, depths_broken, most_missed }
}
