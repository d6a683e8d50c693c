// Limits on a category's share, and the exact arithmetic that turns a share into a count of items.

// A fraction from 0 to 1. It needn't be in lowest terms.
pub data Share { numerator: Int, denominator: Int }
  where 0 <= numerator <= denominator and denominator >= 1

// For a share that's written in the code, as in `Share(3, 10)`.
pub fn Share.new(numerator: Int, denominator: Int) -> Share {
  require 0 <= numerator <= denominator and denominator >= 1

  Share { numerator, denominator }
}

// For numbers from outside. Returns none unless they make a fraction from 0 to 1.
pub fn Share.checked(numerator: Int, denominator: Int) -> Share? {
  claim (result is none) == (numerator < 0 or numerator > denominator or denominator == 0)
  claim if result is some(share) {
    share.numerator == numerator and share.denominator == denominator
  }

  if 0 <= numerator <= denominator and denominator >= 1 {
    Share(numerator, denominator)
  } else {
    none
  }
}

pub Share is Shown {
  fn text(self) -> Text { "{@numerator}/{@denominator}" }
}

pub type Bound = minimum | maximum

// What to do when a share of a depth isn't a whole number of items.
pub type Rounding = down | up

pub data Limit<Category: Owned> {
  category: Category,
  bound: Bound,
  share: Share,
  rounding: Rounding,
}

pub Limit<Category: Owned + Shown> is Shown {
  fn text(self) -> Text {
    words = match @bound {
      :minimum => "at least"
      :maximum => "at most"
    }

    "{words} {@share} {@category} (rounded {@rounding.name})"
  }
}

pub fn listed<Category: Owned + Shown>(limits: [Limit<Category>]) -> Text {
  limits.map(limit => "{limit}").join(", ")
}

// The category has to fill at least this share of every prefix.
pub fn Limit.at_least(
  take category: Category,
  share: Share,
  rounding: Rounding = :down,
) -> Limit<Category> {
  Limit { category, bound: :minimum, share, rounding }
}

// The category may fill at most this share of every prefix.
pub fn Limit.at_most(
  take category: Category,
  share: Share,
  rounding: Rounding = :up,
) -> Limit<Category> {
  Limit { category, bound: :maximum, share, rounding }
}

// How many of the first `depth` items the limit asks for, or allows.
pub fn Limit.quota(self, depth: Size) -> Size {
  claim result == @exact_quota(depth)

  scaled = i128(depth) * i128(@share.numerator)
  denominator = i128(@share.denominator)
  match @rounding {
    :down => Size(scaled / denominator)
    :up => Size((scaled + denominator - 1) / denominator)
  }
}

// Whether the category may have `count` of the first `depth` items.
pub fn Limit.allows(self, count: Int, depth: Size) -> Bool {
  claim result == @is_met(count, depth)

  match @bound {
    :minimum => count >= @quota(depth)
    :maximum => count <= @quota(depth)
  }
}

// Where a share of zero gets its first item. It's deeper than any other share's depth for a count.
pub const no_depth = i128.max_value()

// The first depth at which the quota is `count` or more, however far past any list that is. It's
// `no_depth` if the quota never gets there.
pub fn first_depth_with_quota<Category: Owned>(limit: Limit<Category>, count: Int) -> i128 {
  require count >= 1
  claim result >= 1
  claim result == no_depth or limit.exact_quota(result) == count
  claim every depth: i128 {
    (limit.exact_quota(depth) >= count) == (result != no_depth and depth >= result)
  }

  numerator = i128(limit.share.numerator)
  denominator = i128(limit.share.denominator)
  if numerator == 0 { return no_depth }
  match limit.rounding {
    :down => (i128(count) * denominator + numerator - 1) / numerator
    :up => i128(count - 1) * denominator / numerator + 1
  }
}

pub spec fn Limit.exact_quota(self, depth: Int) -> Int {
  opaque

  claim if depth >= 0 { 0 <= result <= depth }

  match @rounding {
    :down => (depth * @share.numerator).floor_div(@share.denominator)
    :up => (depth * @share.numerator).ceil_div(@share.denominator)
  }
}

pub spec fn Limit.is_met(self, count: Int, depth: Int) -> Bool {
  if @bound is :minimum { count >= @exact_quota(depth) } else { count <= @exact_quota(depth) }
}

// How many items `count` is short or over by, which is 0 if the limit is met.
pub spec fn Limit.missed_by(self, count: Int, depth: Int) -> Int {
  if @is_met(count, depth) { 0 } else { (count - @exact_quota(depth)).abs() }
}

// Whether this is a minimum that needs more than `count` of the category in the first `depth`.
pub spec fn Limit.calls_for(self, category: Category, count: Int, depth: Int) -> Bool {
  @category == category and @bound is :minimum and count < @exact_quota(depth)
}

// Whether this is a maximum that allows no more than `count` of the category in the first `depth`.
pub spec fn Limit.bars(self, category: Category, count: Int, depth: Int) -> Bool {
  @category == category and @bound is :maximum and count >= @exact_quota(depth)
}

pub proof fn quota_never_falls<Category: Owned>(limit: Limit<Category>, depth: Int, deeper: Int) {
  about limit.exact_quota(depth), limit.exact_quota(deeper)
  claim if depth <= deeper { limit.exact_quota(depth) <= limit.exact_quota(deeper) }
}

// The other claims start from a Limit. This one ties that to the numbers that its caller wrote.
pub proof fn limits_mean_what_was_written(
  numerator: Int,
  denominator: Int,
  count: Int,
  depth: Size,
) {
  require 0 <= numerator <= denominator and denominator >= 1

  spec share = Share(numerator, denominator)

  // How far `count` is above the exact share, where a whole item is worth `denominator`.
  spec excess = count * denominator - depth * numerator

  claim Limit.at_least(0, share, :up).allows(count, depth) == (excess >= 0)
  claim Limit.at_least(0, share).allows(count, depth) == (excess > -denominator)
  claim Limit.at_most(0, share, :down).allows(count, depth) == (excess <= 0)
  claim Limit.at_most(0, share).allows(count, depth) == (excess < denominator)
}
