// The model: a search that's written from the spec's words. It knows nothing of windows, and calls
// none of the package's functions.
import variety { Limit, Miss, Share }

// An item is its index in merit order, and a category is a number below this.
pub const category_count = 6

// No problem puts a limit on the last category.
pub const unlimited = category_count - 1

pub data Problem { categories: List<Int>, limits: List<Limit<Int>>, through: Size }

pub fn allows(limit: Limit<Int>, count: Int, depth: Int) -> Bool {
  exact = depth * limit.share.numerator
  whole = limit.share.denominator
  match (limit.bound, limit.rounding) {
    (:minimum, :up) => count * whole >= exact
    (:minimum, :down) => (count + 1) * whole > exact
    (:maximum, :down) => count * whole <= exact
    (:maximum, :up) => (count - 1) * whole < exact
  }
}

pub fn Problem.count(self, prefix: [Int], category: Int) -> Int {
  prefix.count(item => @categories[item] == category)
}

pub fn Problem.runs_short(self, limit: Limit<Int>, depth: Int) -> Bool {
  limit.bound == :minimum
    and not allows(limit, @categories.count(category => category == limit.category), depth)
}

pub fn Problem.is_barred(self, prefix: [Int], item: Int) -> Bool {
  category = @categories[item]
  maximums = @limits.filter(limit => limit.bound == :maximum and limit.category == category)
  maximums.any(limit => not allows(limit, @count(prefix, category) + 1, prefix.size + 1))
}

// The smallest depth where the item's category, with it added, is within all its maximums.
fn Problem.room_for(self, prefix: [Int], item: Int) -> Int? {
  category = @categories[item]
  maximums = @limits.filter(limit => limit.bound == :maximum and limit.category == category)
  if maximums.any(limit => limit.share.numerator == 0) { return none }
  count = @count(prefix, category) + 1
  var depth = 1
  while not maximums.all(limit => allows(limit, count, depth)) { depth += 1 }
  depth
}

// The items by how soon they'd have room, with those that never would last, and then by merit.
fn Problem.by_room(self, prefix: [Int], items: [Int]) -> List<Int> {
  items.sorted_by(item => {
    room = @room_for(prefix, item)
    (room is none, room else 0, item)
  })
}

type Search {
  // Each category's items, best first.
  members: List<List<Int>>,
  prefix: List<Int> = [],
  // The size of the longest prefix that has met the limits.
  deepest: Int = 0,
  // What can follow a prefix depends only on how many of each category it has.
  counts: [Int; category_count] = [0; category_count],
  tried: Set<[Int; category_count]> = Set(),
}

fn Search.new(problem: Problem) -> Search {
  var members = List.filled(category_count, List<Int>())
  for item, category in problem.categories { members[category].push(item) }
  Search { members }
}

// The best remaining item of each category, best first.
fn Search.candidates(self) -> List<Int> {
  var candidates = List<Int>()
  for category, items in @members {
    if items.get(@counts[category]) is some(item) { candidates.push(item) }
  }

  candidates.sorted()
}

// Tries the items in the next place, best first, and backs up when a limit breaks. If a category's
// best remaining item leads nowhere, so do its others, since they give the same counts.
fn Search.complete(edit self, problem: Problem) -> Bool {
  depth = @prefix.size
  if @tried.has(@counts) { return false }
  @tried.add(@counts)
  if depth <= problem.through
      and not problem.limits.all(limit => allows(limit, @counts[limit.category], depth)) {
    return false
  }

  @deepest = max(@deepest, depth)
  for item in @candidates() {
    @prefix.push(item)
    @counts[problem.categories[item]] += 1
    if @complete(problem) { return true }
    @counts[problem.categories[item]] -= 1
    _ = @prefix.pop()
  }

  depth == problem.categories.size
}

// The same search by the rules of the best-effort call. A barred item is only tried if all are
// barred, and then only the best of those that would have room soonest. It backs up when a minimum
// breaks while its category has items.
fn Search.carry_on(edit self, problem: Problem) -> Bool {
  depth = @prefix.size
  if @tried.has(@counts) { return false }
  @tried.add(@counts)
  for limit in problem.limits {
    count = @counts[limit.category]
    is_owed = limit.bound == :minimum and count < @members[limit.category].size
    if depth <= problem.through and is_owed and not allows(limit, count, depth) { return false }
  }

  left = @candidates()
  free = left.filter(item => depth >= problem.through or not problem.is_barred(@prefix, item))
  choices = if free.is_empty() { copy problem.by_room(@prefix, left).first_items(1) } else { free }
  for item in choices {
    @prefix.push(item)
    @counts[problem.categories[item]] += 1
    if @carry_on(problem) { return true }
    @counts[problem.categories[item]] -= 1
    _ = @prefix.pop()
  }

  depth == problem.categories.size
}

pub type Answer = order(List<Int>) | fails_at(Int)

pub fn Problem.answer(self) -> Answer {
  var search = Search(self)
  if search.complete(self) { :order(search.prefix) } else { :fails_at(search.deepest + 1) }
}

// The order that best effort should give, or none if it can't keep to its rules.
pub fn Problem.best_effort_order(self) -> List<Int>? {
  var search = Search(self)
  if search.carry_on(self) { search.prefix } else { none }
}

// Of the limits with this one's category and bound, the minimum that makes another item due
// first, or the maximum that bars it longest, when the category has `count`. A tie goes to the
// first.
pub fn Problem.strictest_like(self, named: Limit<Int>, count: Int) -> Limit<Int>? {
  tried = if named.bound == :minimum { count } else { count + 1 }
  depths = List.filled_by(@through, index => index + 1)
  @limits
    .filter(limit => limit.category == named.category and limit.bound == named.bound)
    .sorted_by(limit => depths.count(depth => allows(limit, tried, depth)))
    .first()
}

// Tries every limit at every depth, so the entries are made in the order that the report has them.
pub fn Problem.misses(self, order: [Int]) -> List<Miss<Int>> {
  var misses = Map<Int, Miss<Int>>(), counts = [0; category_count]
  for depth in 1..@through + 1 {
    counts[@categories[order[depth - 1]]] += 1
    for index, limit in @limits {
      missed = items_missed(limit, counts[limit.category], depth)
      if missed == 0 { continue }
      edit miss = misses.get_or_insert(index, Miss {
        limit,
        first_depth: depth,
        depths_broken: 0,
        most_missed: 0,
      })

      miss.depths_broken += 1
      miss.most_missed = max(miss.most_missed, missed)
    }
  }

  misses.values()
}

// How many items the category would have to gain or lose for the limit to allow it.
fn items_missed(limit: Limit<Int>, count: Int, depth: Int) -> Size {
  var missed: Size = 0
  while not allows(limit, count + missed, depth) and not allows(limit, count - missed, depth) {
    missed += 1
  }

  missed
}

// Any category could fill every place. `unlimited` stands in for all those that have no limit.
pub fn with_plenty(limits: [Limit<Int>], through: Size) -> Problem {
  kinds = Set.of(limits.map(limit => limit.category) + [unlimited]).keys()
  Problem { categories: kinds.flat_map(kind => List.filled(through, kind)), limits, through }
}

// Lists the cap after the limits for every category that has no maximum, whether or not the list or
// the limits have it, in the order that the README gives.
pub fn Problem.with_cap_listed(self, cap: Share) -> Problem {
  caps = List
    .filled_by(unlimited, category => Int(category))
    .filter(
      category => not @limits.any(limit => limit.category == category and limit.bound == :maximum)
    )
    .sorted_by(
      category => (
        @limits.find_where(limit => limit.category == category) else @limits.size,
        @categories.find(category) else @categories.size,
      )
    )
    .map(category => Limit { category, bound: :maximum, share: cap, rounding: :up })
  Problem { ..self, limits: @limits + caps }
}
