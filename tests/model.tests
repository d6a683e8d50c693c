// Compares the package with a search that's written from the spec's words. The search knows nothing
// of windows, and calls none of the package's functions.
import random
import variety {
  BestEffort, Conflict, Limit, Miss, Placement, Share, Unmet, rerank, rerank_best_effort,
}

// An item is its index in merit order, and a category is a number below this.
const category_count = 6

// No problem puts a limit on the last category.
const unlimited = category_count - 1

data Problem { categories: List<Int>, limits: List<Limit<Int>>, through: Size }

fn allows(limit: Limit<Int>, count: Int, depth: Int) -> Bool {
  exact = depth * limit.share.numerator
  whole = limit.share.denominator
  match (limit.bound, limit.rounding) {
    (:minimum, :up) => count * whole >= exact
    (:minimum, :down) => (count + 1) * whole > exact
    (:maximum, :down) => count * whole <= exact
    (:maximum, :up) => (count - 1) * whole < exact
  }
}

fn Problem.count(self, prefix: [Int], category: Int) -> Int {
  prefix.count(item => @categories[item] == category)
}

type Search {
  // Each category's items, best first.
  members: List<List<Int>>,
  prefix: List<Int> = [],
  // The size of the longest prefix that has met the limits.
  deepest: Int = 0,
  // What can follow a prefix depends only on how many of each category it has.
  counts: [Int; category_count] = [0; category_count],
  tried: Set<[Int; category_count]> = Set(),
}

fn Search.new(problem: Problem) -> Search {
  var members = List.filled(category_count, List<Int>())
  for item, category in problem.categories { members[category].push(item) }
  Search { members }
}

// The best remaining item of each category, best first.
fn Search.candidates(self) -> List<Int> {
  var candidates = List<Int>()
  for category, items in @members {
    if items.get(@counts[category]) is some(item) { candidates.push(item) }
  }

  candidates.sorted()
}

// Tries the items in the next place, best first, and backs up when a limit breaks. If a category's
// best remaining item leads nowhere, so do its others, since they give the same counts.
fn Search.complete(edit self, problem: Problem) -> Bool {
  depth = @prefix.size
  if @tried.has(@counts) { return false }
  @tried.add(@counts)
  if depth <= problem.through
      and not problem.limits.all(limit => allows(limit, @counts[limit.category], depth)) {
    return false
  }

  @deepest = max(@deepest, depth)
  for item in @candidates() {
    @prefix.push(item)
    @counts[problem.categories[item]] += 1
    if @complete(problem) { return true }
    @counts[problem.categories[item]] -= 1
    _ = @prefix.pop()
  }

  depth == problem.categories.size
}

type Answer = order(List<Int>) | fails_at(Int)

fn Problem.answer(self) -> Answer {
  var search = Search(self)
  if search.complete(self) { :order(search.prefix) } else { :fails_at(search.deepest + 1) }
}

type Outcome = unchanged | reordered | runs_short | conflict | all_capped

fn check(problem: Problem) -> Outcome {
  items = List.filled_by(problem.categories.size, item => Int(item))
  placements = rerank(
    items,
    item => problem.categories[item],
    problem.limits,
    problem.through,
  ) catch unmet {
    return check_failure(problem, unmet)
  }

  order = placements.map(placement => placement.item)
  expect problem.answer() == :order(order)
  for index, placement in placements { check_placement(problem, order, index, placement) }
  if order == items { :unchanged } else { :reordered }
}

fn check_placement(problem: Problem, order: [Int], index: Int, placement: Placement<Int, Int>) {
  expect index + placement.displacement == placement.item
  best_left = order[index..].min() else panic("the item itself is left")
  expect (placement.promotion is none) == (placement.item == best_left)
  promotion = placement.promotion else return
  limit = promotion.limit
  expect problem.limits.has(limit) and index < promotion.depth <= problem.through

  before = problem.count(order[..index], limit.category)
  match limit.bound {
    // Without this item, the minimum would first break at the given depth.
    :minimum => {
      expect limit.category == problem.categories[placement.item]
      expect allows(limit, before, promotion.depth - 1)
        and not allows(limit, before, promotion.depth)
    }
    // The best item that was left would have broken the maximum here.
    :maximum => {
      expect limit.category == problem.categories[best_left] and promotion.depth == index + 1
      expect not allows(limit, before + 1, promotion.depth)
    }
  }

  expect limit == problem.strictest_like(limit, before)

  // A maximum is named exactly when maximums alone explain the promotion.
  passed = order[index..].filter(item => item < placement.item)
  expect (limit.bound == :maximum) == passed.all(item => problem.is_capped(order[..index], item))
}

// Of the limits with this one's category and bound, the minimum that calls for another item
// soonest, or the maximum that bars it longest, when the category has `count`. A tie goes to the
// first.
fn Problem.strictest_like(self, named: Limit<Int>, count: Int) -> Limit<Int>? {
  tried = if named.bound == :minimum { count } else { count + 1 }
  depths = List.filled_by(@through, index => index + 1)
  @limits
    .filter(limit => limit.category == named.category and limit.bound == named.bound)
    .sorted_by(limit => depths.count(depth => allows(limit, tried, depth)))
    .first()
}

fn Problem.is_capped(self, prefix: [Int], item: Int) -> Bool {
  category = @categories[item]
  caps = @limits.filter(limit => limit.bound == :maximum and limit.category == category)
  caps.any(limit => not allows(limit, @count(prefix, category) + 1, prefix.size + 1))
}

fn Problem.runs_short(self, limit: Limit<Int>, depth: Int) -> Bool {
  limit.bound == :minimum
    and not allows(limit, @categories.count(category => category == limit.category), depth)
}

fn check_failure(problem: Problem, unmet: Unmet<Int>) -> Outcome {
  expect problem.answer() == :fails_at(unmet.depth)

  // A shortage comes ahead of a conflict, and a conflict ahead of a list that's all capped.
  short = problem.limits.first_where(limit => problem.runs_short(limit, unmet.depth))
  expect (unmet.cause is :runs_short(_)) == (short is not none)
  match unmet.cause {
    :runs_short(shortage) => {
      limit = shortage.limit
      expect short == limit
      check_blame(problem, [limit], unmet.depth)
      expect shortage.available == problem.categories.count(category => category == limit.category)
      expect shortage.available < shortage.needed
      expect allows(limit, shortage.needed, unmet.depth)
        and not allows(limit, shortage.needed - 1, unmet.depth)
      :runs_short
    }
    :conflict(limits) => {
      check_blame(problem, limits, unmet.depth)
      check_conflict(limits, unmet.depth)
      :conflict
    }
    :all_capped(limits) => {
      check_blame(problem, limits, unmet.depth)
      check_caps(problem, limits, unmet.depth)
      expect with_plenty(problem.limits, unmet.depth).answer() is :order(_)
      :all_capped
    }
  }
}

// The limits that are blamed are the caller's, in the caller's order, and fail at the same depth
// without the others.
fn check_blame(problem: Problem, blamed: [Limit<Int>], depth: Int) {
  var matched = 0
  for limit in problem.limits {
    if blamed.get(matched) == limit { matched += 1 }
  }

  expect matched == blamed.size
  expect Problem { ..problem, limits: blamed }.answer() == :fails_at(depth)
}

// More items wouldn't have helped, but leaving out any one of the limits would.
fn check_conflict(blamed: [Limit<Int>], depth: Size) {
  expect with_plenty(blamed, depth).answer() == :fails_at(depth)
  for index in 0..blamed.size {
    expect with_plenty(without(blamed, index), depth).answer() is :order(_)
  }
}

// Each category with items left has one maximum named, which its next item would break. Without any
// one of them, the others could be met.
fn check_caps(problem: Problem, blamed: [Limit<Int>], depth: Size) {
  :order(order) = Problem { ..problem, through: depth - 1 }.answer() else panic("it fails sooner")
  left = Set.of(order[depth - 1..].map(item => problem.categories[item]))
  expect blamed.map(limit => limit.category).sorted() == left.keys().sorted()
  for index, limit in blamed {
    expect limit.bound == :maximum
    expect not allows(limit, problem.count(order[..depth - 1], limit.category) + 1, depth)
    expect Problem { ..problem, limits: without(blamed, index), through: depth }.answer()
      is :order(_)
  }
}

// Any category could fill every place. `unlimited` stands in for all those that have no limit.
fn with_plenty(limits: [Limit<Int>], through: Size) -> Problem {
  kinds = Set.of(limits.map(limit => limit.category) + [unlimited]).keys()
  Problem { categories: kinds.flat_map(kind => List.filled(through, kind)), limits, through }
}

fn without(limits: [Limit<Int>], index: Size) -> List<Limit<Int>> {
  limits[..index] + limits[index + 1..]
}

// Unrelated shares nearly always fail at once, so these are close to what the list really has.
fn tight_problem(edit rng: random.Rng, max_size: Int) -> Problem {
  size = 1 + rng.below(max_size)
  used = 2 + rng.below(unlimited - 1)
  var categories = List.filled_by(size, _ => Int(rng.below(used)))
  if rng.below(3) == 0 { categories.sort() }

  var limits = List<Limit<Int>>()
  for _ in 0..rng.below(3 * used) {
    category = rng.below(used)
    near = categories.count(other => other == category) + [-1, 0, 0, 0, 0, 0, 1][rng.below(7)]
    share = Share(near.clamp(0, size), size)
    is_strict = rng.below(5) == 0
    limits.push(
      if rng.below(2) == 0 {
        Limit.at_least(category, share, if is_strict { :up } else { :down })
      } else {
        Limit.at_most(category, share, if is_strict { :down } else { :up })
      }
    )
  }

  Problem { categories, limits, through: if rng.below(2) == 0 { size } else { rng.below(size) } }
}

test "tight limits give the search's answer, and every outcome comes up often" {
  set_time_limit(120s)
  (max_size, rounds) = each((8, 10_000), (24, 3_000))
  var rng = random.new(1), outcomes = Map<Outcome, Int>()
  for _ in 0..rounds { outcomes.increment(check(tight_problem(edit rng, max_size))) }
  expect Outcome.all.all(outcome => (outcomes.get(outcome) else 0) >= rounds / 50)
}

// Each category is held to a narrow band by a few limits that nearly agree, so a conflict often
// takes several categories, and limits of both kinds.
fn banded_problem(edit rng: random.Rng) -> Problem {
  used = 2 + rng.below(unlimited - 1)
  var limits = List<Limit<Int>>()
  for category in 0..used {
    middle = 8 + rng.below(60 / used)
    for _ in 0..1 + rng.below(3) {
      limits.push(Limit.at_least(category, Share(middle - rng.below(4), 60)))
      limits.push(Limit.at_most(category, Share(middle + rng.below(6), 60), :down))
    }
  }

  rng.shuffle(edit limits)
  with_plenty(limits, 12)
}

test "narrow bands give the search's answer, and often conflict" {
  set_time_limit(120s)
  var rng = random.new(1), conflicts = 0
  for _ in 0..1_000 {
    if check(banded_problem(edit rng)) == :conflict { conflicts += 1 }
  }

  expect conflicts >= 250
}

// The seeds above are fixed, so this is what lets `stet test --for` try new problems of each kind.
test "tight limits and narrow bands give the search's answer from any seed" (seed: u32) {
  var rng = random.new(seed)
  _ = check(tight_problem(edit rng, 24))
  _ = check(banded_problem(edit rng))
}

test "a conflict isn't named if there's a smaller one inside it, over more places" {
  // It takes all five categories to overbook places 4 to 7, but only four to overbook 3 to 7.
  bands = [
    (Share(1, 5), Share(2, 7)),
    (Share(1, 7), Share(1, 4)),
    (Share(1, 6), Share(1, 5)),
    (Share(2, 7), Share(2, 5)),
    (Share(3, 10), Share(5, 12)),
  ]

  var limits = List<Limit<Int>>()
  for category, (low, high) in bands {
    limits.push(Limit.at_least(category, low))
    limits.push(Limit.at_most(category, high, :down))
  }

  expect check(with_plenty(limits, 7)) == :conflict
}

type Category = Int where 0 <= it < 3
type Twelfths = Int where 0 <= it <= 12

test "any limits give the search's answer" (
  ranked: [Category],
  rules: [(Category, Twelfths, Bool, Bool)],
  through: u8,
) {
  limits = rules.map(((category, twelfths, is_minimum, rounds_up)) => Limit<Int> {
    category,
    bound: if is_minimum { :minimum } else { :maximum },
    share: Share(twelfths, 12),
    rounding: if rounds_up { :up } else { :down },
  })

  problem = Problem {
    categories: ranked.map(category => Int(category)),
    limits,
    through: min(Int(through), ranked.size),
  }

  _ = check(problem)
  _ = check_best_effort(problem)
}

test "a long list that runs short far down gives the search's answer" {
  categories = List.filled_by(256, item => Int(item % 3))
  cap = Limit.at_most(0, Share(11, 12), :down)
  limits = [cap, cap, Limit.at_least(0, Share(7, 12)), cap]
  expect check(Problem { categories, limits, through: 211 }) == :runs_short
}

// The smallest depth where the item's category, with it added, is within all its maximums.
fn Problem.room_for(self, prefix: [Int], item: Int) -> Int? {
  category = @categories[item]
  caps = @limits.filter(limit => limit.bound == :maximum and limit.category == category)
  if caps.any(limit => limit.share.numerator == 0) { return none }
  count = @count(prefix, category) + 1
  var depth = 1
  while not caps.all(limit => allows(limit, count, depth)) { depth += 1 }
  depth
}

// The items by how soon they'd have room, with those that never would last, and then by merit.
fn Problem.by_room(self, prefix: [Int], items: [Int]) -> List<Int> {
  items.sorted_by(item => {
    room = @room_for(prefix, item)
    (room is none, room else 0, item)
  })
}

// The same search by the rules of the best-effort call. A barred item is only tried if all are
// barred, and then only the best of those that would have room soonest. It backs up when a minimum
// breaks while its category has items.
fn Search.carry_on(edit self, problem: Problem) -> Bool {
  depth = @prefix.size
  if @tried.has(@counts) { return false }
  @tried.add(@counts)
  for limit in problem.limits {
    count = @counts[limit.category]
    is_owed = limit.bound == :minimum and count < @members[limit.category].size
    if depth <= problem.through and is_owed and not allows(limit, count, depth) { return false }
  }

  left = @candidates()
  free = left.filter(item => depth >= problem.through or not problem.is_capped(@prefix, item))
  choices = if free.is_empty() { copy problem.by_room(@prefix, left).first_items(1) } else { free }
  for item in choices {
    @prefix.push(item)
    @counts[problem.categories[item]] += 1
    if @carry_on(problem) { return true }
    @counts[problem.categories[item]] -= 1
    _ = @prefix.pop()
  }

  depth == problem.categories.size
}

// How many items the category would have to gain or lose for the limit to allow it.
fn items_missed(limit: Limit<Int>, count: Int, depth: Int) -> Size {
  var missed: Size = 0
  while not allows(limit, count + missed, depth) and not allows(limit, count - missed, depth) {
    missed += 1
  }

  missed
}

// Tries every limit at every depth, so the entries are made in the order that the report has them.
fn Problem.misses(self, order: [Int]) -> List<Miss<Int>> {
  var misses = Map<Int, Miss<Int>>(), counts = [0; category_count]
  for depth in 1..@through + 1 {
    counts[@categories[order[depth - 1]]] += 1
    for index, limit in @limits {
      missed = items_missed(limit, counts[limit.category], depth)
      if missed == 0 { continue }
      edit miss = misses.get_or_insert(index, Miss {
        limit,
        first_depth: depth,
        depths_broken: 0,
        most_missed: 0,
      })

      miss.depths_broken += 1
      miss.most_missed = max(miss.most_missed, missed)
    }
  }

  misses.values()
}

type Effort = met | short | over | short_and_over | refused

fn check_best_effort(problem: Problem) -> Effort {
  items = List.filled_by(problem.categories.size, item => Int(item))
  plenty = with_plenty(problem.limits, problem.through)
  page = rerank_best_effort(
    items,
    item => problem.categories[item],
    problem.limits,
    problem.through,
  ) catch conflict {
    expect plenty.answer() == :fails_at(conflict.depth)
    check_blame(plenty, conflict.limits, conflict.depth)
    check_conflict(conflict.limits, conflict.depth)
    _ = rerank_best_effort(items, _ => unlimited, problem.limits, problem.through) catch other {
      expect other == conflict
      return :refused
    }

    panic("a conflict is refused whichever categories the list holds")
  }

  expect plenty.answer() is :order(_)
  order = page.placements.map(placement => placement.item)
  var search = Search(problem)
  expect search.carry_on(problem)
  expect order == search.prefix
  for index, placement in page.placements { check_placement(problem, order, index, placement) }
  expect page.misses == problem.misses(order)

  strict = rerank(
    items,
    item => problem.categories[item],
    problem.limits,
    problem.through,
  ) catch _ {
    expect not page.misses.is_empty()
    if page.misses.all(miss => miss.limit.bound == :minimum) { return :short }
    return if page.misses.all(miss => miss.limit.bound == :maximum) {
      :over
    } else {
      :short_and_over
    }
  }

  expect page.placements == strict and page.misses == []
  :met
}

// The same limits on a list that they weren't chosen for, where some categories are scarce.
fn with_other_items(problem: Problem, edit rng: random.Rng) -> Problem {
  var kinds = List.filled_by(category_count, category => Int(category))
  rng.shuffle(edit kinds)
  categories = problem.categories.map(_ => kinds[rng.below(1 + rng.below(category_count))])
  Problem { ..problem, categories }
}

fn best_effort_problems(edit rng: random.Rng) -> List<Problem> {
  (tight, banded) = (tight_problem(edit rng, 24), banded_problem(edit rng))
  short = Problem { ..banded, categories: banded.categories[..banded.through + rng.below(4)] }
  [tight, with_other_items(tight, edit rng), with_other_items(short, edit rng)]
}

test "best effort gives the search's answer, and every outcome comes up often" {
  set_time_limit(120s)
  rounds = 2_000
  var rng = random.new(1), efforts = Map<Effort, Int>()
  for _ in 0..rounds {
    for problem in best_effort_problems(edit rng) { efforts.increment(check_best_effort(problem)) }
  }

  expect Effort.all.all(effort => (efforts.get(effort) else 0) >= rounds / 10)
}

test "best effort gives the search's answer from any seed" (seed: u32) {
  var rng = random.new(seed)
  for problem in best_effort_problems(edit rng) { _ = check_best_effort(problem) }
}

// Lists the cap after the limits for every category that has no maximum, whether or not the list or
// the limits have it, in the order that the README gives.
fn Problem.with_cap_listed(self, cap: Share) -> Problem {
  caps = List
    .filled_by(unlimited, category => Int(category))
    .filter(
      category => not @limits.any(limit => limit.category == category and limit.bound == :maximum)
    )
    .sorted_by(
      category => (
        @limits.find_where(limit => limit.category == category) else @limits.size,
        @categories.find(category) else @categories.size,
      )
    )
    .map(category => Limit { category, bound: :maximum, share: cap, rounding: :up })
  Problem { ..self, limits: @limits + caps }
}

type Reply =
  | placed(List<Placement<Int, Int>>)
  | unmet(Unmet<Int>)
  | page(BestEffort<Int, Int>)
  | conflict(Conflict<Int>)

fn Problem.strict(self, cap: Share?) -> Reply {
  placements = rerank(@categories, category => category, @limits, @through, cap) catch unmet {
    return :unmet(unmet)
  }

  :placed(placements)
}

fn Problem.best_effort(self, cap: Share?) -> Reply {
  page = rerank_best_effort(@categories, category => category, @limits, @through, cap) catch found {
    return :conflict(found)
  }

  :page(page)
}

// Both calls reply just as they do with the cap listed, and that's what the search finds.
fn check_cap(problem: Problem, cap: Share) -> (Outcome, Effort) {
  listed = problem.with_cap_listed(cap)
  expect problem.strict(cap) == listed.strict(none)
  reply = problem.best_effort(cap)
  expect reply == listed.best_effort(none)
  if reply is :conflict(_) {
    others = Problem { ..problem, categories: problem.categories.map(_ => Int(unlimited)) }
    expect others.best_effort(cap) == reply
  }

  (check(listed), check_best_effort(listed))
}

// The search needs a category with no limit to judge conflicts by, so a capped list has none of it.
fn problems_to_cap(edit rng: random.Rng) -> List<Problem> {
  tight = tight_problem(edit rng, 16)
  others = with_other_items(tight, edit rng).categories.map(category => category % unlimited)
  [tight, Problem { ..tight, categories: others }]
}

test "a general cap acts as if it were listed, and every outcome comes up often" {
  set_time_limit(120s)
  rounds = 2_000
  var rng = random.new(1), outcomes = Map<Outcome, Int>(), efforts = Map<Effort, Int>()
  for _ in 0..rounds {
    for problem in problems_to_cap(edit rng) {
      (outcome, effort) = check_cap(problem, Share(rng.below(13), 12))
      outcomes.increment(outcome)
      efforts.increment(effort)
    }
  }

  expect Outcome.all.all(outcome => (outcomes.get(outcome) else 0) >= rounds / 20)
  expect Effort.all.all(effort => (efforts.get(effort) else 0) >= rounds / 20)
}

test "a general cap acts as if it were listed, from any seed" (seed: u32, twelfths: Twelfths) {
  var rng = random.new(seed)
  for problem in problems_to_cap(edit rng) { _ = check_cap(problem, Share(twelfths, 12)) }
}

// Gives some of the limits again, each anywhere after its first copy.
fn with_repeats(problem: Problem, edit rng: random.Rng) -> Problem {
  var limits = copy problem.limits
  for _ in 0..rng.below(2 * limits.size + 1) {
    index = rng.below(limits.size)
    limits.insert(index + 1 + rng.below(limits.size - index), limits[index])
  }

  Problem { ..problem, limits }
}

test "repeating limits changes nothing but the report, which is the search's" (seed: u32) {
  var rng = random.new(seed)
  for once in best_effort_problems(edit rng) {
    repeated = with_repeats(once, edit rng)
    expect repeated.strict(none) == once.strict(none)
    _ = check_best_effort(repeated)
    reply = once.best_effort(none)
    if reply is :page(page) {
      expect repeated.best_effort(none) is :page(same) and same.placements == page.placements
    } else {
      expect repeated.best_effort(none) == reply
    }
  }
}

// The most items that any one category has, at each depth of the page.
fn largest_counts(categories: [Int], cap: Share) -> List<Int> {
  var counts = [0; category_count], largest = List<Int>()
  for placed in rerank_best_effort(categories, category => category, [], none, cap).placements {
    counts[placed.item] += 1
    largest.push(max(counts[placed.item], largest.last() else 0))
  }

  largest
}

// This is the harm, whatever the rule is. A cap of zero is left out, since no item ever has room
// under it, and so they all tie and stay in merit order.
test "tightening a general cap never gives the largest seller more of any prefix" (seed: u32) {
  var rng = random.new(seed)
  categories = tight_problem(edit rng, 40).categories
  by_cap = List.filled_by(24, index => largest_counts(categories, Share(index + 1, 24)))
  for looser in 1..by_cap.size {
    for index, largest in by_cap[looser - 1] { expect largest <= by_cap[looser][index] }
  }
}
