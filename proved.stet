// A generic function is proved for the types and closures that it's given, so these calls are here
// to have both calls proved for the two commonest kinds of category. Users can't import this file.
import ./src/proofs/trials { leaves_a_spare, trial_settles_it }
import ./variety { BestEffort, Limit, Placement, Share, rerank, rerank_best_effort }

pub data Record { number: Int, name: Text }

pub fn by_number(
  items: [Record],
  limits: [Limit<Int>],
  through: Size?,
  general_cap: Share?,
) -> List<Placement<Record, Int>> {
  claim terminates
  claim never panics

  rerank(items, item => item.number, limits, through, general_cap)
}

pub fn by_name(
  items: [Record],
  limits: [Limit<Text>],
  through: Size?,
  general_cap: Share?,
) -> List<Placement<Record, Text>> {
  claim terminates
  claim never panics

  rerank(items, item => item.name, limits, through, general_cap)
}

pub fn best_effort_by_number(
  items: [Record],
  limits: [Limit<Int>],
  through: Size?,
  general_cap: Share?,
) -> BestEffort<Record, Int> {
  claim terminates
  claim never panics

  // Whenever the strict call succeeds, this gives the very same placements and an empty report.
  claim if by_number(items, limits, through, general_cap) returns strict {
    succeeds and identical(result.placements, strict) and result.misses.is_empty()
  }

  rerank_best_effort(items, item => item.number, limits, through, general_cap)
}

pub fn best_effort_by_name(
  items: [Record],
  limits: [Limit<Text>],
  through: Size?,
  general_cap: Share?,
) -> BestEffort<Record, Text> {
  claim terminates
  claim never panics

  // Whenever the strict call succeeds, this gives the very same placements and an empty report.
  claim if by_name(items, limits, through, general_cap) returns strict {
    succeeds and identical(result.placements, strict) and result.misses.is_empty()
  }

  rerank_best_effort(items, item => item.name, limits, through, general_cap)
}

// As the README says, a call that stops just above a refusal always succeeds.
pub fn as_deep_as_possible(
  items: [Record],
  limits: [Limit<Int>],
  through: Size?,
  general_cap: Share?,
) -> List<Placement<Record, Int>> {
  claim succeeds

  by_number(items, limits, through, general_cap) catch unmet {
    by_number(items, limits, unmet.depth - 1, general_cap)
  }
}

// As the README says, one call on a list as long as `through` finds any conflict beforehand.
pub fn trial_by_number(
  trial: [Record],
  items: [Record],
  limits: [Limit<Int>],
  through: Size,
  general_cap: Share?,
) -> BestEffort<Record, Int>? {
  spec tried = trial.map(item => item.number)

  require trial.size >= through

  claim if leaves_a_spare(tried, items.map(item => item.number), limits, general_cap) { succeeds }

  _ = best_effort_by_number(trial, limits, through, general_cap) catch _ { return none }
  proof trial_settles_it(
    tried,
    items.map(item => item.number),
    limits,
    general_cap,
    through,
    min(through, items.size),
  )
  best_effort_by_number(items, limits, through, general_cap)
}

pub fn trial_by_name(
  trial: [Record],
  items: [Record],
  limits: [Limit<Text>],
  through: Size,
  general_cap: Share?,
) -> BestEffort<Record, Text>? {
  spec tried = trial.map(item => item.name)

  require trial.size >= through

  claim if leaves_a_spare(tried, items.map(item => item.name), limits, general_cap) { succeeds }

  _ = best_effort_by_name(trial, limits, through, general_cap) catch _ { return none }
  proof trial_settles_it(
    tried,
    items.map(item => item.name),
    limits,
    general_cap,
    through,
    min(through, items.size),
  )
  best_effort_by_name(items, limits, through, general_cap)
}
