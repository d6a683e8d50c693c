// A generic function is proved for the types and closures that it's given, so these calls are here
// to have `rerank` proved for the two commonest kinds of category. Users can't import this file.
import ./variety { Limit, Placement, rerank }

pub data Record { number: Int, name: Text }

pub fn by_number(
  items: [Record],
  limits: [Limit<Int>],
  through: Size?,
) -> List<Placement<Record, Int>> {
  claim terminates
  claim never panics

  rerank(items, item => item.number, limits, through)
}

pub fn by_name(
  items: [Record],
  limits: [Limit<Text>],
  through: Size?,
) -> List<Placement<Record, Text>> {
  claim terminates
  claim never panics

  rerank(items, item => item.name, limits, through)
}

// The README's advice for a refusal always works.
pub fn as_deep_as_possible(
  items: [Record],
  limits: [Limit<Int>],
  through: Size?,
) -> List<Placement<Record, Int>> {
  claim succeeds

  by_number(items, limits, through) catch unmet { by_number(items, limits, unmet.depth - 1) }
}
