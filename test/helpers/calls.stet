// Makes either call on a list whose items are their own categories.
import variety { BestEffort, Conflict, Limit, Placement, Share, Unmet, rerank, rerank_best_effort }

pub type Call = strict | best_effort

pub type Answer<Category: Owned> =
  | placed(List<Placement<Category, Category>>)
  | unmet(Unmet<Category>)
  | page(BestEffort<Category, Category>)
  | conflict(Conflict<Category>)

pub fn Call.answer<Category: Key + Copy + Owned>(
  self,
  items: [Category],
  limits: [Limit<Category>],
  through: Size? = none,
  cap: Share? = none,
) -> Answer<Category> {
  match self {
    :strict => :placed(rerank(items, item => item, limits, through, cap) catch unmet {
      return :unmet(unmet)
    })
    :best_effort => :page(
      rerank_best_effort(items, item => item, limits, through, cap) catch found {
        return :conflict(found)
      }
    )
  }
}
