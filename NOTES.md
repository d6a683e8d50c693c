# Notes

## Open questions
- **Should maximums that cover every possible category be called a conflict?** With `Bool` categories, at most 1/3 true and at most 1/3 false fail at depth 3 however many items there are. The cause is `:all_capped`, since conflicts are judged as if some category had no limit, and a caller might take that to mean that more items would help. To call it `:conflict`, `rerank` would have to be told that there are no other categories.

## Rules that must always hold
1. However far down I read, every category is within its limits.
2. No item is lost or shown twice, and the items of a category keep their order.
3. A list that already complies comes back unchanged.
4. An item is only passed over when placing it would break a limit, there or further down.
5. I'm only refused when no order would work. I'm told the first depth that can't be met, and which category ran short or which limits are to blame.
6. Every displacement is right, and every promotion names the limit behind it.
7. Every limit that a refusal names really has a part in it, and together they're enough to cause it.
8. A refusal of a large list is about as quick as reordering it.

## Other rules
- "As close to merit order" means the best possible first item, then the best possible second, and so on. Total displacement isn't what's minimized.
- If several of a category's limits could be behind a promotion, it names the minimum that calls for the item soonest, or the maximum that bars the better item longest, looking no deeper than `through`. A tie goes to the one that's listed first.
