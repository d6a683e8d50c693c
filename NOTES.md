# Notes

## Open questions
None.

## Rules that must always hold
A general cap is a maximum on every category that has none of its own, and counts as a limit in all of these.

Of both calls:

1. No item is lost or shown twice, and the items of a category keep their order.
2. A list that already complies comes back unchanged.
3. An item is only passed over when placing it would break a limit, there or further down.
4. Every displacement is right, and every promotion names the limit behind it.
5. Every limit that a refusal names really has a part in it, and together they're enough to cause it.
6. A large list takes about as long as `rerank` takes to reorder one, whether its limits are met, missed or refused, and even with 100,000 sellers all over their maximums. A general cap takes about as long as its maximums written out, and an exact repeat of a limit, wherever it's listed, costs little more than reading it.

Of `rerank`:

7. However far down I read within the covered depths, every category is within its limits.
8. I'm only refused when no order would work. I'm told the first depth that can't be met, and which category ran short or which limits are to blame.

Of `rerank_best_effort`:

9. Whenever `rerank` succeeds, I get the very same placements and an empty report.
10. A minimum is missed only where every item of its category has already been shown, and an item goes over a maximum only when every remaining item would. That place goes to the best of those that would have room soonest, however far past the covered depths that is. A maximum of zero never has room, so its items come after all that would.
11. The report is exact: no limit that's broken at a covered depth is left out, no kept limit is in it, and its numbers are right.
12. I'm refused just when the limits can't all hold through the covered depths, given plenty of items of every category, including one with no limit. I'm told the first such depth, whichever categories the list holds. So maximums alone are never a conflict, even if they cover every possible category.

## Other rules
- "As close to merit order" means the best possible first item, then the best possible second, and so on. Total displacement isn't what's minimized.
- If several of a category's limits could be behind a promotion, it names the minimum that makes the item due first, or the maximum that bars the better item longest, looking no deeper than the covered depths. A tie goes to the one that's listed first.
