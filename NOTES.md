# Notes

## Open questions
- **"Rounded as stated" states no rounding.** Each limit states its own. By default a minimum rounds down and a maximum rounds up, since with the opposite any two minimums would both claim the first place.
- **Is a category that runs short a failure, or a warning beside an order?** A failure, since that order would break "every prefix meets every limit". A caller who only needs the top of a list can ask for the limits to hold through a given depth.
- **What is "as close to merit order" as possible?** What the spec's method gives: the best possible first item, then the best possible second, and so on. Total displacement isn't what's minimized.
- **What is a promotion?** Any item that's placed ahead of a better one. That covers every item that moved up, and also one that passed a better item while others passed it.

## Rules that must always hold
1. However far down I read, every category is within its limits.
2. No item is lost or shown twice, and the items of a category keep their order.
3. A list that already complies comes back unchanged.
4. An item is only passed over when placing it would break a limit, there or further down.
5. I'm only refused when no order would work. I'm told the first depth that can't be met, and which category ran short or which limits are to blame.
6. Every displacement is right, and every promotion names the limit behind it.
