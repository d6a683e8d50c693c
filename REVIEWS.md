# Reviews

## 2027-01-08, at 41532b8

**No bug found.**

Tried, from programs that import the package:
- Both calls on 40,000 lists of up to 22 items, against a search written for this review. They had repeated and tied limits, both roundings, denominators up to 2^63 - 1, limits on absent categories, empty lists, `through` from 0 to 2^56 - 1, and a general cap or none. Every order, displacement, promotion, refusal and report agreed, and best effort named the same conflict when the list's categories were changed.
- The same lists with eight types of category: `Int`, `Text` (empty, blank and look-alike), an optional of each, a variant, a record, a tuple and a list. The answers were the same.
- A million items in 1 to a million categories: sorted, shuffled and skewed, with ids that differ only in their high bits, and with limits met, missed and in conflict. No call took over 2.4 s. In nine comparisons, a general cap gave the same answers as its maximums written out, in under twice the time.
- The README's examples, and the wording of each kind of refusal and of a miss.

### For the owner to decide

None of these breaks a written rule, but each could hurt a user.

1. **With too few sellers, a tighter cap gives the top seller more of the page.** Give `rerank_best_effort` 20 items of a, then 20 of b, then 20 of c, through 20. With a general cap of 1/3, a gets 7 of the first 20. With 1/5 it gets 12, and with 1/20 it gets 18. The report is right, and it's the rule that the best item gets a place that all are barred from. Should that place go to the category that's least over its maximum?
2. **A minimum above the general cap works on short lists, and gives no page for longer ones.** Take at least 1/4 local and a general cap of 1/5, through 100, with every item from a different seller and none local. Best effort returns a page for 19 items, and refuses 20 as a conflict at depth 20. The README warns of it, but a trial on short lists won't show it. Should the cap give way to such a minimum, or a conflict be judged as deep as `through` however short the list is?
3. **A bad cap from outside can turn the cap off with no warning.** The README recommends `Share.checked` for such numbers, and its none is also how `general_cap` says "no cap". So `general_cap: Share.checked(1, 0)` compiles, and `rerank` returns a a a b b unchanged. Should the README tell callers to handle the none first?
