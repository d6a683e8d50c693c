# Reviews

The owner has settled all five of the questions below, and README.md gives the answers.

## 2027-01-08, at 41532b8

**No bug found.**

Tried, from programs that import the package:
- Both calls on 40,000 lists of up to 22 items, against a search written for this review. They had repeated and tied limits, both roundings, denominators up to 2^63 - 1, limits on absent categories, empty lists, `through` from 0 to 2^56 - 1, and a general cap or none. Every order, displacement, promotion, refusal and report agreed, and best effort named the same conflict when the list's categories were changed.
- The same lists with eight types of category: `Int`, `Text` (empty, blank and look-alike), an optional of each, a variant, a record, a tuple and a list. The answers were the same.
- A million items in 1 to a million categories: sorted, shuffled and skewed, with ids that differ only in their high bits, and with limits met, missed and in conflict. No call took over 2.4 s. In nine comparisons, a general cap gave the same answers as its maximums written out, in under twice the time.
- The README's examples, and the wording of each kind of refusal and of a miss.

### For the owner to decide

None of these breaks a written rule, but each could hurt a user.

1. **With too few sellers, a tighter cap gives the top seller more of the page.** Give `rerank_best_effort` 20 items of a, then 20 of b, then 20 of c, through 20. With a general cap of 1/3, a gets 7 of the first 20. With 1/5 it gets 12, and with 1/20 it gets 18. The report is right, and it's the rule that the best item gets a place that all are barred from. Should that place go to the category that's least over its maximum?
2. **A minimum above the general cap works on short lists, and gives no page for longer ones.** Take at least 1/4 local and a general cap of 1/5, through 100, with every item from a different seller and none local. Best effort returns a page for 19 items, and refuses 20 as a conflict at depth 20. The README warns of it, but a trial on short lists won't show it. Should the cap give way to such a minimum, or a conflict be judged as deep as `through` however short the list is?
3. **A bad cap from outside can turn the cap off with no warning.** The README recommends `Share.checked` for such numbers, and its none is also how `general_cap` says "no cap". So `general_cap: Share.checked(1, 0)` compiles, and `rerank` returns a a a b b unchanged. Should the README tell callers to handle the none first?

## 2027-01-08, at 96d79b2

**No bug found.** This review looked where the one above didn't, and that one's questions are still open.

Tried, from programs that import the package:
- Both calls against a new search, on 91,536 cases. Of those, 85,536 are every list of four items in three categories, with every pair of 32 simple limits, with and without a general cap. The rest are 3,000 lists of about 30 to 513 items, under limits that leave little or no slack, each tried again with its fractions scaled up as far as 2^63 - 1. Every order, displacement, promotion, refusal and report agreed.
- The same cases with twelve more types of category, among them `i128`, `Char`, a `Decimal`, a big integer, an array, a `Box`, a `Frozen` and a recursive variant. The items held a NaN and a Map. The answers were the same, natively and as JavaScript and Wasm.
- 36,126 sets of minimums under a general cap that none of them is above, through 30. The cap never made a conflict where there was none without it.
- Calls from several tasks and threads at once, a call in a constant, borrowed items, a category function with effects, and a newline in a seller's name, which the log escapes. A negative `through`, or a `Share` edited to 1/0, stops at the caller's own line.
- Ten million items (4 to 12 s), a million minimums in conflict (under 1 s), and 100,000 searches of 100 items (1.6 s in all).
- `stet prove deps` from an importer, which passes, and releases of importers that rule out panics.

### For the owner to decide

Neither breaks a written rule, but each could hurt a user.

1. **Repeating a limit can turn half a second into a minute and a half.** Take a million items from 100,000 sellers, the first 150,000 from one seller, through 100. With at most 1/5 written once for each seller, `rerank` takes 0.5 s. With it written once for each item, as `items.map(seller => Limit.at_most(seller, Share(1, 5)))` does, it takes 93 s to give the same order. Written that way, 100,000 items from five sellers take 12 s, or 14 s with best effort. The README gives the cost of each limit, and a general cap avoids it, but the slip is easy to make and a short list won't show it. Should a repeated limit cost nothing more?
2. **A program that says `must not panic` can't release a plain call,** although the README says that both calls are proved not to panic. Put that line above a `main` that calls `rerank(xs, x => x, [Limit.at_most(1, Share(1, 2))])` on a list of `Int`. `stet release` refuses it with "`rerank` may panic", for a guard at variety.stet:281, and refuses best effort likewise. I saw no such panic. A program did release when its call of `rerank` was in a function of its own with `claim never panics`. Should the plain call work, or the README show that way round?
