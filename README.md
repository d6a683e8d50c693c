# variety

Reorders a ranked list so that each category holds its minimum and maximum share at every depth, staying as close to merit order as those limits allow. If local sellers are to have a third of the results, they get a third of the first 3, the first 12 and the first 99.

Add it to a program with `stet add PATH/TO/variety ranking/variety`.

```stet
import ranking/variety { Limit, Share, rerank }

data Listing { title: Text, seller: Text }

fn main() {
  // The best is first.
  ranked = [
    Listing { title: "Steel kettle", seller: "chain" },
    Listing { title: "Glass kettle", seller: "chain" },
    Listing { title: "Travel kettle", seller: "chain" },
    Listing { title: "Copper kettle", seller: "local" },
  ]

  limits: List<Limit<Text>> = [Limit.at_least("local", Share(1, 3))]
  for placed in rerank(ranked, listing => listing.seller, limits, through: 100) {
    Console.print("{placed.item.title} moved {placed.displacement}")
    if placed.promotion is some(promotion) { Console.print("  for {promotion}") }
  }
}
```
```text
Steel kettle moved 0
Glass kettle moved 0
Copper kettle moved 1
  for at least 1/3 local (rounded down) in the first 3
Travel kettle moved -1
```

A category can be anything that a Map's key can, so long as it owns its data: use `Text`, and not `Str`. [demo/main.stet](demo/main.stet) uses a variant, adds a maximum, and calls `rerank_best_effort` to carry on when a category runs short.

## Which call to choose

Both take the same inputs, and give the same placements whenever the limits can be met.

| Call | When the items can't meet the limits | Choose it when |
|-|-|-|
| `rerank` | It fails, and says where and why. | An order that breaks a limit must never be used, as with a quota in a contract. |
| `rerank_best_effort` | It [carries on](#carrying-on), and reports what was missed. | You have to show something for every list, as with a page of search results. |

## Limits

| Limit | Of the first `k` items, the category has | For `k` from 1 to 6 |
|-|-|-|
| `Limit.at_least(c, Share(1, 3))` | at least `k/3`, rounded down | 0 0 1 1 1 2 |
| `Limit.at_most(c, Share(1, 3))` | at most `k/3`, rounded up | 1 1 1 2 2 2 |
| `Limit.at_least(c, Share(1, 3), :up)` | at least `k/3`, rounded up | 1 1 1 2 2 2 |
| `Limit.at_most(c, Share(1, 3), :down)` | at most `k/3`, rounded down | 0 0 1 1 1 2 |

`limit.quota(k)` gives those counts. A category may have several limits, which all hold, or none. `Share(n, d)` panics unless it's a fraction from 0 to 1, so for numbers from outside use `Share.checked(n, d)`, which returns none. Deal with that none yourself, [above all for a general cap](#a-cap-from-outside).

**You'll usually want `through`.** Without it the limits hold to the end of the list, and no reordering can give a category a larger or smaller share of the whole. With `through: 100` they hold for every prefix of up to 100 items, and the rest follow in merit order.

## One cap for every category

Both calls take an optional `general_cap`. Here no seller gets more than a fifth, apart from one that's exempt.

```stet
limits: List<Limit<Text>> = [Limit.at_most("our shop", Share(1, 1))]
page = rerank_best_effort(
  ranked,
  listing => listing.seller,
  limits,
  through: 100,
  general_cap: Share(1, 5),
)
```

Every category that has no maximum among your limits gets that share as its maximum, rounded up, just as if you had listed it after them. It holds as deep as they do, and the limits may be `[]`. Wherever this page speaks of limits, these count too.

- A category's own maximum replaces the cap, whether it's tighter or looser.
- A category with only minimums is still capped, even if the list has none of it. So **if a minimum is above the cap, give that category its own maximum,** or the two will conflict at some depth, and a call that covers it is refused. You can [find that out beforehand](#finding-a-conflict-beforehand).
- A promotion, a refusal or the report names the cap as an ordinary maximum, such as `at most 1/5 acme (rounded up)`. The report has an entry for each category that breaks it.
- A refusal names your own limits first. Next come the caps on categories that have minimums, in the order of their first minimums. The other caps come last, in the order of their categories' best items.
- A conflict is still judged as if some category had no limit. So a cap that's too tight for the categories in the list, even a cap of zero, isn't by itself a conflict. It gives `:all_capped`, or misses.

### A cap from outside

**Don't pass the result of `Share.checked` straight in as the cap.** It's none for a bad fraction such as 1/0, and a `general_cap` of none means no cap. The call compiles, and the list comes back uncapped, with no warning and no entry in the report. Deal with a bad fraction first:

```stet
data BadCap { numerator: Int, denominator: Int }

fn capped_page(ranked: [Listing], numerator: Int, denominator: Int) -> BestEffort<Listing, Text> {
  cap = Share.checked(numerator, denominator) else fail BadCap { numerator, denominator }
  rerank_best_effort(ranked, listing => listing.seller, [], through: 100, general_cap: cap)
}
```

## The result

Each place goes to the best item that leaves the limits achievable. `rerank` returns a `Placement` for every item, in the new order.

- `item` is a copy of the item.
- `displacement` is how many places it rose, and is negative if it fell.
- `promotion` is there if the item is ahead of a better one, as every item that rose is. It has a `limit` and a `depth`. A minimum is on the item's own category, and needed the item within the first `depth`. A maximum is the one that kept the best remaining item out of this place, and is named when maximums barred all the better items.

## When the limits can't be met

`rerank` fails with an `Unmet`, whose `depth` is the first that no order can reach. So the same call with `through: unmet.depth - 1` succeeds, but that drops every limit from there on, and `rerank_best_effort` is the way to carry on. The `cause` is the first of these that applies there.

| Cause | Meaning |
|-|-|
| `:runs_short(shortage)` | `shortage.limit.category` has `available` items, and `needed` are called for. If several run short together, it's the one whose limit is listed first. |
| `:conflict(limits)` | These limits can't all hold through `depth`, however many items there are, and each of them is needed. Leave out any one, and the others can hold that far, given plenty of items of every category, including one that has no limit. |
| `:all_capped(limits)` | There's one maximum for each category that has items left, and that category's next item would break it at `depth`. |

Limits are named in the order that you gave them. **Another conflict may remain once you've mended the named one,** at the same depth or further down. Where there are several, only one is named, and the same input always gives the same one. Likewise, a capped category may have a second maximum that bars the same item.

A conflict is judged as if some category had no limit. So maximums that leave no room for any value of a `Bool` or a variant give `:all_capped`, although more items wouldn't help. Maximums alone are never a conflict.

Limits are judged by the counts that they round to, so minimums that add up to more than 1 only fail at the depth where they stop fitting.

## Carrying on

```stet
page = rerank_best_effort(ranked, listing => listing.seller, limits, through: 100)
for placed in page.placements { Console.print(placed.item.title) }
for miss in page.misses { Log.line("{miss}") }
```

The *covered* depths are those down to `through` or the end of the list, whichever comes first. Past them, the rest follow in merit order.

- A minimum never calls for more items than its category has. Those that it does have are due as early as ever, and the other limits go on holding.
- An item is *barred* from a place if its category would then be over a maximum. It only gets the place if every remaining item is barred. It counts like any other, so its category then waits until the maximum has room again.
- A place that every remaining item is barred from goes to the one that would have room soonest: at the smallest depth where its category, with that item added, is within all its maximums. That depth may be any distance past the covered ones. So under one cap, too few sellers take turns.
- A maximum of zero never has room, so its items come after all that would. A tie goes to the better item, even between two that never have room. So a general cap of zero, by itself, leaves the list in merit order.
- Every other place goes to the best item that isn't barred and leaves the coming minimums achievable.

`page.placements` are as in "The result". `page.misses` has a `Miss` for each given limit that the order breaks at any covered depth, sorted by `first_depth`, with ties in the order that you gave them.

| Field | Meaning |
|-|-|
| `limit` | The limit, as you wrote it. |
| `first_depth` | The first depth at which it's broken. |
| `depths_broken` | How many covered depths it's broken at. Those where it holds again aren't counted. |
| `most_missed` | The most items by which it's short or over at any of them. |

A miss prints as `at least 1/3 local (rounded down) is broken at 4 depths, first at depth 6, and at worst is 2 items short`.

**Conflicts are still refused,** since they're a mistake in the limits. The call fails with a `Conflict` just when the limits can't all hold through the covered depths, given plenty of items of every category, including one with no limit. Its `depth` is the first such, and its `limits` are named by the rules for `:conflict` above. Which categories the list holds makes no difference, even if one runs short sooner. So where there are several conflicts at that depth, the two calls may name different ones.

### Finding a conflict beforehand

**A trial on short lists can hide a conflict,** since only covered depths are judged. With at least 1/4 local and a general cap of 1/5, through 100, a list of 19 items gets a page, and a list of 20 is refused. The cap doesn't give way.

One best-effort call settles it for every list. Make it with your real limits, cap and `through`, on any list that has at least `through` items. It doesn't matter what they are.

```stet
// Fails with the Conflict, if any list would be refused through 100.
fn check_limits(limits: [Limit<Text>], cap: Share?) {
  trial: List<Text> = List.filled(100, "anyone")
  _ = rerank_best_effort(trial, seller => seller, limits, through: 100, general_cap: cap)
}
```

If that succeeds, `rerank_best_effort` refuses no list with those settings, however long or short, and the trial's own misses mean nothing. If it fails, every list that reaches the conflict's depth is refused. Calls without `through` are covered to the end of their lists, so make the trial as long as the longest.

## In a program that rules out panics

If your program says `must not panic`, `stet release` refuses a plain call of either function, and says that it may panic. Both have guards and a [check on every call](#whats-proved-checked-and-tested), and the proof that those never fail is made for particular types and a particular category function. To have it made for yours, put each call in a function of its own that says `claim never panics`:

```stet
must not panic

import ranking/variety { BestEffort, Limit, Placement, Share, rerank, rerank_best_effort }

data Listing { title: Text, seller: Text }

fn strict_page(ranked: [Listing], limits: [Limit<Text>]) -> List<Placement<Listing, Text>> {
  claim never panics

  rerank(ranked, listing => listing.seller, limits, through: 100)
}

fn best_effort_page(ranked: [Listing], limits: [Limit<Text>]) -> BestEffort<Listing, Text> {
  claim never panics

  rerank_best_effort(ranked, listing => listing.seller, limits, through: 100)
}

fn main() {
  ranked = [
    Listing { title: "Steel kettle", seller: "chain" },
    Listing { title: "Glass kettle", seller: "chain" },
    Listing { title: "Copper kettle", seller: "local" },
  ]

  limits: List<Limit<Text>> = [Limit.at_most("chain", Share(1, 2))]
  for placed in strict_page(ranked, limits) { Console.print(placed.item.title) }
  for placed in best_effort_page(ranked, limits).placements { Console.print(placed.item.title) }
}
```

## Speed

It takes O(n log n) time for n items, with a few limits on each category. A million items took 0.4 s with 4 categories and 0.7 s with 100,000, in about 180 MB. Refusing a million took 0.1 to 0.4 s, in up to 200 MB. Each limit costs one pass over its category's items, so 1,000 different limits on a category of 500,000 took 4 s.

An exact repeat of a limit, wherever it's listed, costs little more than reading it. A million items with `Text` sellers took 0.4 to 0.5 s with a maximum written once for each item, against 0.4 s with it once for each seller. A repeat changes nothing but the best-effort report, where a broken limit has an entry each time that it's given. `Share(2, 10)` isn't an exact repeat of `Share(1, 5)`.

`rerank_best_effort` takes about as long as a reordering does. With 4 categories or 100,000, a million items took 0.3 to 0.8 s with the limits met or missed, and up to 0.6 s in conflict, in up to 250 MB. Each limit also costs a pass over the items that its category's minimums call for, whether or not the list has them.

A general cap costs one more pass over the whole list, whatever `through` is, to find its categories. For a million items from 100,000 sellers with `Text` names, that's about 0.1 s. A reordering took 1.1 to 1.5 s, against 1.0 to 1.3 s with the maximums already written out. It shows most when there's little else to do: a list that complied through 100 took 0.15 to 0.25 s, against 0.1 s.

## What's proved, checked and tested

**Proved of `rerank`,** for any list, limits and `through`, with or without a general cap, and with categories that are `Int` or `Text`:
- Every prefix, as far as `through`, meets every limit.
- Every category with no maximum of its own is within the general cap in each of those prefixes. The cap leaves your limits as they are, and adds no maximum to a category that has one.
- A quota is exactly the fraction that you wrote of the depth, rounded as "Limits" shows. `Share.checked` accepts just the fractions from 0 to 1 with a positive denominator, and doesn't alter them.
- No item is lost or repeated, the items of a category keep their order, and each displacement leads back to where its item was.
- A list that already complies comes back unchanged.
- Each place has the best item that it can. No order that meets the limits has the same items above a place and a better one in it.
- An item has a promotion just when it's ahead of a better one, and that names a limit and a depth as "The result" describes.
- A call fails just when no order would work, and gives the first depth that none can reach.
- Its cause is the first in the table that applies, and means what the table says. So the limits that it names are enough to cause it, each of them is needed, and they're in the order that you gave them.
- `rerank` finishes and doesn't panic. Even so, a program that says `must not panic` [has to wrap the call](#in-a-program-that-rules-out-panics).

**Proved of `rerank_best_effort`,** for the same inputs:
- Whenever `rerank` succeeds, it gives the very same placements and no misses.
- No item is lost or repeated, and the items of a category keep their order. Displacements and promotions mean what they do for `rerank`.
- A minimum is missed only where every item of its category has already been shown, and an item goes over a maximum only when every remaining item would. That doesn't limit how far over it goes, and another order may miss by less.
- A place that every remaining item is barred from has the best of those that would have room soonest, however far down that is.
- Every other place has the best item that it can. No order that breaks limits only as allowed above has the same items above that place and a better one in it.
- The report is exact. No broken limit is left out, no kept limit is in it, and its numbers and its sorting are as "Carrying on" says.
- Every category with no maximum of its own is within the general cap at every covered depth, unless the report has an entry for it.
- It fails just when the limits can't all hold through the covered depths, even with plenty of items of every category, and gives the first such depth. Whether and where it fails don't depend on which categories the list holds, even with a general cap. But a short list may end above the conflict, and so succeed.
- If it succeeds on one list of at least `through` items, it succeeds on every list, with the same limits, cap and `through`.
- The limits that a conflict names are enough to cause it, each of them is needed, and they're in the order that you gave them.
- It finishes and doesn't panic. It has to be wrapped in the same way.

**Where the proofs stop.** Nothing is proved for other types of category, such as a variant or a record, although they run the same code. The proofs are for the calls in [proved.stet](proved.stet), whose category function just reads a field. They assume that Stet's standard library works as it says, and that memory doesn't run out. Those about conflicts also assume that some possible category is in neither the limits nor the list, as is always so for `Int` and `Text`.

The claims are at the top of the two functions and in proved.stet, most of their terms are defined in [src/rules.stet](src/rules.stet), and the lemmas are in src/proofs/.

**Checked on every call,** whatever the types are: that no item is lost, repeated or out of its category's order, and for `rerank`, that every prefix meets every limit. If that check fails, the call panics. It doesn't cover turning a general cap into maximums, dropping repeated limits, copying the items into the new order, displacements, promotions, refusals or the report. So for categories other than `Int` and `Text`, those are at most tested.

**Only tested:**
- Which limit a promotion names, if several of one category could be behind it.
- That a general cap gives the very same answer as its maximums written out for every category, in the order that "One cap for every category" gives.
- That `rerank_best_effort` names the same one of several conflicts, whichever categories the list holds.
- That repeating a limit doesn't change which limits a promotion or a refusal names.
- That with a general cap alone, tightening it never gives the largest category more of any prefix, so long as it stays above zero.
- That `category_of` is called once for each item.
- The wording of messages.
- Speed, on a million items. A strict reordering only has to finish, and a refusal or a best-effort call has to take no more than three times as long as one. A call with a general cap has to take no more than three times as long as with the maximums written out. A call with repeated limits has to take no more than three times as long as making it without them and reading them.

The tests also compare the answers with a search over every order. For `rerank` that's on 13,000 lists of up to 24 items, and the first 12 places of 1,000 longer ones. For `rerank_best_effort` it's on 6,000 lists of up to 24 items, and for a general cap on 4,000 of up to 16. Each is tried on generated lists too.
