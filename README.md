# variety

Readers only see the top of a ranked list. This package reorders one so that each category holds its minimum and maximum share at every depth, while staying as close to merit order as those limits allow. If local sellers are to have a third of the results, they get a third of the first 3, the first 12 and the first 99.

Add it to a program with `stet add PATH/TO/variety ranking/variety`.

## A page of search results

This marketplace wants at least a third of its results to be from local sellers, and at most half to be from a chain. It passes its results in *merit order*, with the best first, along with a function that gives each one's category.

```stet
import ranking/variety { Limit, Share, rerank_best_effort }

data Listing { title: Text, seller: Text }

fn main() {
  // The best is first.
  ranked = [
    Listing { title: "Steel kettle", seller: "chain" },
    Listing { title: "Glass kettle", seller: "chain" },
    Listing { title: "Travel kettle", seller: "chain" },
    Listing { title: "Smart kettle", seller: "online" },
    Listing { title: "Camping kettle", seller: "online" },
    Listing { title: "Copper kettle", seller: "local" },
  ]

  limits: List<Limit<Text>> = [
    Limit.at_least("local", Share(1, 3)),
    Limit.at_most("chain", Share(1, 2)),
  ]

  // The limits apply to the first 100 results. This only fails if they conflict with each other.
  page = rerank_best_effort(ranked, listing => listing.seller, limits, through: 100)
  for placed in page.placements {
    Console.print("{placed.item.title} moved {placed.displacement}")
    if placed.promotion is some(promotion) { Console.print("  for {promotion}") }
  }

  for miss in page.misses { Console.print("Missed: {miss}") }
}
```
```text
Steel kettle moved 0
Smart kettle moved 2
  for at most 1/2 chain (rounded up) in the first 2
Copper kettle moved 3
  for at least 1/3 local (rounded down) in the first 3
Glass kettle moved -2
Travel kettle moved -2
Camping kettle moved -1
Missed: at least 1/3 local (rounded down) is broken at 1 depth, first at depth 6, and at worst is 1 item short
```

The page has every listing in its new order, and says which limit moved each one up. It also has a report of what was missed. Here a third of six results would be two local listings, and the search only found one.

A category can be anything that a Map's key can, so long as it owns its data, so use `Text` and not `Str`. [demo/main.stet](demo/main.stet) uses a variant.

## Limits

A *depth* is a number of places from the top, and a *prefix* is the items down to some depth. A limit is a minimum or a maximum on one category's share of each prefix.

| Limit | Of the first `k` items, the category has | For `k` from 1 to 6 |
|-|-|-|
| `Limit.at_least(c, Share(1, 3))` | at least `k/3`, rounded down | 0 0 1 1 1 2 |
| `Limit.at_most(c, Share(1, 3))` | at most `k/3`, rounded up | 1 1 1 2 2 2 |
| `Limit.at_least(c, Share(1, 3), :up)` | at least `k/3`, rounded up | 1 1 1 2 2 2 |
| `Limit.at_most(c, Share(1, 3), :down)` | at most `k/3`, rounded down | 0 0 1 1 1 2 |

`limit.quota(k)` gives those counts. A category may have no limits, or several, which all hold.

`Share(n, d)` panics unless it's a fraction from 0 to 1. For numbers from outside, use `Share.checked(n, d)`, which returns none instead.

**You'll usually want `through`.** The limits apply at the *covered* depths, which are those down to `through` or the end of the list, whichever comes first. Past them, the rest of the items follow in merit order. Without `through`, the whole list is covered, and no reordering can give a category a larger or smaller share of the whole.

## The new order

An item is *barred* from a place if its category would then be over a maximum. Each covered place goes to the best item that isn't barred and leaves the coming minimums achievable. The items of a category keep their order, and a list that already complies comes back unchanged.

You get a `Placement` for every item, in the new order.

- `item` is a copy of the item.
- `displacement` is how many places it rose, and is negative if it fell.
- `promotion` is there if the item is ahead of a better one, as every item that rose is. It has a `limit` and a `depth`. If all the better items were barred, the limit is a maximum that barred the best of them, and the depth is this place. Otherwise it's a minimum on the item's own category, which needed the item within the first `depth`.

## When the limits can't be met

There are two calls. They take the same arguments, and give the same placements whenever the limits can be met.

| Call | When the items can't meet the limits | Choose it when |
|-|-|-|
| `rerank_best_effort` | It carries on, and returns a report along with the placements. | You have to show something for every list, as with a page of search results. |
| `rerank` | It refuses the list, and says where and why. Otherwise it returns just the placements. | An order that breaks a limit must never be used, as with a quota in a contract. |

### Conflicts

Limits *conflict* at a depth if they can't all hold that far, even with plenty of items of every category, including one that has no limit. So maximums alone never conflict, even if they cover every value of a `Bool` or a variant. Limits are judged by the counts that they round to, so minimums that add up to more than 1 only conflict from the depth where they stop fitting.

A conflict is a mistake in the limits, so **both calls refuse one at a covered depth.** `rerank_best_effort` fails for no other reason, and the categories that the list holds make no difference. It fails with a `Conflict`, whose `depth` is the first at which the limits conflict. Its `limits` can't all hold through that depth, but could without any one of them, and they're in the order that you gave them.

**Another conflict may remain once you've mended the named one,** at the same depth or further down. Only one is named, and a call always names the same one for the same input, although the two calls may name different ones.

### Carrying on

`rerank_best_effort` only breaks a limit in these two ways.

- **A category runs short.** A minimum never calls for more items than its category has. Those that it does have are due as early as ever, and the other limits go on holding.
- **Every remaining item is barred.** The place then goes to the item that would have *room* soonest. An item has room at a depth if its category, with that item added, is within all its maximums there, and that depth may be any distance past the covered ones. The item counts like any other, so its category then waits until it has room again.

A maximum of zero never has room, so its items come after all that would. A tie goes to the better item, even between two that never have room.

### The report

`page.misses` has a `Miss` for each limit that the order breaks at any covered depth. They're sorted by `first_depth`, with ties in the order that you gave the limits.

| Field | Meaning |
|-|-|
| `limit` | This is the limit, as you wrote it. |
| `first_depth` | This is the first depth at which it's broken. |
| `depths_broken` | This counts the covered depths at which it's broken, and not those where it holds again. |
| `most_missed` | This is the most items by which it's short or over at any of them. |

If you give a broken limit more than once, it has an entry for each time, each in its place. An exact repeat changes nothing else in either call's answer. `Share(2, 10)` isn't an exact repeat of `Share(1, 5)`.

### Refusing

`rerank` fails with an `Unmet`, whose `depth` is the first that no order can reach. So the same call with `through: unmet.depth - 1` succeeds, but that drops every limit from there on. The `cause` is the first of these that applies at that depth.

| Cause | Meaning |
|-|-|
| `:runs_short(shortage)` | `shortage.limit.category` has `available` items, and `needed` are called for. If several run short together, it's the one whose limit is listed first. |
| `:conflict(limits)` | These limits conflict, and are named as they are in a `Conflict`. |
| `:all_capped(limits)` | Every remaining item is barred. For each category that has items left, one maximum is named that its next item would break, although a second may bar it too. They're in the order that you gave them. |

## One cap for every category

Both calls take an optional `general_cap`. Here no seller gets more than a fifth, apart from one that's exempt.

```stet
limits: List<Limit<Text>> = [Limit.at_most("our shop", Share(1, 1))]
page = rerank_best_effort(
  ranked,
  listing => listing.seller,
  limits,
  through: 100,
  general_cap: Share(1, 5),
)
```

Every category that has no maximum among your limits gets that share as its maximum, rounded up, just as if you had listed it after them. Your limits may be `[]`. Wherever this page speaks of limits, these maximums count too.

- A category's own maximum replaces the cap, whether it's tighter or looser.
- A category with only minimums still gets the cap, even if the list has none of it. So **if a minimum is above the cap, give that category its own maximum.** The cap doesn't give way, and the two would conflict at some depth.
- A promotion, a refusal or the report names the cap as an ordinary maximum, such as `at most 1/5 acme (rounded up)`. The report has an entry for each category that breaks it.
- Your own limits are listed first. Next come the caps on categories that have minimums, in the order of their first minimums. The other caps come last, in the order of their categories' best items.
- A cap that's too tight for the sellers in the list isn't by itself a conflict. `rerank` gives `:all_capped`, and with best effort the sellers take turns. Under a cap of zero none ever has room, so that cap, by itself, leaves the list in merit order.

**Don't pass the result of `Share.checked` straight in as the cap.** It's none for a bad fraction such as 1/0, and a `general_cap` of none means no cap. The call compiles, and the list comes back with no cap applied, no warning and no entry in the report. Deal with a bad fraction first:

```stet
data BadCap { numerator: Int, denominator: Int }

fn capped_page(ranked: [Listing], numerator: Int, denominator: Int) -> BestEffort<Listing, Text> {
  cap = Share.checked(numerator, denominator) else fail BadCap { numerator, denominator }
  rerank_best_effort(ranked, listing => listing.seller, [], through: 100, general_cap: cap)
}
```

## Finding a conflict beforehand

**A trial on short lists can hide a conflict,** since only covered depths are judged. With at least 1/4 local and a general cap of 1/5, through 100, a list of 19 items gets a page, and a list of 20 is refused.

One best-effort call settles it for every list. Make it with your real limits, cap and `through`, on any list that has at least `through` items. It doesn't matter what they are.

```stet
// Fails with the Conflict, if any list would be refused through 100.
fn check_limits(limits: [Limit<Text>], cap: Share?) {
  trial: List<Text> = List.filled(100, "anyone")
  _ = rerank_best_effort(trial, seller => seller, limits, through: 100, general_cap: cap)
}
```

If that succeeds, `rerank_best_effort` refuses no list with those settings, however long or short, and the trial's own misses mean nothing. If it fails, every list that reaches the conflict's depth is refused. Calls without `through` are covered to the end of their lists, so make the trial as long as the longest.

## Panics

Every call checks its own order, whatever the types are. It checks that no item is lost, repeated or out of its category's order, and `rerank` also checks that every covered prefix meets every limit. If that check fails, which would be a bug in this package, the call panics. The check doesn't cover turning a general cap into maximums, dropping repeated limits, copying the items into the new order, displacements, promotions, refusals or the report.

If your program says `must not panic`, `stet release` refuses a plain call of either function, and says that it may panic. The proof that this check and the package's guards never fail is made for particular types and a particular category function. To have it made for yours, put each call in a function of its own that says `claim never panics`:

```stet
must not panic

import ranking/variety { BestEffort, Limit, Placement, Share, rerank, rerank_best_effort }

data Listing { title: Text, seller: Text }

fn strict_page(ranked: [Listing], limits: [Limit<Text>]) -> List<Placement<Listing, Text>> {
  claim never panics

  rerank(ranked, listing => listing.seller, limits, through: 100)
}

fn best_effort_page(ranked: [Listing], limits: [Limit<Text>]) -> BestEffort<Listing, Text> {
  claim never panics

  rerank_best_effort(ranked, listing => listing.seller, limits, through: 100)
}

fn main() {
  ranked = [
    Listing { title: "Steel kettle", seller: "chain" },
    Listing { title: "Glass kettle", seller: "chain" },
    Listing { title: "Copper kettle", seller: "local" },
  ]

  limits: List<Limit<Text>> = [Limit.at_most("chain", Share(1, 2))]
  for placed in strict_page(ranked, limits) { Console.print(placed.item.title) }
  for placed in best_effort_page(ranked, limits).placements { Console.print(placed.item.title) }
}
```

## Speed

Both calls take O(n log n) time for n items, with a few limits on each category. On a million items, they took these times, in up to 280 MB.

| A million items | Time |
|-|-|
| Reordered to the end, in 4 to 100,000 categories | 0.4 to 0.8 s |
| Reordered through 100 | 0.15 to 0.3 s |
| Refused by either call | 0.1 to 0.6 s |
| Carried on with, from 100,000 sellers that are each over a different tiny cap | 1 s |

The last is the slowest case that we know of with a few limits on each category. Those categories were numbers, and with `Text` names it took 1.4 s.

Each different limit costs a pass over its category's items, so 100 of them on a category of 500,000 took about 1 s. For best effort, it also costs a pass over the items that the category's minimums call for, whether or not the list has them. An exact repeat costs little more than reading it. A general cap costs one more pass over the whole list, whatever `through` is.

## What's proved, and what's only tested

**Proved of `rerank`,** for any list, limits and `through`, with or without a general cap, and with categories that are `Int` or `Text`:
- Every covered prefix meets every limit.
- Every category with no maximum of its own is within the general cap in each of those prefixes. The cap leaves your limits as they are, and adds no maximum to a category that has one.
- A quota is exactly the fraction that you wrote of the depth, rounded as "Limits" shows. `Share.checked` accepts just the fractions from 0 to 1 with a positive denominator, and doesn't alter them.
- No item is lost or repeated, the items of a category keep their order, and each displacement leads back to where its item was.
- A list that already complies comes back unchanged.
- Each place has the best item that it can. No order that meets the limits has the same items above a place and a better one in it.
- An item has a promotion just when it's ahead of a better one, and that names a limit and a depth as "The new order" describes.
- A call fails just when no order would work, and gives the first depth that none can reach.
- Its cause is the first in the table under "Refusing" that applies, and means what the table says. So the limits that it names are enough to cause it, each of them is needed, and they're in the order that you gave them.
- It finishes and doesn't panic.

**Proved of `rerank_best_effort`,** for the same inputs:
- Whenever `rerank` succeeds, it gives the very same placements and no misses.
- No item is lost or repeated, and the items of a category keep their order. Displacements and promotions mean what they do for `rerank`.
- A minimum is missed only where every item of its category has already been shown, and an item goes over a maximum only when every remaining item would. That doesn't limit how far over it goes, and another order may miss by less.
- A place that every remaining item is barred from has the best of those that would have room soonest, however far down that is.
- Every other place has the best item that it can. No order that breaks limits only as allowed above has the same items above that place and a better one in it.
- The report is exact. No broken limit is left out, no kept limit is in it, and its numbers and its sorting are as "The report" says.
- Every category with no maximum of its own is within the general cap at every covered depth, unless the report has an entry for it.
- It fails just when the limits can't all hold through the covered depths, even with plenty of items of every category, and gives the first such depth. Whether and where it fails don't depend on which categories the list holds, even with a general cap, although they do depend on its length.
- If it succeeds on one list of at least `through` items, it succeeds on every list, with the same limits, cap and `through`.
- The limits that a conflict names are enough to cause it, each of them is needed, and they're in the order that you gave them.
- It finishes and doesn't panic.

**Where the proofs stop.** Nothing is proved for other types of category, such as a variant or a record, although they run the same code. For those, whatever the [check on every call](#panics) doesn't cover is at most tested. The proofs are for the calls in [proved.stet](proved.stet), whose category function just reads a field. They assume that Stet's standard library works as it says, and that memory doesn't run out. Those about conflicts also assume that some possible category is in neither the limits nor the list, as is always so for `Int` and `Text`.

The claims are at the top of the two functions and in proved.stet, most of their terms are defined in [src/rules.stet](src/rules.stet), and the lemmas are in src/proofs/.

**These are only tested:**
- A promotion names the right limit, if several of one category could be behind it.
- A general cap gives the very same answer as its maximums written out for every category, in the order that "One cap for every category" gives.
- `rerank_best_effort` names the same one of several conflicts, whichever categories the list holds.
- Repeating a limit doesn't change which limits a promotion or a refusal names.
- With a general cap alone, tightening it never gives the largest category more of any prefix, so long as it stays above zero.
- The category function is called once for each item.
- Messages are worded as this page shows, and its first example prints just what it says.
- Calls on a million items are quick. A strict reordering only has to finish, and a refusal or a best-effort call has to take no more than three times as long as one. A call with a general cap has to take no more than three times as long as with the maximums written out. A call with repeated limits has to take no more than three times as long as making it without them and reading them.

The tests also compare the answers with a search over every order. For `rerank` that's on 13,000 lists of up to 24 items, and the first 12 places of 1,000 longer ones. For `rerank_best_effort` it's on 6,000 lists of up to 24 items, and for a general cap on 4,000 of up to 16. Each is tried on generated lists too.
