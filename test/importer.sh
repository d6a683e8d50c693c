#!/bin/sh
# Releases a program that uses the package with a category of its own. Its author mustn't have to
# repeat the package's proofs, as they would if a `pub` function had a `proved require`.
set -eu

. test/helpers/app.sh

cat > src/main.stet <<'END'
import ranking/variety { Limit, Share, rerank, rerank_best_effort }

data Parity { is_odd: Bool }

fn main() {
  numbers: List<Int> = [2, 4, 6, 1]
  limits: List<Limit<Parity>> = [Limit.at_least(Parity { is_odd: true }, Share(1, 3))]
  placements = rerank(numbers, number => Parity { is_odd: number % 2 == 1 }, limits)
  Console.print(placements.map(placed => "{placed.item}").join(" "))

  page = rerank_best_effort(numbers + [8, 10], number => Parity { is_odd: number % 2 == 1 }, limits)
  Console.print(page.placements.map(placed => "{placed.item}").join(" "))
  for miss in page.misses { Console.print("missed at {miss.first_depth}") }

  capped =
    rerank(numbers, number => Parity { is_odd: number % 2 == 1 }, [], 3, general_cap: Share(1, 2))
  Console.print(capped.map(placed => "{placed.item}").join(" "))
}
END

release
if grep '^Proved' "$scratch/report"; then
  echo "a program with no claims of its own had to prove the package's"
  exit 1
fi

test "$(out/main)" = "2 4 1 6
2 4 1 6 8 10
missed at 6
2 1 4 6"
