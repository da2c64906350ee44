#!/bin/sh
# A caller may pin most of a long row, by allowing one value at each of those positions. The search
# then has little to do, and shouldn't take long over it.
. test/helpers/new_project.sh

cat > src/main.stet <<'END'
import local/linkage
import random

fn traps(switches: [Int]) -> Int {
  switches.chunks(4).map(block => if block.sum() == 4 { 4 } else { 3 - block.sum() }).sum()
}

fn main() {
  for (free, pinned, budget) in [(16, 5_000, 100_000), (40, 10_000, 20_000)] {
    allowed = List.filled(free, [0, 1].list()) + List.filled(pinned, [0].list())
    var rng = random.new(1)
    outcome = linkage.maximize(allowed, budget, edit rng, candidate => traps(candidate[..free]))
    Console.print("{outcome.score} {outcome.confirmed_groups.size} {outcome.ending}")
  }
}
END

stet build src/main.stet -o search
timeout 40 ./search > printed
printf '16 4 all_scored\n40 10 budget_spent\n' | diff - printed
