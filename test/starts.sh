#!/bin/sh
# The first start's climb scores every candidate here, so the thousands after it should add no time.
# It's a script because a test isn't optimized, and would take too long over so many values.
. test/helpers/new_project.sh

cat > src/main.stet <<'END'
import local/linkage
import random

fn main() {
  allowed = List.filled(1, List.filled_by(100_000, value => value))
  starts = List.filled_by(5_000, value => [value].list())
  var rng = random.new(1)
  high = linkage.maximize_from(allowed, 200_000, edit rng, c => c[0], starts: starts)
  rng = random.new(1)
  low = linkage.minimize_from(allowed, 200_000, edit rng, c => -c[0], starts: starts)
  for outcome in [high, low] {
    Console.print("{outcome.best} {outcome.score} {outcome.evaluations} {outcome.ending}")
  }
}
END

stet build src/main.stet -o search
timeout 30 ./search > printed
printf '[99999] 99999 100000 all_scored\n[99999] -99999 100000 all_scored\n' | diff - printed
