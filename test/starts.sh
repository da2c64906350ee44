#!/bin/sh
# The first start's climb scores every candidate here, so the thousands after it should add no time.
# It's a script because a test isn't optimized, and would take too long over so many values.
set -eu
mkdir -p tmp/starts
trap 'rm -rf tmp/starts' EXIT
cat > tmp/starts/main.stet <<'END'
import linkage
import random

fn main() {
  allowed = List.filled(1, List.filled_by(100_000, value => value))
  starts = List.filled_by(5_000, value => [value].list())
  var rng = random.new(1)
  high = linkage.maximize_from(allowed, 200_000, edit rng, c => c[0], starts: starts)
  rng = random.new(1)
  low = linkage.minimize_from(allowed, 200_000, edit rng, c => -c[0], starts: starts)
  for outcome in [high, low] {
    Console.print("{outcome.best} {outcome.score} {outcome.evaluations} {outcome.ending}")
  }
}
END

stet build tmp/starts/main.stet -o tmp/starts/main
timeout 30 tmp/starts/main > tmp/starts/out
printf '[99999] 99999 100000 all_scored\n[99999] -99999 100000 all_scored\n' | diff - tmp/starts/out
