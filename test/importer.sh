#!/bin/sh
# An importer's `stet prove` proves part of this package again, for its own types and its own scoring
# function. This checks that our claims don't get in the way of one that waits and starts a search.
. test/helpers/new_project.sh

cat > src/main.stet <<'END'
import local/linkage
import random
import tasks

data Setting { name: Text, rate: F64 }

fn cost(ours: [Setting], theirs: [Setting]) -> (F64, Int) {
  (ours.sum(setting => setting.rate) * theirs.sum(setting => setting.rate), ours[0].name.size)
}

fn main() {
  choices: List<Setting> = [Setting { name: "fast", rate: 2.0 }, Setting { name: "slow", rate: 1.0 }]
  allowed = List.filled(3, choices)
  var rng = random.new(1)
  outcome = linkage.minimize(allowed, 100, edit rng, ours => {
    _ = tasks.sleep(1ms)
    var inner_rng = random.new(2)
    linkage.maximize(allowed, 100, edit inner_rng, theirs => cost(ours, theirs)).score
  })

  Console.print("{outcome.best.map(setting => setting.name).join(" ")} {outcome.score.0} {outcome.ending}")
}
END

stet check --fix
stet prove
test "$(stet run src/main.stet)" = "slow slow slow 18 all_scored"
