// Saved records only carry a search on for as long as a seed gives the same search, so a change to
// any of these numbers is one that users would notice.
import linkage
import random
import ./problems

fn digest(text: Str) -> u32 {
  var hash: u32 = 0
  for byte in text.bytes { hash = hash *% 31 +% u32(byte) }
  hash
}

test "a seed gives the calls, the outcome and the next random number that it always has" {
  (width, budget, expected) =
    each((6, 5_000, 2602603572), (30, 3_000, 1404922951), (90, 3_000, 1706249230))
  problem = problems.scattered(width, width, 1)
  var rng = random.new(1), asked = List<List<Int>>()
  outcome = linkage.maximize(problem.allowed, budget, edit rng, candidate => {
    asked.push(candidate)
    problem.score(candidate)
  })

  clusters = outcome.tree.map(cluster => cluster.positions)
  found = (outcome.best, outcome.ending, outcome.groups, outcome.confirmed_groups, clusters)
  expect digest("{asked} {found} {rng.next()}") == expected
}
