// Saved records only carry a search on for as long as a seed gives the same search, so a change to
// any of these numbers is one that users would notice.
import ./helpers/generated { rugged, scattered }
import ./helpers/problems { switches }
import ./helpers/setup { IntSetup }

fn digest(text: Str) -> u32 {
  var hash: u32 = 0
  for byte in text.bytes { hash = hash *% 31 +% u32(byte) }
  hash
}

test "a seed gives the calls, the outcome and the next random number that it always has" {
  (width, budget, expected) =
    each((6, 5_000, 2602603572), (30, 3_000, 1404922951), (90, 3_000, 1706249230))
  search = scattered(width, width, 1, :maximize).search(budget, c => rugged(c, 1))
  outcome = search.outcome
  clusters = outcome.tree.map(cluster => cluster.positions)
  found = (outcome.best, outcome.ending, outcome.groups, outcome.confirmed_groups, clusters)
  expect digest("{search.asked} {found} {search.next_random}") == expected
}

test "the same seed gives the same search" (seed: u8) {
  setup = IntSetup { allowed: switches(12), seed }
  expect setup.search(200, c => rugged(c, seed)) == setup.search(200, c => rugged(c, seed))
}
