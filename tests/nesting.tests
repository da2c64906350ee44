// A scoring function may run a search of its own.
import linkage { Outcome }
import random
import ./helpers/problems { switches }

fn payoff(ours: [Int], theirs: [Int]) -> Int {
  var total = 0
  for at, value in ours {
    total += if value == theirs[at] { at * value } else { -1 }
  }

  total
}

// Searches for the reply that's worst for us.
fn best_reply(ours: [Int], budget: Int) -> Outcome<Int, Int> {
  var rng = random.new(7), asked = Set<List<Int>>()
  reply = linkage.minimize(switches(ours.size), budget, edit rng, theirs => {
    expect asked.add(theirs)
    payoff(ours, theirs)
  })

  expect reply.evaluations == asked.size and asked.size == min(budget, 1 << ours.size)
  reply
}

// Both searches have the same candidates, so a shared budget or memory would show.
test "an inner search leaves the outer one as it would be with the scores in a table" (seed: u8) {
  (outer_budget, inner_budget) = each((20, 5), (5, 20), (40, 40))
  var rng = random.new(seed), scores = Map<List<Int>, Int>()
  nested = linkage.maximize(switches(5), outer_budget, edit rng, ours => {
    expect not scores.has(ours)
    score = best_reply(ours, inner_budget).score
    scores[ours] = score
    score
  })

  expect nested.evaluations == scores.size and scores.size == min(outer_budget, 32)

  var same_rng = random.new(seed)
  expect nested == linkage.maximize(switches(5), outer_budget, edit same_rng, ours => scores[ours])
}

test "an inner search that's refused fails the outer one" {
  var rng = random.new(1), calls = 0
  expect linkage.maximize(switches(5), 20, edit rng, ours => {
    calls += 1
    best_reply(ours, 3 - calls).score
  }) fails :budget_below_one

  expect calls == 3
}
