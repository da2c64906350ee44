import random
import ./ledger { Goal }
import ./space { Space }

fn digits(goal: Goal, budget: Int) -> Ledger<Int, Int> {
  Ledger.new(Space<Int>.new(List.filled(4, [0, 1, 2].list())), goal, budget, none)
}

test "one climb settles positions that don't depend on each other" (seed: u8) {
  (goal, top) = each((Goal.highest, 2), (Goal.lowest, 0))
  var ledger = digits(goal, 100), rng = random.new(seed)
  var current = Scored { row: [1, 1, 1, 1], score: 4 }
  climb(edit current, edit ledger, edit rng, candidate => candidate.sum())
  expect current == Scored { row: List.filled(4, top), score: 4 * top }
  expect ledger.evaluations() == 8
}

test "a climb can't find what only helps in combination" (seed: u8) {
  var ledger = digits(:highest, 100), rng = random.new(seed)
  var current = Scored { row: [0, 0, 0, 0], score: 0 }
  climb(edit current, edit ledger, edit rng, c => if c.sum() == 8 { 9 } else { -c.sum() })
  expect current == Scored { row: [0, 0, 0, 0], score: 0 }
}
