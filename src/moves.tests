import random
import ./goal { Goal }
import ./helpers { empty_ledger }

test "one climb settles positions that don't depend on each other" (seed: u8) {
  (goal, top) = each((Goal.highest, 2), (Goal.lowest, 0))
  var ledger = empty_ledger([3, 3, 3, 3], goal, 100), rng = random.new(seed)
  var current = Scored { row: [1, 1, 1, 1], score: 4 }
  climb(edit current, edit ledger, edit rng, candidate => candidate.sum())
  expect current == Scored { row: List.filled(4, top), score: 4 * top }
  expect ledger.evaluations() == 8
}

type ValueCount = Int where 1 <= it <= 12

test "a climb tries every other value at every position" (few: List<ValueCount>, seed: u8) {
  sizes = few.first_items(8).repeat(each(1, 20))
  var ledger = empty_ledger(sizes.map(Int), :highest, 10_000), rng = random.new(seed)
  var current = Scored { row: List.filled(ledger.space.free.size, 0), score: 0 }
  climb(edit current, edit ledger, edit rng, candidate => candidate.sum())
  expect ledger.space.candidate(current.row) == sizes.map(size => size - 1)
  expect ledger.evaluations() == sizes.sum(size => size - 1)
}

test "a climb can't find what only helps in combination" (seed: u8) {
  var ledger = empty_ledger([3, 3, 3, 3], :highest, 100), rng = random.new(seed)
  var current = Scored { row: [0, 0, 0, 0], score: 0 }
  climb(edit current, edit ledger, edit rng, c => if c.sum() == 8 { 9 } else { -c.sum() })
  expect current == Scored { row: [0, 0, 0, 0], score: 0 }
}

test "a group is copied whole, and kept unless the score gets worse" {
  (goal, found, is_kept) = each(
    (Goal.highest, 6, true),
    (Goal.highest, 5, true),
    (Goal.highest, 4, false),
    (Goal.lowest, 6, false),
    (Goal.lowest, 5, true),
    (Goal.lowest, 4, true),
  )

  var ledger = empty_ledger([3, 3, 3, 3], goal, 100)
  var current = Scored { row: [0, 0, 0, 0], score: 5 }
  copy_group(edit current, [1, 2, 1, 2], [0, 3], edit ledger, candidate => {
    expect candidate == [1, 0, 0, 2]
    found
  })

  expect ledger.evaluations() == 1
  expect current.row == if is_kept { [1, 0, 0, 2] } else { [0, 0, 0, 0] }
  expect current.score == if is_kept { found } else { 5 }
}

test "a copy that there's no budget to score isn't kept" {
  var ledger = empty_ledger([3, 3, 3, 3], :highest, 0)
  var current = Scored { row: [0, 0, 0, 0], score: 5 }
  copy_group(edit current, [2, 2, 2, 2], [0], edit ledger, _ => 9)
  expect current == Scored { row: [0, 0, 0, 0], score: 5 }
}

type GroupSize = Int where 1 <= it <= 40

// Even positions go together, and so do odd ones. Only a whole group of ones is worth anything.
test "mixing copies the groups that the level learned, whatever their size" (size: GroupSize) {
  (goal, sign) = each((Goal.highest, 1), (Goal.lowest, -1))
  var level = Level.new(), rng = random.new(size)
  for (even, odd) in [(1, 0), (0, 1)] + [(1, 1)].repeat(20) {
    level.add([even, odd].repeat(size), edit rng)
  }

  var ledger = empty_ledger(List.filled(2 * size, 2), goal, 100), asked = List<Row>()
  var current = Scored { row: List.filled(2 * size, 0), score: 0 }
  has_improved = mix(edit current, level, edit ledger, edit rng, candidate => {
    asked.push(candidate)
    sign * (candidate.sum() / size)
  })

  expect asked.size == 2 and [[1, 0].repeat(size), [0, 1].repeat(size)].has(asked[0])
  expect has_improved and current == Scored { row: List.filled(2 * size, 1), score: 2 * sign }
}
