import random
import ./goal { Goal }
import ./helpers { empty_ledger }

test "a row joins the level above only if mixing made it better" {
  (goal, slope, is_promoted) = each(
    (Goal.highest, 1, true),
    (Goal.highest, 0, false),
    (Goal.highest, -1, false),
    (Goal.lowest, 1, false),
    (Goal.lowest, 0, false),
    (Goal.lowest, -1, true),
  )

  // It takes a group from each of two donors to make a new row, and a draw may miss one of them.
  var promoted = Set<Row>(), rng = random.new(1)
  for _ in 0..20 {
    var ledger = empty_ledger([2, 2, 2, 2], goal, 16), pyramid = Pyramid {}
    pyramid.admit(0, [1, 1, 0, 0], ledger.space.sizes, edit rng)
    pyramid.admit(0, [0, 0, 1, 1], ledger.space.sizes, edit rng)
    start = Scored { row: [0, 0, 0, 0], score: 0 }
    pyramid.ascend(start, edit ledger, edit rng, candidate => slope * candidate.sum())
    expect pyramid.levels[0].members == [[1, 1, 0, 0], [0, 0, 1, 1], [0, 0, 0, 0]]
    promoted.extend(pyramid.levels[1..].flat_map(level => level.members))
  }

  expect promoted.keys() == if is_promoted { [[1, 1, 1, 1].list()].list() } else { List<Row>() }
}

test "no row is in the pyramid twice, even at another level" {
  var pyramid = Pyramid {}, rng = random.new(1)
  for (height, choice) in [(0, 0), (0, 0), (1, 0), (1, 1), (0, 1), (0, 2)] {
    pyramid.admit(height, [choice], [3], edit rng)
  }

  expect pyramid.levels.map(level => level.members.flatten()) == [[0, 2].list(), [1].list()]
}

type Height = Int where 2 <= it <= 12

// Each level has something to give at one position, and no other level has.
test "a row mixes with every level in turn, and rises to a new one at the top" (height: Height) {
  sizes = List.filled(height, 21)
  var ledger = empty_ledger(sizes, :highest, 10_000)
  var pyramid = Pyramid {}, rng = random.new(height)
  for level in 0..height {
    for value in 1..=20 {
      row = List.filled_by(height, position => if position == level { value } else { 0 })
      pyramid.admit(level, row, sizes, edit rng)
    }
  }

  start = Scored { row: List.filled(height, 0), score: 0 }
  pyramid.ascend(start, edit ledger, edit rng, candidate => candidate.count(value => value > 0))
  expect pyramid.levels.size == height + 1
  expect pyramid.levels[height].members[0].all(value => value > 0)

  // What's reported is learned from the rows of every level.
  expect Set.of(pyramid.members().map(row => rows.pack(row, sizes))) == pyramid.keys
}
