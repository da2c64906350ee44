import random

fn level_of(members: [Row], edit rng: Rng) -> Level {
  var level = Level.new()
  for row in members { level.add(row, edit rng) }
  level
}

test "positions that always go together are only copied together" (seed: u8) {
  var rng = random.new(seed)
  level = level_of([[0, 0, 0, 0], [1, 0, 1, 0], [0, 1, 0, 1], [1, 1, 1, 1]], edit rng)
  expect level.groups.sorted() == [[0, 2], [1, 3]]
}

test "the groups are never more than an eighth behind the members" {
  var rng = random.new(1), level = Level.new(), lessons = Set<Int>()
  for _ in 0..200 {
    level.add(rows.draw([2, 2, 2], edit rng), edit rng)
    expect 8 * level.members.size <= 9 * level.learned_from
    lessons.add(level.learned_from)
  }

  expect lessons.size < 40
}

test "a donor differs from the row within the group" {
  var rng = random.new(1)
  level = level_of([[0, 0, 1], [0, 1, 0], [0, 0, 0]], edit rng)
  expect level.donor([0, 0, 0], [0], edit rng) is none
  donors = Set.of(
    List.filled_by(40, _ => copy level.donor([0, 0, 0], [0, 1], edit rng)).filter_map(row => row)
  )
  expect donors.keys() == [[0, 1, 0]]
}

test "every cluster is a group, smallest first, but for the root and the parts of a perfect link" {
  singles = List.filled_by(5, position => Cluster { positions: [position] })
  joins: List<Cluster> = [
    Cluster { positions: [0, 1], parts: (0, 1), strength: 1.0 },
    Cluster { positions: [0, 1, 2], parts: (5, 2), strength: 0.99 },
    Cluster { positions: [3, 4], parts: (3, 4), strength: 0.5 },
    Cluster { positions: [0, 1, 2, 3, 4], parts: (6, 7), strength: 0.1 },
  ]

  expected: List<List<Int>> = [[2], [3], [4], [0, 1], [3, 4], [0, 1, 2]]
  expect groups_to_copy(singles + joins) == expected
}

test "any member can be the donor" {
  var rng = random.new(1)
  level = level_of(List.filled_by(100, choice => [choice + 1].list()), edit rng)
  donors = List.filled_by(2_000, _ => copy level.donor([0], [0], edit rng)).filter_map(row => row)
  expect Set.of(donors) == Set.of(level.members)
}

test "a wide level learns each of its blocks, wherever their positions are" {
  var rng = random.new(each(0..4))
  block_of = rows.shuffled_indexes(150, edit rng).map(index => index % 5)

  // There's a member for each way to switch the five blocks on and off.
  members = List.filled_by(32, bits => block_of.map(block => (bits >> block) & 1))
  level = level_of(members, edit rng)
  positions = List.filled_by(150, position => position)
  blocks = List.filled_by(5, block => positions.filter(position => block_of[position] == block))
  expect level.groups[..5].sorted() == blocks.sorted()
}
