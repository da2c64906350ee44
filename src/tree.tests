import random

type Width = Int where 0 <= it <= 14

fn first_positions(width: Int) -> List<Int> { List.filled_by(width, position => position) }

// Few levels give many ties, and tenths are rounded as they're added.
fn random_link(seed: u32, levels: Int, one: Int, other: Int) -> F64 {
  var rng = random.stream(seed, 100 * min(one, other) + max(one, other))
  F64(rng.below(levels)) / 10.0
}

fn mean_link(left: [Int], right: [Int], link: fn(Int, Int) -> F64) -> F64 {
  left.sum(one => right.sum(other => link(one, other))) / F64(left.size * right.size)
}

// The slow way, which looks at every two clusters before each join.
fn plain_joins(width: Int, link: fn(Int, Int) -> F64) -> List<List<Int>> {
  var waiting = first_positions(width).map(position => [position].list()), joins = List<List<Int>>()
  while waiting.size > 1 {
    pairs = first_positions(waiting.size).flat_map(i => first_positions(i).map(j => (i, j)))
    (high, low) = pairs.max_by(((i, j)) => mean_link(waiting[i], waiting[j], link))
      else panic("two are waiting")
    joins.push((waiting.remove(high) + waiting[low]).sorted())
    waiting[low] = joins[joins.size - 1]
  }

  joins
}

test "it makes the same clusters as the slow way" (width: Width, seed: u32) {
  tree = build(first_positions(width), (a, b) => random_link(seed, 1 << 40, a, b))
  expect tree[width..].map(cluster => cluster.positions).sorted()
    == plain_joins(width, (a, b) => random_link(seed, 1 << 40, a, b)).sorted()
}

test "ties still give one tree over all the positions" (width: Width, seed: u32) {
  levels = each(1, 2, 4)
  tree = build(first_positions(width).reversed(), (a, b) => random_link(seed, levels, a, b) + 0.1)
  expect tree.size == max(2 * width - 1, 0)
  if tree.last() is some(root) { expect root.positions == first_positions(width) }
  for place, cluster in tree {
    (left, right) = cluster.parts else continue
    expect left < place and right < place
    expect cluster.positions == (tree[left].positions + tree[right].positions).sorted()
    mean = mean_link(
      tree[left].positions,
      tree[right].positions,
      (a, b) => random_link(seed, levels, a, b) + 0.1,
    )
    expect (cluster.strength - mean).abs() < 1e-12
  }
}

// Pinned positions are in the reported tree, and this is why they can't change its groups.
test "positions with no links leave the other joins as they were, even where links tie" (
  width: Width,
  added: Width,
  seed: u32,
) {
  var rng = random.new(seed)
  (levels, all) = (each(2, 3, 6), first_positions(width + added))
  linked = rng.sample(all, width).sorted()
  without = build(linked, (a, b) => random_link(seed, levels, a, b))
  among = build(all, (a, b) => {
    if linked.has(a) and linked.has(b) { random_link(seed, levels, a, b) } else { 0.0 }
  })

  expect linked_joins(among) == linked_joins(without)
}

fn linked_joins(tree: [Cluster]) -> List<(List<Int>, F64)> {
  tree.filter(join => join.strength > 0.0).map(join => (join.positions, join.strength))
}

test "linked positions are joined however far apart they are" {
  tree = build(first_positions(6), (a, b) => if a % 2 == b % 2 { 1.0 } else { 0.0 })
  expect tree.any(cluster => cluster.positions == [0, 2, 4] and cluster.strength == 1.0)
  expect tree.any(cluster => cluster.positions == [1, 3, 5] and cluster.strength == 1.0)
}

test "positions with no links make a balanced tree" {
  tree = build(first_positions(64), (_, _) => 0.0)
  expect tree.sum(cluster => cluster.positions.size) == 64 * 7
}
