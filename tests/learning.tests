// What the search finds, on problems whose answers are known.
import linkage
import random
import ./helpers/problems { digits, switches }

// Deals the positions out into blocks at random, so that their order tells the search nothing.
fn hidden_blocks(count: Size, size: Size, edit rng: random.Rng) -> List<List<Int>> {
  var positions = List.filled_by(count * size, position => position)
  rng.shuffle(edit positions)
  positions.chunks(size).map(block => block.sorted()).sorted()
}

// A block is worth most when all of its values are at their highest, and otherwise each step toward
// that makes it worse.
fn hidden_traps(candidate: [Int], blocks: [List<Int>], highest: Int) -> Int {
  blocks.sum(block => {
    top = highest * block.size
    total = block.sum(position => candidate[position])
    if total == top { top } else { top - 1 - total }
  })
}

// A block is worth nothing until all of its switches are on.
fn complete_blocks(candidate: [Int], blocks: [List<Int>]) -> Int {
  blocks.count(block => block.all(position => candidate[position] == 1))
}

// Climbing alone would need some 16^8 climbs for the first of these.
test "it solves traps that changing one position at a time can't" {
  (count, size, values) = each((8, 5, 2), (6, 3, 4))
  var rng = random.new(each(0..4))
  blocks = hidden_blocks(count, size, edit rng)
  top = count * size * (values - 1)
  outcome = linkage.maximize(
    digits(count * size, values),
    10_000,
    edit rng,
    c => hidden_traps(c, blocks, values - 1),
    top,
  )
  expect outcome.ending == :target_reached and outcome.best == List.filled(count * size, values - 1)
}

test "it solves traps of eight positions, where copying any less than a block does harm" {
  var rng = random.new(each(0..4))
  blocks = hidden_blocks(5, 8, edit rng)
  outcome = linkage.maximize(switches(40), 30_000, edit rng, c => hidden_traps(c, blocks, 1), 40)
  expect outcome.ending == :target_reached
}

test "it minimizes just as well" {
  var rng = random.new(each(0..4))
  blocks = hidden_blocks(8, 5, edit rng)
  outcome = linkage.minimize(switches(40), 10_000, edit rng, c => -hidden_traps(c, blocks, 1), -40)
  expect outcome.ending == :target_reached and outcome.best == List.filled(40, 1)
}

test "it crosses plateaus, where a block is worth nothing until it's complete" {
  var rng = random.new(each(0..4))
  blocks = hidden_blocks(8, 5, edit rng)
  outcome = linkage.maximize(switches(40), 10_000, edit rng, c => complete_blocks(c, blocks), 8)
  expect outcome.ending == :target_reached
}

test "it reports the hidden blocks, and confirms no group of positions that don't matter" {
  (count, size, values) = each((6, 4, 2), (4, 3, 3))
  var rng = random.new(each(0..4))
  blocks = hidden_blocks(count + 1, size, edit rng)[1..].list()
  outcome = linkage.maximize(
    digits((count + 1) * size, values),
    10_000,
    edit rng,
    c => hidden_traps(c, blocks, values - 1),
  )
  expect outcome.confirmed_groups == blocks
  expect blocks.all(block => outcome.groups.has(block))
}

test "positions that each count on their own form no groups" {
  var rng = random.new(each(0..4))
  outcome = linkage.maximize(digits(20, 3), 5_000, edit rng, c => c.sum())
  expect outcome.score == 40 and outcome.groups.is_empty()
}

test "it reports the blocks of a problem that has only four peaks" {
  var rng = random.new(each(0..4))
  blocks = hidden_blocks(2, 5, edit rng)
  outcome = linkage.maximize(switches(10), 1024, edit rng, c => hidden_traps(c, blocks, 1))
  expect outcome.groups == blocks
}

// A climb seldom completes such a block, so the peaks show next to nothing of it. Only mixing does.
test "blocks that only mixing shows are in the tree and the groups, but aren't confirmed" {
  var rng = random.new(each(0..3))
  blocks = hidden_blocks(10, 4, edit rng)
  outcome = linkage.maximize(switches(40), 50_000, edit rng, c => complete_blocks(c, blocks))
  expect blocks.all(block => outcome.tree.any(cluster => cluster.positions == block))
  expect blocks.any(block => outcome.groups.has(block))
  expect outcome.confirmed_groups.is_empty()
}

// The climbs are so many here that the faintest real link has a great deal of evidence.
test "scoring every candidate reports the blocks, and confirms no group that reaches across them" {
  var rng = random.new(each(0..3))
  blocks = hidden_blocks(5, 3, edit rng)
  outcome = linkage.maximize(switches(15), 1 << 15, edit rng, c => complete_blocks(c, blocks))

  expect outcome.groups == blocks and outcome.confirmed_groups == blocks
}

// As a search runs out of new candidates, it goes on meeting the old ones, and that mustn't wash
// out what it has learned. The idle positions make no difference to the score.
test "the tree keeps the blocks as the budget comes to cover every candidate" {
  (count, size, idle) = each((7, 2, 0), (5, 3, 0), (3, 3, 6), (4, 4, 0))
  percent = each(70, 85, 100)
  var rng = random.new(each(0..2))
  width = count * size + idle
  blocks = hidden_blocks(width / size, size, edit rng)[..count].list()
  outcome = linkage.maximize(
    switches(width),
    (1 << width) * percent / 100,
    edit rng,
    c => complete_blocks(c, blocks),
  )

  expect blocks.all(block => outcome.tree.any(cluster => cluster.positions == block))
}
