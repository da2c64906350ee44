// A position that allows only one value gives the search nothing to do.
import linkage
import random
import ./problems { Direction, Problem }

type Width = Int where 0 <= it <= 20
type Pins = Int where 1 <= it <= 40

// The search would part from the plain one if it so much as drew a number for a pinned position.
test "pinned positions make no difference to what's tried" (
  width: Width,
  pins: Pins,
  seed: u32,
  direction: Direction,
) {
  plain = problems.scattered(width, width, seed)
  var allowed = copy plain.allowed, rng = random.new(seed)
  for _ in 0..pins {
    allowed.insert(rng.below(allowed.size + 1), List.filled(1 + rng.below(2), -1))
  }

  without = plain.search(direction, 1_000, none, c => plain.score(c))
  among = Problem { allowed, seed }.search(direction, 1_000, none, c => plain.score(unpinned(c)))
  expect among.asked.map(candidate => unpinned(candidate)) == without.asked
  expect unpinned(among.outcome.best) == without.outcome.best
  expect among.outcome.ending == without.outcome.ending
}

fn unpinned(candidate: [Int]) -> List<Int> { candidate.filter(value => value != -1) }

test "a group is reported by its positions in the whole row" {
  // Positions 1, 4 and 7 are a trap, and so are 2, 5 and 8.
  allowed =
    List.filled_by(10, position => if position % 3 == 0 { [7].list() } else { [0, 1].list() })
  var rng = random.new(each(0..4))
  outcome = linkage.maximize(allowed, 100, edit rng, c => [1, 2].sum(first => {
    on = c[first] + c[first + 3] + c[first + 6]
    if on == 3 { 3 } else { 2 - on }
  }))

  expect outcome.best == [7, 1, 1, 7, 1, 1, 7, 1, 1, 7]
  expect outcome.groups == [[1, 4, 7], [2, 5, 8]]
}
