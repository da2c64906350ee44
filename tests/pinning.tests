// A position that allows only one value gives the search nothing to do.
import random
import ./helpers/generated { rugged, scattered }
import ./helpers/problems { switches, traps }
import ./helpers/setup { Direction, IntSetup }

type Width = Int where 0 <= it <= 20
type Pins = Int where 1 <= it <= 40

// The search would part from the plain one if it so much as drew a number for a pinned position.
test "pinned positions make no difference to what's tried" (
  width: Width,
  pins: Pins,
  seed: u32,
  direction: Direction,
) {
  plain = scattered(width, width, seed, direction)
  without = plain.search(1_000, c => rugged(c, seed))
  among = with_pins(plain, pins).search(1_000, c => rugged(unpinned(c), seed))
  expect among.asked.map(candidate => unpinned(candidate)) == without.asked
  expect unpinned(among.outcome.best) == without.outcome.best
  expect among.outcome.ending == without.outcome.ending
}

// The budgets go from too little to show a group to enough to confirm most, and the narrow problems
// have links that tie.
test "pinned positions make no difference to which groups are listed and confirmed" (
  width: Width,
  pins: Pins,
  seed: u32,
  direction: Direction,
) {
  plain = each(scattered(width, width, seed, direction), IntSetup {
    allowed: switches(width),
    seed,
    direction,
  })

  (pinned, budget) = (with_pins(plain, pins), 1 + Int(seed) % 100 + each(0, 300, 1_000))
  without = plain.search(budget, c => rugged(c, seed)).outcome
  among = pinned.search(budget, c => rugged(unpinned(c), seed)).outcome

  places = List.filled_by(width + pins, at => at).filter(at => not pinned.allowed[at].has(-1))
  expect among.groups == without.groups.map(group => group.map(at => places[at]))
  expect among.confirmed_groups
    == without.confirmed_groups.map(group => group.map(at => places[at]))
  expect among.tree.last()?.positions == List.filled_by(width + pins, at => at)
}

// Adds positions anywhere that only allow -1, and may list it twice.
fn with_pins(plain: IntSetup, pins: Int) -> IntSetup {
  var allowed = copy plain.allowed, rng = random.new(plain.seed)
  for _ in 0..pins {
    allowed.insert(rng.below(allowed.size + 1), List.filled(1 + rng.below(2), -1))
  }

  IntSetup { ..plain, allowed }
}

fn unpinned(candidate: [Int]) -> List<Int> { candidate.filter(value => value != -1) }

test "a group is reported by its positions in the whole row" {
  // Positions 1, 4 and 7 are a trap, and so are 2, 5 and 8.
  allowed =
    List.filled_by(10, position => if position % 3 == 0 { [7].list() } else { [0, 1].list() })
  outcome = IntSetup { allowed, seed: u32(each(0..4)) }.search(100, c => [1, 2].sum(first => {
    on = c[first] + c[first + 3] + c[first + 6]
    if on == 3 { 3 } else { 2 - on }
  })).outcome

  expect outcome.best == [7, 1, 1, 7, 1, 1, 7, 1, 1, 7]
  expect outcome.groups == [[1, 4, 7], [2, 5, 8]]
}

test "ten traps give the same nine groups with 2,000 pinned positions after them" {
  (direction, pins) = (each(Direction.all), each(0, 2_000))
  allowed = switches(50) + List.filled(pins, [-1].list())
  outcome = IntSetup { allowed, direction }.search(2_000, c => traps(c[..50])).outcome
  expect outcome.score == 49
  expect outcome.groups
    == [0, 1, 2, 3, 4, 5, 6, 8, 9].map(trap => List.filled_by(5, at => 5 * trap + at))
  expect outcome.confirmed_groups == [[45, 46, 47, 48, 49]]
}

test "ten traps give the same nine groups with nine pinned positions before each switch" {
  direction = each(Direction.all)
  allowed = List.filled_by(500, at => if at % 10 == 9 { [0, 1].list() } else { [-1].list() })
  outcome = IntSetup { allowed, direction }.search(2_000, c => traps(unpinned(c))).outcome
  expect outcome.score == 49
  expect outcome.groups
    == [0, 1, 2, 3, 4, 5, 6, 8, 9].map(trap => List.filled_by(5, at => 50 * trap + 10 * at + 9))
  expect outcome.confirmed_groups == [[459, 469, 479, 489, 499]]
}
