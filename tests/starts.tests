// Starts are scored first, and climbed from before anything is drawn.
import random
import ./helpers/generated { rugged }
import ./helpers/problems { digits, entry, switches, traps }
import ./helpers/setup { Direction, IntSetup }

test "a start is scored first, and one climb from it sets the switches that count alone" (
  seed: u32,
  direction: Direction,
) {
  start = List.filled(45, 1) + List.filled(5, 0)
  (budget, best, score) = each((1, start, 45), (51, List.filled(50, 1), 50))
  setup = IntSetup { allowed: switches(50), seed, direction, starts: [start] }
  outcome = setup.search(budget, c => traps(c[..45]) + c[45..].sum()).outcome
  expect outcome.best == best and outcome.score == score
}

test "a start costs nothing if it's a repeat or an earlier result" (
  seed: u32,
  direction: Direction,
) {
  setup = IntSetup {
    allowed: switches(2),
    seed,
    direction,
    earlier: [entry([0, 0], 1), entry([1, 1], 7), entry([1, 1], 9)],
    starts: [[1, 1], [1, 0], [1, 0]],
  }

  expect setup.search(10, _ => 7).asked == [[1, 0], [0, 1]]
}

test "a repeated start isn't climbed from again" (seed: u32) {
  (one, other) = ([0, 1].repeat(10), [1, 0].repeat(10))
  setup = IntSetup { allowed: switches(20), seed, starts: [one, other] }
  repeated = IntSetup { ..setup, starts: [one, other, one] }
  expect repeated.search(200, traps) == setup.search(200, traps)
}

test "the budget or the target can stop a search among its starts" {
  (budget, target) = each((2, none), (9, some(2)))
  setup = IntSetup { allowed: switches(3), target, starts: [[0, 0, 0], [0, 1, 1], [1, 1, 1]] }
  search = setup.search(budget, c => c.sum())
  expect search.asked == setup.starts[..2] and search.outcome.best == [0, 1, 1]
}

// Each of the starts' two traps is solved or at its false peak, so no climb changes them.
fn half_solved(seed: u32) -> IntSetup {
  (on, off) = (List.filled(5, 1), List.filled(5, 0))
  IntSetup { allowed: switches(10), seed, starts: [on + off, off + on, off + off] }
}

test "each start is climbed from in turn, before anything is drawn" (seed: u32) {
  setup = half_solved(seed)
  asked = setup.search(40, traps).asked
  expect asked[..3] == setup.starts
  for turn, start in setup.starts {
    climb = asked[3 + 10 * turn..13 + 10 * turn]
    expect climb.all(candidate => distance(candidate, start) == 1)
  }
}

fn distance(one: [Int], other: [Int]) -> Int {
  List.filled_by(one.size, at => at).count(at => one[at] != other[at])
}

// The starts and their climbs take 33 calls. Mixing finds both donors about five times in six.
test "the starts are mixed with each other, before anything is drawn" {
  scores = List.filled_by(60, seed => half_solved(u32(seed)).search(34, traps).outcome.score)
  expect scores.count(score => score == 10) >= 40
}

// With the larger budget, every start has been climbed from, and random climbs have begun.
test "what the starts have in common confirms no group" {
  seed = u32(each(1..4))
  var rng = random.new(seed + 100)
  starts =
    List.filled_by(100, _ => List.filled(2, rng.below(2)) + List.filled_by(38, _ => rng.below(2)))
  expect Set.of(starts).size == 100
  setup = IntSetup { allowed: switches(40), seed, direction: each(Direction.all), starts }
  search = setup.search(each(3_000, 20_000), _ => 0)
  expect search.asked[..100] == starts and search.outcome.confirmed_groups.is_empty()
}

type Values = Int where 1 <= it <= 30

// A test can't time a search, but every climb and every mixing draws random numbers. One of each
// draws a few hundred at most here. The last score may come from an earlier result, a start, a
// start's climb or a later round.
test "once every candidate has a score, a search does no more than finish its round" (
  values: Values,
  seed: u32,
) {
  var rng = random.stream(seed, 1)
  candidates = List.filled_by(values * values, at => [at / values, at % values].list())
  unscored = each(0, 1, rng.below(candidates.size + 1), candidates.size)
  setup = IntSetup {
    allowed: digits(2, values),
    seed,
    earlier: rng.sample(candidates, candidates.size - unscored).map(c => entry(c, rugged(c, seed))),
    starts: rng.sample(candidates, rng.below(candidates.size + 1)),
  }

  // A budget that's just enough stops the search at its last call.
  by_last_call = if unscored == 0 { 0 } else { numbers_drawn(setup, unscored) }
  expect 0 <= numbers_drawn(setup, unscored + 1) - by_last_call < 1_000
}

// How many random numbers it takes to score every candidate.
fn numbers_drawn(setup: IntSetup, budget: Int) -> Int {
  search = setup.search(budget, c => rugged(c, setup.seed), :from)
  expect search.outcome.ending == :all_scored
  var rng = random.new(setup.seed), drawn = 0
  while rng.next() != search.next_random { drawn += 1 }
  drawn
}

// Each gain only opens the way to the next.
fn leading_ones(candidate: [Int]) -> Int { candidate.find(0) else candidate.size }

test "climbing again from the answer finishes what a large budget left" {
  var setup = IntSetup { allowed: switches(100), direction: each(Direction.all) }
  var outcome = setup.search(100_000, leading_ones).outcome
  expect outcome.score == 62
  loop {
    setup.starts = [outcome.best]
    next = setup.search(101, leading_ones).outcome
    if next.score == outcome.score { break }
    outcome = next
  }

  expect outcome.score == 100
}
