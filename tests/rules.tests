// The rules in NOTES.md, as a caller sees them.
import linkage { Cluster, Ending, ScoreIsNan }
import random
import ./problems { Direction, Problem, Search }

type Digit = Int where 0 <= it <= 3
type Budget = Int where 1 <= it <= 400
type Width = Int where 8 <= it <= 100

// A position's values, which may repeat.
data Position { first: Digit, others: List<Digit> }
type FewPositions = List<Position> where it.size <= 7

test "every rule holds on any small problem" (
  positions: FewPositions,
  seed: u32,
  budget: Budget,
  target: Int?,
  direction: Direction,
) {
  allowed = positions.map(position => [Int(position.first)] + position.others.map(Int))
  _ = checked_search(Problem { allowed, seed }, direction, budget, target)
}

// These have the budget to climb a few times and mix, and the widest need more than a word for a
// key.
test "every rule holds on a wide problem, and a target only cuts its search short" (
  width: Width,
  seed: u32,
  direction: Direction,
) {
  var rng = random.new(seed)
  problem = problems.scattered(width, width, seed)
  budget = width * (5 + rng.below(15))
  whole = checked_search(problem, direction, budget, none)

  // A generated Int would seldom be near the scores that occur.
  target = problem.score(whole.asked[rng.below(whole.asked.size)]) + rng.below(3) - 1
  expect whole.asked.starts_with(checked_search(problem, direction, budget, target).asked)
}

test "it's :all_scored just when the budget covers every candidate, and then none is better" (
  width: Width,
  seed: u32,
  direction: Direction,
) {
  problem = problems.scattered(width, 6, seed)
  candidates = every_candidate(problem.allowed)
  budget = each(max(candidates.size - 1, 1), candidates.size, Int.max_value())
  search = checked_search(problem, direction, budget, none)
  expect (search.outcome.ending == :all_scored) == (budget >= candidates.size)
  if search.outcome.ending == :all_scored {
    scores = candidates.map(candidate => problem.score(candidate))
    expect search.asked.sorted() == candidates.sorted()
    expect search.outcome.score == if direction == :maximize { scores.max() } else { scores.min() }
  }
}

fn every_candidate(allowed: [List<Int>]) -> List<List<Int>> {
  var prefixes: List<List<Int>> = [[]]
  for values in allowed {
    prefixes = prefixes.flat_map(prefix => Set.of(values).map(value => prefix + [value]))
  }

  prefixes
}

// Runs a search, and expects it to keep every rule.
fn checked_search(problem: Problem, direction: Direction, budget: Int, target: Int?) -> Search {
  search = problem.search(direction, budget, target, candidate => problem.score(candidate))
  (allowed, asked, outcome) = (problem.allowed, search.asked, search.outcome)
  expect outcome.evaluations == asked.size and asked.size <= budget
  expect Set.of(asked).size == asked.size
  for candidate in asked {
    expect candidate.size == allowed.size
    for at, value in candidate { expect allowed[at].has(value) }
  }

  sign = if direction == :maximize { 1 } else { -1 }
  expect outcome.best == asked.max_by(candidate => sign * problem.score(candidate))
  expect outcome.score == problem.score(outcome.best)

  // This is none if there are more than an Int can count.
  var candidates: Int? = 1
  for values in allowed { candidates = candidates?.checked_mul(Set.of(values).size) }
  hit = asked.find_where(candidate => {
    score = problem.score(candidate)
    target is some(goal) and if direction == :maximize { score >= goal } else { score <= goal }
  })

  expected = match hit {
    some(at) => (Ending.target_reached, at + 1)
    none if candidates is some(count) and count <= budget => (Ending.all_scored, count)
    none => (Ending.budget_spent, budget)
  }

  expect (outcome.ending, outcome.evaluations) == expected
  expect_sound_groups(outcome, allowed.size)
  search
}

fn expect_sound_groups(outcome: linkage.Outcome<Int, Int>, width: Size) {
  grouped = outcome.groups.flatten()
  expect Set.of(grouped).size == grouped.size
  for group in outcome.groups {
    expect group.size >= 2 and group.is_sorted()
    expect outcome.tree.any(cluster => cluster.positions == group)
  }

  expect outcome.confirmed_groups.all(group => outcome.groups.has(group))
  expect outcome.tree.size == max(2 * width - 1, 0)
  for position in 0..width {
    expect outcome.tree[position] == Cluster { positions: [position] }
  }

  // Each cluster but the last is a part of exactly one join.
  var used = List<Int>()
  for place in width..outcome.tree.size {
    (left, right) = outcome.tree[place].parts else panic("a join has parts")
    expect left < place and right < place
    expect outcome.tree[place].positions
      == (outcome.tree[left].positions + outcome.tree[right].positions).sorted()
    used.extend([left, right])
  }

  expect used.sorted() == List.filled_by(max(outcome.tree.size - 1, 0), place => place)
  expect outcome.tree.all(cluster => 0.0 <= cluster.strength <= 1.0)
}

fn bits(size: Size) -> List<List<Int>> { List.filled(size, [0, 1].list()) }

test "a flat score and a huge budget still come to an end" {
  var rng = random.new(1)
  outcome = linkage.maximize(bits(10), Int.max_value(), edit rng, _ => 0)
  expect outcome.ending == :all_scored and outcome.evaluations == 1024
}

test "a row with no positions has one candidate" {
  var rng = random.new(1)
  outcome = linkage.maximize(bits(0), 5, edit rng, _ => 3)
  expect outcome.best.is_empty() and outcome.evaluations == 1 and outcome.ending == :all_scored
}

test "the same seed gives the same search" (seed: u8) {
  problem = Problem { allowed: bits(12), seed }
  var first = random.new(seed), second = random.new(seed)
  expect linkage.maximize(bits(12), 200, edit first, c => problem.score(c))
    == linkage.maximize(bits(12), 200, edit second, c => problem.score(c))
}

test "values can be floats, and a score can be a tuple or infinite" {
  var rng = random.new(1)
  rates: List<List<F64>> = [[0.0, 0.5, 2.0], [0.1, 0.01]]
  outcome = linkage.minimize(rates, 50, edit rng, rate => (1.0 / rate[0], rate[1]))
  expect outcome.best == [2.0, 0.01] and outcome.score == (0.5, 0.01)
}

test "bad input is refused before anything is scored" {
  var rng = random.new(1), calls = 0
  nan = 0.0 / 0.0
  expect linkage.maximize(
    bits(2),
    each(0, -1),
    edit rng,
    _ => counted(edit calls),
  ) fails :budget_below_one
  expect linkage.maximize(bits(2), 9, edit rng, _ => counted(edit calls), nan) fails :target_is_nan
  expect linkage.maximize(
    bits(2) + [List<Int>()],
    9,
    edit rng,
    _ => counted(edit calls),
  ) fails :no_values(2)
  expect calls == 0
}

fn counted(edit calls: Int) -> F64 {
  calls += 1
  F64(calls)
}

data Overheated {}

test "a score that fails or is NaN ends the search at once" {
  var rng = random.new(1), calls = 0
  expect linkage.maximize(bits(9), 99, edit rng, _ => {
    if counted(edit calls) == 5.0 { fail Overheated {} }
    0
  }) fails Overheated {}

  expect calls == 5
  expect linkage.maximize(
    bits(9),
    99,
    edit rng,
    _ => 0.0 / (counted(edit calls) - 8.0),
  ) fails ScoreIsNan { evaluation: 3 }
  expect calls == 8
}
