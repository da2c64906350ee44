// The rules in NOTES.md, as a caller sees them.
import linkage { Ending, ScoreIsNan }
import random

type Digit = Int where 0 <= it <= 3
type Budget = Int where 1 <= it <= 400

// A position's values, which may repeat.
data Position { first: Digit, others: List<Digit> }
data Problem { positions: List<Position>, seed: u32 } where positions.size <= 7

fn Problem.allowed(self) -> List<List<Int>> {
  @positions.map(position => [Int(position.first)] + position.others.map(Int))
}

// A rugged score with many ties, which is a sum over each pair of neighbors.
fn Problem.score(self, candidate: [Int]) -> Int {
  var total = 0
  for at in 1..candidate.size {
    var rng = random.stream(@seed, 16 * at + 4 * candidate[at - 1] + candidate[at])
    total += rng.below(4)
  }

  total
}

test "every rule holds on any small problem" (
  problem: Problem,
  budget: Budget,
  target: Int?,
  is_maximizing: Bool,
) {
  allowed = problem.allowed()
  var asked = List<List<Int>>(), rng = random.new(problem.seed)
  outcome = if is_maximizing {
    linkage.maximize(allowed, budget, edit rng, c => logged_score(problem, c, edit asked), target)
  } else {
    linkage.minimize(allowed, budget, edit rng, c => logged_score(problem, c, edit asked), target)
  }

  expect outcome.evaluations == asked.size and asked.size <= budget
  expect Set.of(asked).size == asked.size
  for candidate in asked {
    expect candidate.size == allowed.size
    for at, value in candidate { expect allowed[at].has(value) }
  }

  sign = if is_maximizing { 1 } else { -1 }
  expect outcome.best == asked.max_by(candidate => sign * problem.score(candidate))
  expect outcome.score == problem.score(outcome.best)

  var candidates = 1
  for values in allowed { candidates *= Set.of(values).size }
  hit = asked.find_where(candidate => {
    score = problem.score(candidate)
    target is some(goal) and if is_maximizing { score >= goal } else { score <= goal }
  })

  expected = match hit {
    some(at) => (Ending.target_reached, at + 1)
    none if candidates <= budget => (Ending.all_scored, candidates)
    none => (Ending.budget_spent, Int(budget))
  }

  expect (outcome.ending, outcome.evaluations) == expected
  expect_sound_groups(outcome, allowed.size)
}

fn expect_sound_groups(outcome: linkage.Outcome<Int, Int>, width: Size) {
  grouped = outcome.groups.flatten()
  expect Set.of(grouped).size == grouped.size
  for group in outcome.groups {
    expect group.size >= 2 and group.is_sorted()
    expect outcome.tree.any(cluster => cluster.positions == group)
  }

  expect outcome.confirmed_groups.all(group => outcome.groups.has(group))
  expect outcome.tree.size == max(2 * width - 1, 0)
  for position in 0..width { expect outcome.tree[position].positions == [position] }
  expect outcome.tree.all(cluster => 0.0 <= cluster.strength <= 1.0)
}

fn logged_score(problem: Problem, candidate: [Int], edit asked: List<List<Int>>) -> Int {
  asked.push(candidate)
  problem.score(candidate)
}

fn bits(size: Size) -> List<List<Int>> { List.filled(size, [0, 1].list()) }

test "a flat score and a huge budget still come to an end" {
  var rng = random.new(1)
  outcome = linkage.maximize(bits(10), Int.max_value(), edit rng, _ => 0)
  expect outcome.ending == :all_scored and outcome.evaluations == 1024
}

test "a row with no positions has one candidate" {
  var rng = random.new(1)
  outcome = linkage.maximize(bits(0), 5, edit rng, _ => 3)
  expect outcome.best.is_empty() and outcome.evaluations == 1 and outcome.ending == :all_scored
}

test "the same seed gives the same search" (seed: u8) {
  problem = Problem { positions: [], seed }
  var first = random.new(seed), second = random.new(seed)
  expect linkage.maximize(bits(12), 200, edit first, c => problem.score(c))
    == linkage.maximize(bits(12), 200, edit second, c => problem.score(c))
}

test "values can be floats, and a score can be a tuple or infinite" {
  var rng = random.new(1)
  rates: List<List<F64>> = [[0.0, 0.5, 2.0], [0.1, 0.01]]
  outcome = linkage.minimize(rates, 50, edit rng, rate => (1.0 / rate[0], rate[1]))
  expect outcome.best == [2.0, 0.01] and outcome.score == (0.5, 0.01)
}

test "bad input is refused before anything is scored" {
  var rng = random.new(1), calls = 0
  nan = 0.0 / 0.0
  expect linkage.maximize(
    bits(2),
    each(0, -1),
    edit rng,
    _ => counted(edit calls),
  ) fails :budget_below_one
  expect linkage.maximize(bits(2), 9, edit rng, _ => counted(edit calls), nan) fails :target_is_nan
  expect linkage.maximize(
    bits(2) + [List<Int>()],
    9,
    edit rng,
    _ => counted(edit calls),
  ) fails :no_values(2)
  expect calls == 0
}

fn counted(edit calls: Int) -> F64 {
  calls += 1
  F64(calls)
}

data Overheated {}

test "a score that fails or is NaN ends the search at once" {
  var rng = random.new(1), calls = 0
  expect linkage.maximize(bits(9), 99, edit rng, _ => {
    if counted(edit calls) == 5.0 { fail Overheated {} }
    0
  }) fails Overheated {}

  expect calls == 5
  expect linkage.maximize(
    bits(9),
    99,
    edit rng,
    _ => 0.0 / (counted(edit calls) - 8.0),
  ) fails ScoreIsNan { evaluation: 3 }
  expect calls == 8
}
