// Checks whole searches on generated problems, by each call that can make them. checked_search has
// the rules in NOTES.md on the budget, repeats, allowed values, the best, the groups and the
// record, and the endings of a search with no patience. The other rules have files of their own,
// apart from copying a group, which a caller can't see and src/moves.tests tries.
import linkage { Cluster, Ending, Outcome, Record }
import random
import ./helpers/generated {
  drawn_target, entries_that_count, rugged, scattered, with_earlier_and_starts,
}
import ./helpers/problems { entry, switches }
import ./helpers/setup { Direction, IntSetup, Search }

type Digit = Int where 0 <= it <= 3
type Budget = Int where 1 <= it <= 400
type Width = Int where 8 <= it <= 100

// A position's values, which may repeat.
data Position { first: Digit, others: List<Digit> }
type FewPositions = List<Position> where it.size <= 7

test "every rule holds on any small problem" (
  positions: FewPositions,
  seed: u32,
  budget: Budget,
  target: Int?,
  direction: Direction,
) {
  allowed = positions.map(position => [Int(position.first)] + position.others.map(Int))
  _ = checked_search(IntSetup { allowed, seed, direction, target }, budget)
}

// These have the budget to climb a few times and mix, and the widest need more than a word for a
// key.
test "every rule holds on a wide problem, and a target only cuts its search short" (
  width: Width,
  seed: u32,
  direction: Direction,
) {
  var rng = random.new(seed), setup = scattered(width, width, seed, direction)
  budget = width * (5 + rng.below(15))
  whole = checked_search(setup, budget)

  // A generated Int would seldom be near the scores that occur.
  setup.target = rugged(whole.asked[rng.below(whole.asked.size)], seed) + rng.below(3) - 1
  expect whole.asked.starts_with(checked_search(setup, budget).asked)
}

// Most of the narrow problems run out of candidates, and the widest mix for a while.
type Narrow = Int where 0 <= it <= 24

test "every rule holds with earlier results and starts from anywhere" (
  width: Narrow,
  seed: u32,
  direction: Direction,
) {
  var rng = random.stream(seed, 1)
  var setup = scattered(width, rng.below(width + 1), seed, direction)
  setup = with_earlier_and_starts(setup, edit rng)
  budget = 1 + rng.below(1 + rng.below(400))
  setup.target = drawn_target(width, edit rng)
  _ = checked_search(setup, budget)
}

test "with nothing to carry on from, it's a plain search" (
  width: Narrow,
  seed: u32,
  direction: Direction,
) {
  setup = scattered(width, width, seed, direction)
  expect setup.search(500, c => rugged(c, seed), :from)
    == setup.search(500, c => rugged(c, seed), :plain)
}

test "it's :all_scored just when the budget covers every candidate, and then none is better" (
  width: Width,
  seed: u32,
  direction: Direction,
) {
  setup = scattered(width, 6, seed, direction)
  candidates = every_candidate(setup.allowed)
  budget = each(max(candidates.size - 1, 1), candidates.size, Int.max_value())
  search = checked_search(setup, budget)
  expect (search.outcome.ending == :all_scored) == (budget >= candidates.size)
  if search.outcome.ending == :all_scored {
    expect search.asked.sorted() == candidates.sorted()
    expect search.outcome.score == candidates.map(c => rugged(c, seed)).max()
  }
}

fn every_candidate(allowed: [List<Int>]) -> List<List<Int>> {
  var prefixes: List<List<Int>> = [[]]
  for values in allowed {
    prefixes = prefixes.flat_map(prefix => Set.of(values).map(value => prefix + [value]))
  }

  prefixes
}

test "a flat score and a huge budget still come to an end" {
  outcome = IntSetup { allowed: switches(10) }.search(Int.max_value(), _ => 0).outcome
  expect outcome.ending == :all_scored and outcome.evaluations == 1024
}

// Runs a search with the rugged score, and expects it to keep the rules.
fn checked_search(setup: IntSetup, budget: Int) -> Search<Int, Int> {
  (allowed, seed) = (setup.allowed, setup.seed)
  var record = Record { entries: setup.earlier }
  search = setup.carry_on(edit record, budget, c => rugged(c, seed))
  expect search == setup.search(budget, c => rugged(c, seed), :from)
  if setup.earlier.is_empty() and setup.starts.is_empty() {
    expect search == setup.search(budget, c => rugged(c, seed), :plain)
  }

  (asked, outcome) = (search.asked, search.outcome)
  paid = asked.map(c => entry(c, rugged(c, seed)))
  expect record.entries == setup.earlier + paid
  expect outcome.evaluations == asked.size and asked.size <= budget

  // Every call was about a new and allowed candidate, and the new starts came first.
  trusted = entries_that_count(setup.earlier, allowed)
  known = entries_that_count(record.entries, allowed)
  expect known == trusted + paid and asked.all(candidate => candidate.size == allowed.size)
  new_starts =
    Set.of(setup.starts).keys().filter(start => trusted.all(result => result.candidate != start))
  expect asked.starts_with(new_starts) or new_starts.starts_with(asked)

  expect record.best == known.max_by(result => result.score)
  expect record.best == entry(outcome.best, outcome.score)

  // This is none if there are more than an Int can count.
  var candidates: Int? = 1
  for values in allowed { candidates = candidates?.checked_mul(Set.of(values).size) }
  unscored = candidates.map(count => count - trusted.size)
  hit = known.find_where(result => setup.target is some(wanted) and result.score >= wanted)
  expected = match hit {
    some(at) => (Ending.target_reached, max(at + 1 - trusted.size, 0))
    none if unscored is some(count) and count <= budget => (Ending.all_scored, count)
    none => (Ending.budget_spent, budget)
  }

  expect (outcome.ending, outcome.evaluations) == expected
  expect_sound_groups(outcome, allowed.size)
  search
}

fn expect_sound_groups(outcome: Outcome<Int, Int>, width: Size) {
  grouped = outcome.groups.flatten()
  expect Set.of(grouped).size == grouped.size
  for group in outcome.groups {
    expect group.size >= 2 and group.is_sorted()
    expect outcome.tree.any(cluster => cluster.positions == group)
  }

  expect outcome.confirmed_groups.all(group => outcome.groups.has(group))
  expect outcome.tree.size == max(2 * width - 1, 0)
  for position in 0..width {
    expect outcome.tree[position] == Cluster { positions: [position] }
  }

  // Each cluster but the last is a part of exactly one join.
  var used = List<Int>()
  for place in width..outcome.tree.size {
    (left, right) = outcome.tree[place].parts else panic("a join has parts")
    expect left < place and right < place
    expect outcome.tree[place].positions
      == (outcome.tree[left].positions + outcome.tree[right].positions).sorted()
    used.extend([left, right])
  }

  expect used.sorted() == List.filled_by(max(outcome.tree.size - 1, 0), place => place)
  expect outcome.tree.all(cluster => 0.0 <= cluster.strength <= 1.0)
}
