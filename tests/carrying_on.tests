// The rules for records, earlier results and starts, on generated problems that use all three.
import linkage { Ending, Entry, Record }
import random { Rng }
import ./problems { Direction, Problem, Work }

// Most of the narrow problems run out of candidates, and the widest mix for a while.
type Width = Int where 0 <= it <= 24

// The earlier results have scores that no call would give them, and repeats. A few aren't allowed.
fn drawn_work(problem: Problem, edit rng: Rng) -> Work {
  pool = List.filled_by(20, _ => problem.allowed.map(values => values[rng.below(values.size)]))
  earlier = List.filled_by(rng.below(2) * rng.below(30), _ => {
    var candidate = copy pool[rng.below(pool.size)]
    if candidate.size > 0 and rng.below(4) == 0 {
      candidate[rng.below(candidate.size)] = rng.below(5)
    }

    Entry { candidate, score: rng.below(3 * candidate.size + 1) }
  })

  Work { earlier, starts: List.filled_by(rng.below(6), _ => pool[rng.below(pool.size)]) }
}

fn drawn_target(width: Int, edit rng: Rng) -> Int? {
  if rng.below(3) == 0 { rng.below(3 * width + 1) } else { none }
}

// The first entry for each candidate that's allowed.
fn counted(problem: Problem, entries: [Entry<Int, Int>]) -> List<Entry<Int, Int>> {
  var seen = Set<List<Int>>(), kept = List<Entry<Int, Int>>()
  for entry in entries {
    var is_allowed = true
    for at, value in entry.candidate { is_allowed = is_allowed and problem.allowed[at].has(value) }
    if is_allowed and seen.add(entry.candidate) { kept.push(entry) }
  }

  kept
}

test "every rule holds with earlier results and starts from anywhere" (
  width: Width,
  seed: u32,
  direction: Direction,
) {
  var rng = random.stream(seed, 1)
  problem = problems.scattered(width, rng.below(width + 1), seed)
  work = drawn_work(problem, edit rng)
  (budget, target) = (1 + rng.below(1 + rng.below(400)), drawn_target(width, edit rng))
  var record = Record { entries: work.earlier }
  search = problem.search_recorded(
    edit record,
    work.starts,
    direction,
    budget,
    target,
    c => problem.score(c),
  )
  expect search == problem.search_from(work, direction, budget, target, c => problem.score(c))

  (asked, outcome, sign) = (search.asked, search.outcome, direction.sign())
  paid = asked.map(c => Entry { candidate: c, score: problem.score(c) })
  expect record.entries == work.earlier + paid
  expect outcome.evaluations == asked.size and asked.size <= budget

  // Every call was about a new and allowed candidate, and the new starts came first.
  trusted = counted(problem, work.earlier)
  known = counted(problem, record.entries)
  expect known == trusted + paid
  new_starts =
    Set.of(work.starts).keys().filter(start => trusted.all(entry => entry.candidate != start))
  expect asked.starts_with(new_starts) or new_starts.starts_with(asked)

  expect record.best == known.max_by(entry => sign * entry.score)
  expect record.best == Entry { candidate: outcome.best, score: outcome.score }

  var candidates = 1
  for values in problem.allowed { candidates *= Set.of(values).size }
  hit = known.find_where(entry => target is some(wanted) and sign * entry.score >= sign * wanted)
  expected = match hit {
    some(at) => (Ending.target_reached, max(at + 1 - trusted.size, 0))
    none if candidates - trusted.size <= budget => (Ending.all_scored, candidates - trusted.size)
    none => (Ending.budget_spent, budget)
  }

  expect (outcome.ending, outcome.evaluations) == expected
}

test "with nothing to carry on from, it's a plain search" (
  width: Width,
  seed: u32,
  direction: Direction,
) {
  problem = problems.scattered(width, width, seed)
  expect problem.search_from(Work {}, direction, 500, none, c => problem.score(c))
    == problem.search(direction, 500, none, c => problem.score(c))
}
