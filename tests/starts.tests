// A search that's given candidates to begin from.
import linkage { Entry, InvalidEntry }
import random { Rng }
import ./problems { Direction, Problem, Work, switches, traps }

test "a start is scored first, and one climb from it sets the switches that count alone" (
  seed: u32,
  direction: Direction,
) {
  sign = direction.sign()
  start = List.filled(45, 1) + List.filled(5, 0)
  (budget, best, score) = each((1, start, 45), (51, List.filled(50, 1), 50))
  search = switches(50, seed).search_from(Work { starts: [start] }, direction, budget, none, c => {
    sign * (traps(c[..45]) + c[45..].sum())
  })

  expect search.outcome.best == best and search.outcome.score == sign * score
}

test "a start costs nothing if it's a repeat or an earlier result" (
  seed: u32,
  direction: Direction,
) {
  sign = direction.sign()
  work = Work {
    earlier: [
      Entry { candidate: [0, 0], score: sign },
      Entry { candidate: [1, 1], score: 7 * sign },
      Entry { candidate: [1, 1], score: 9 * sign },
    ],
    starts: [[1, 1], [1, 0], [1, 0]],
  }

  expect switches(2, seed).search_from(work, direction, 10, none, _ => 7 * sign).asked
    == [[1, 0], [0, 1]]
}

test "a repeated start isn't climbed from again" (seed: u32) {
  (one, other) = ([0, 1].repeat(10), [1, 0].repeat(10))
  problem = switches(20, seed)
  expect problem.search_from(Work { starts: [one, other, one] }, :maximize, 200, none, traps)
    == problem.search_from(Work { starts: [one, other] }, :maximize, 200, none, traps)
}

test "the budget or the target can stop a search among its starts" {
  work = Work { starts: [[0, 0, 0], [0, 1, 1], [1, 1, 1]] }
  (budget, target) = each((2, none), (9, some(2)))
  search = switches(3, 1).search_from(work, :maximize, budget, target, c => c.sum())
  expect search.asked == work.starts[..2] and search.outcome.best == [0, 1, 1]
}

// Each of their two traps is solved or at its false peak, so no climb changes these.
fn half_solved() -> Work {
  (on, off) = (List.filled(5, 1), List.filled(5, 0))
  Work { starts: [on + off, off + on, off + off] }
}

test "each start is climbed from in turn, before anything is drawn" (seed: u32) {
  work = half_solved()
  asked = switches(10, seed).search_from(work, :maximize, 40, none, traps).asked
  expect asked[..3] == work.starts
  for turn, start in work.starts {
    climb = asked[3 + 10 * turn..13 + 10 * turn]
    expect climb.all(candidate => distance(candidate, start) == 1)
  }
}

// The starts and their climbs take 33 calls. Mixing finds both donors about five times in six.
test "the starts are mixed with each other, before anything is drawn" {
  scores = List.filled_by(60, seed => {
    switches(10, u32(seed)).search_from(half_solved(), :maximize, 34, none, traps).outcome.score
  })

  expect scores.count(score => score == 10) >= 40
}

fn distance(one: [Int], other: [Int]) -> Int {
  List.filled_by(one.size, at => at).count(at => one[at] != other[at])
}

// With the larger budget, every start has been climbed from, and random climbs have begun.
test "what the starts have in common confirms no group" {
  seed = u32(each(1..4))
  var rng = random.new(seed + 100)
  starts =
    List.filled_by(100, _ => List.filled(2, rng.below(2)) + List.filled_by(38, _ => rng.below(2)))
  expect Set.of(starts).size == 100
  search = switches(40, seed)
    .search_from(Work { starts }, each(Direction.all), each(3_000, 20_000), none, _ => 0)
  expect search.asked[..100] == starts and search.outcome.confirmed_groups.is_empty()
}

test "a bad start is refused by its index, before anything is scored" {
  (start, expected) = each(
    ([1, 1].list(), InvalidEntry.start_is_not_allowed(1)),
    ([0, 2].list(), InvalidEntry.start_is_not_allowed(1)),
    ([0].list(), InvalidEntry.start_has_wrong_length(1)),
    ([0, 0, 0].list(), InvalidEntry.start_has_wrong_length(1)),
  )

  allowed: List<List<Int>> = [[0], [0, 1]]
  var rng = random.new(1)
  _ = match each(Direction.all) {
    :maximize => linkage.maximize_from(allowed, 1, edit rng, unused, starts: [[0, 1], start])
    :minimize => linkage.minimize_from(allowed, 1, edit rng, unused, starts: [[0, 1], start])
  } catch InvalidEntry(problem) {
    expect problem == expected and "{problem}".starts_with("the start at index 1 has")
    return
  }

  expect false
}

fn unused(_candidate: [Int]) -> Int { panic("nothing should be scored") }

type Values = Int where 1 <= it <= 30

// A test can't time a search, but every climb and every mixing draws random numbers. One of each
// draws a few hundred at most here. The last score may come from an earlier result, a start, a
// start's climb or a later round.
test "once every candidate has a score, a search does no more than finish its round" (
  values: Values,
  seed: u32,
) {
  var rng = random.stream(seed, 1)
  problem = Problem { allowed: List.filled(2, List.filled_by(values, value => value)), seed }
  candidates = List.filled_by(values * values, at => [at / values, at % values].list())
  unscored = each(0, 1, rng.below(candidates.size + 1), candidates.size)
  work = Work {
    earlier: rng.sample(candidates, candidates.size - unscored)
      .map(candidate => Entry { candidate, score: problem.score(candidate) }),
    starts: rng.sample(candidates, rng.below(candidates.size + 1)),
  }

  // A budget that's just enough stops the search at its last call.
  var at_last_call = if unscored == 0 {
    random.new(seed)
  } else {
    rng_after(problem, work, unscored)
  }

  var at_end = rng_after(problem, work, unscored + 1)
  expect List.filled_by(1_000, _ => at_last_call.next()).has(at_end.next())
}

fn rng_after(problem: Problem, work: Work, budget: Int) -> Rng {
  var rng = random.new(problem.seed)
  outcome = linkage.maximize_from(
    problem.allowed,
    budget,
    edit rng,
    c => problem.score(c),
    earlier: work.earlier,
    starts: work.starts,
  )

  expect outcome.ending == :all_scored
  rng
}

// Each gain only opens the way to the next.
fn leading_ones(candidate: [Int]) -> Int { candidate.find(0) else candidate.size }

test "climbing again from the answer finishes what a large budget left" {
  direction = each(Direction.all)
  (problem, sign) = (switches(100, 1), direction.sign())
  var outcome = problem.search(direction, 100_000, none, c => sign * leading_ones(c)).outcome
  expect outcome.score == 62 * sign
  loop {
    work = Work { starts: [outcome.best] }
    next = problem.search_from(work, direction, 101, none, c => sign * leading_ones(c)).outcome
    if next.score == outcome.score { break }
    outcome = next
  }

  expect outcome.score == 100 * sign
}
