// A search stalls just when its patience runs out.
import linkage { Ending, Entry, Outcome, Record }
import random
import ./helpers/generated { entries_that_count, rugged, scattered, with_earlier_and_starts }
import ./helpers/problems { digits, entry, next_call, switches, traps }
import ./helpers/setup { Direction, IntSetup, Way }

test "a flat score stalls once the patience has run out, even on the last of the budget" (
  seed: u32,
) {
  setup = IntSetup { allowed: switches(40), seed, direction: each(Direction.all), patience: 10 }
  (budget, evaluations, ending) =
    each((1_000, 11, Ending.stalled), (11, 11, Ending.stalled), (10, 10, Ending.budget_spent))
  search = setup.search(budget, _ => 0, each(Way.all))
  expect search.asked.size == evaluations and search.outcome.evaluations == evaluations
  expect search.outcome.ending == ending and search.outcome.best == search.asked[0]
}

test "a better score sets the count back, and a tie doesn't" {
  (patience, target, ending, evaluations, best, score) = each<(Int, Int?, Ending, Int, Int, Int)>(
    (2, none, Ending.stalled, 5, 2, 2),
    (3, none, Ending.stalled, 9, 5, 3),
    (4, some(9), Ending.target_reached, 10, 9, 9),
  )

  setup = IntSetup { allowed: switches(40), direction: each(Direction.all), target, patience }
  scores = [1, 1, 2, 0, 2, 3, 3, 1, 3, 9]
  var calls = 0
  search = setup.search(100, _ => scores[next_call(edit calls) - 1], each(Way.all))
  expect search.outcome.ending == ending and search.outcome.evaluations == evaluations
  expect search.outcome.best == search.asked[best] and search.outcome.score == score
}

test "scoring every candidate comes before stalling" (seed: u32) {
  (patience, evaluations, ending) = each((3, 4, Ending.all_scored), (2, 3, Ending.stalled))
  setup = IntSetup { allowed: switches(2), seed, direction: each(Direction.all), patience }
  outcome = setup.search(10, _ => 7, each(Way.all)).outcome
  expect outcome.evaluations == evaluations and outcome.ending == ending
}

test "ten traps stall partway through the search that they'd have without a patience" {
  (patience, evaluations, score) = each((2_000, 4_535, 50), (500, 1_138, 47))
  setup = IntSetup { allowed: switches(50), direction: each(Direction.all) }
  whole = setup.search(20_000, traps)
  search = setup.with_patience(patience).search(20_000, traps)
  expect search.outcome.ending == :stalled and search.outcome.evaluations == evaluations
  expect search.outcome.score == score and search.asked == whole.asked[..evaluations]
}

test "on ten traps, a patience of 500 seldom finds the best, and one of 3,000 does" {
  (patience, solved) = each((500, 1), (3_000, 20))
  scores = List.filled_by(20, seed => {
    IntSetup { allowed: switches(50), seed: u32(seed), patience }.search(
      20_000,
      traps,
    ).outcome.score
  })

  expect scores.count(score => score == 50) == solved
}

test "a start counts like any other score, and a repeat of one doesn't" (seed: u32) {
  starts: List<List<Int>> = [[1, 1, 0], [0, 0, 0], [0, 0, 0], [1, 0, 0], [1, 1, 1]]
  setup = IntSetup { allowed: switches(3), seed, direction: each(Direction.all), starts }
  search = setup.with_patience(2).search(8, c => c.sum())
  expect search.asked == [[1, 1, 0], [0, 0, 0], [1, 0, 0]] and search.outcome.ending == :stalled
  expect search.outcome.best == [1, 1, 0] and search.outcome.score == 2
}

// How many of the scores it takes for the patience to run out, if it does.
fn stalls_after(scores: [Int], patience: Int) -> Int? {
  for first in 1..=scores.size - patience {
    best = scores[..first].max() else panic("there's a first score")
    if scores[first..first + patience].all(score => score <= best) { return first + patience }
  }

  none
}

// The narrow problems run out of candidates, and keep coming back to those that they've scored.
type Width = Int where 0 <= it <= 24

test "a patience only cuts a search short, just where it runs out" (
  width: Width,
  seed: u32,
  direction: Direction,
) {
  var rng = random.stream(seed, 1), setup = scattered(width, width, seed, direction)
  setup.starts =
    List.filled_by(rng.below(4), _ => setup.allowed.map(values => values[rng.below(2)]))
  (budget, patience) = (1 + rng.below(800), 1 + rng.below(1 + rng.below(500)))
  setup.target = each(none, some(width + rng.below(width + 1)))
  whole = setup.search(budget, c => rugged(c, seed))
  search = setup.with_patience(patience).search(budget, c => rugged(c, seed))

  match stalls_after(whole.asked.map(c => rugged(c, seed)), patience) {
    none => expect search == whole
    some(evaluations) => {
      expect search.asked == whole.asked[..evaluations]

      // Its best, groups and tree are what a budget that ran out there would give.
      cut = setup.search(evaluations, c => rugged(c, seed)).outcome
      ending = if cut.ending == :budget_spent { Ending.stalled } else { cut.ending }
      expect search.outcome == Outcome { ..cut, ending }
    }
  }
}

// With a record.

test "parts that are each shorter than the patience stall where one search does" {
  setup = IntSetup { allowed: switches(50), direction: each(Direction.all), patience: 2_000 }
  whole = setup.search(20_000, traps)
  var record = Record<Int, Int> {}
  parts = List.filled_by(6, _ => setup.carry_on(edit record, 1_000, traps))
  expect parts.flat_map(part => part.asked) == whole.asked
  expect parts[4].outcome == Outcome { ..whole.outcome, evaluations: 535 }
  expect parts[5].outcome == Outcome { ..whole.outcome, evaluations: 0 }
}

test "a stalled search carries on with more patience, or with none" {
  setup = IntSetup { allowed: switches(50), patience: each(some(2_000), none) }
  whole = setup.search(6_000, traps)
  var record = Record<Int, Int> {}
  first = setup.with_patience(500).carry_on(edit record, 6_000, traps)
  expect first.outcome.ending == :stalled and record.entries.size == 1_138
  rest = setup.carry_on(edit record, 4_862, traps)
  expect first.asked + rest.asked == whole.asked
  expect rest.outcome == Outcome { ..whole.outcome, evaluations: rest.asked.size }
}

// The best came at 2,535. One search with a patience of 500 would have stalled at 1,138.
test "a smaller patience than before only counts the scores since the record's best" {
  (patience, evaluations) = each((500, 35), (465, 0), (10, 0))
  setup = IntSetup { allowed: switches(50) }
  var record = Record<Int, Int> {}
  _ = setup.carry_on(edit record, 3_000, traps)
  rest = setup.with_patience(patience).carry_on(edit record, 3_000, traps)
  expect rest.outcome.ending == :stalled and rest.outcome.evaluations == evaluations
  expect rest.outcome.score == 50
}

test "a record carries on in its own order, and stalls at once if it's sorted best first" {
  (is_sorted, evaluations, score) = each((false, 1_297, 49), (true, 0, 47))
  setup = IntSetup { allowed: switches(50), direction: each(Direction.all) }
  var record = Record<Int, Int> {}
  first = setup.with_patience(500).carry_on(edit record, 20_000, traps)
  expect first.outcome.evaluations == 1_138 and first.outcome.score == 47

  if is_sorted { record.entries.sort_by(result => -result.score) }
  rest = setup.with_patience(1_000).carry_on(edit record, 20_000, traps)
  expect rest.outcome.ending == :stalled and rest.outcome.evaluations == evaluations
  expect rest.outcome.score == score
}

// With earlier results from elsewhere.

test "results that the search doesn't come to set the score to beat, and use no patience" {
  first = IntSetup { allowed: switches(50), direction: each(Direction.all) }
  var record = Record<Int, Int> {}
  _ = first.carry_on(edit record, 4_000, traps)
  outcome = IntSetup { ..first, seed: 2, patience: 100 }.carry_on(edit record, 4_000, traps).outcome
  expect outcome.ending == :stalled and outcome.evaluations == 100 and outcome.score == 50
}

test "with a shared start, results from another seed can use up the whole patience" {
  (count, evaluations) = each((1, 0), (0, 200))
  starts = List.filled(count, List.filled(200, 0))
  first = IntSetup { allowed: switches(200), direction: each(Direction.all), starts }
  var record = Record<Int, Int> {}
  _ = first.carry_on(edit record, 300, traps)
  second = IntSetup { ..first, seed: 2, patience: 200 }
  outcome = second.carry_on(edit record, 20_000, traps).outcome
  expect outcome.ending == :stalled and outcome.evaluations == evaluations
}

test "a shared start can't use up a patience that has the number of earlier results added" {
  starts = List.filled(1, List.filled(200, 0))
  first = IntSetup { allowed: switches(200), direction: each(Direction.all), starts }
  var record = Record<Int, Int> {}
  expect first.carry_on(edit record, 300, traps).outcome.score == 160

  (patience, evaluations, score) = each((200, 0, 160), (500, 1_312, 167))
  outcome = IntSetup { ..first, seed: 2, patience }.carry_on(edit record, 20_000, traps).outcome
  expect outcome.ending == :stalled and outcome.evaluations == evaluations
  expect outcome.score == score
}

test "a good result from elsewhere can stall a search that would have done better alone" {
  good = entry(List.filled(45, 1) + List.filled(5, 0), 49)
  (earlier, score) = each((List<Entry<Int, Int>>(), 50), ([good].list(), 49))
  setup = IntSetup { allowed: switches(50), patience: 2_000, earlier }
  outcome = setup.search(20_000, traps, :from).outcome
  expect outcome.ending == :stalled and outcome.score == score
}

// Row n has only switch n on, of 40.
fn single_switches(count: Size) -> List<List<Int>> {
  List.filled_by(count, at => List.filled_by(40, position => Int(position == at)))
}

test "an earlier result counts once, when the search comes to it, if it's listed after the best" {
  rows = single_switches(6)
  (starts, evaluations) =
    each<(List<Int>, Int)>(([], 3), ([0, 1], 3), ([2], 2), ([2, 2, 3], 1), ([4, 2, 3, 5], 1))
  setup = IntSetup {
    allowed: switches(40),
    direction: each(Direction.all),
    patience: 3,
    earlier: [(0, 1), (1, 5), (2, 5), (3, 0), (2, 9)].map(((at, score)) => entry(rows[at], score)),
    starts: starts.map(at => rows[at]),
  }

  outcome = setup.search(100, _ => 4).outcome
  expect outcome.ending == :stalled and outcome.evaluations == evaluations
  expect outcome.best == rows[1]
}

test "the order of the starts decides whether earlier results or calls use up the patience" {
  (listed, starts, asked) = each<(List<Int>, List<Int>, List<Int>)>(
    ([0, 1, 2], [1, 2, 3, 4], []),
    ([0, 1, 2], [3, 4, 1, 2], [3, 4]),
    ([0, 1, 2], [1, 3, 4], [3]),
    ([1, 2, 0], [1, 2, 3, 4], [3, 4]),  // The best is last, so the others never count.
  )

  setup = IntSetup {
    allowed: digits(1, 10),
    direction: each(Direction.all),
    patience: 2,
    earlier: listed.map(value => entry([value], Int(value == 0))),
    starts: starts.map(value => [value].list()),
  }

  search = setup.search(100, _ => 0, each(Way.from, Way.recorded))
  expect search.asked == asked.map(value => [value].list()) and search.outcome.ending == :stalled
  expect search.outcome.best == [0] and search.outcome.score == 1
}

test "however many earlier results there are, taking them in uses no patience" {
  earlier = List.filled_by(each(51, 150_001), number => {
    entry(List.filled_by(40, position => (number >> position) & 1), Int(number == 0))
  })

  setup = IntSetup { allowed: switches(40), direction: each(Direction.all), patience: 10, earlier }
  outcome = setup.search(1_000, _ => 0, each(Way.from, Way.recorded)).outcome
  expect outcome.ending == :stalled and outcome.evaluations == 10
  expect outcome.best == earlier[0].candidate and outcome.score == 1
}

test "once a new score is the best, no earlier result counts" {
  starts = single_switches(4)
  earlier = starts[1..].map(candidate => entry(candidate, 0))
  setup = IntSetup { allowed: switches(40), patience: 2, earlier, starts }
  outcome = setup.search(100, _ => 1).outcome
  expect outcome.ending == :stalled and outcome.evaluations == 3
}

test "a start that can't be afforded is a spent budget, and the next part scores it" {
  starts: List<List<Int>> = [[1, 0, 0], [1, 1, 1], [0, 0, 0]]
  setup = IntSetup { allowed: switches(3), direction: each(Direction.all), patience: 2, starts }
  var record = Record { entries: [entry([1, 1, 0], 2), entry([0, 0, 0], 0)] }
  first = setup.carry_on(edit record, 1, c => c.sum())
  expect first.asked == [[1, 0, 0]] and first.outcome.ending == :budget_spent
  expect first.outcome.best == [1, 1, 0] and first.outcome.score == 2

  next = setup.carry_on(edit record, 1, c => c.sum())
  expect next.asked == [[1, 1, 1]]
  expect next.outcome.best == [1, 1, 1] and next.outcome.score == 3
}

test "a start with an earlier result counts unless it comes after one that can't be afforded" {
  (unknown, known) = ([0, 0, 1].list(), [1, 1, 0].list())
  (second, third, budget, ending) = each(
    (unknown, known, 1, Ending.budget_spent),
    (known, unknown, 1, Ending.stalled),
    (known, unknown, 10, Ending.stalled),
  )

  setup = IntSetup {
    allowed: switches(3),
    direction: each(Direction.all),
    patience: 2,
    earlier: [entry([1, 1, 1], 5), entry(known, 0)],
    starts: [[0, 0, 0], second, third],
  }

  search = setup.search(budget, _ => 0)
  expect search.asked == [[0, 0, 0]] and search.outcome.ending == ending
}

// Few candidates have an earlier result by chance unless the problem is narrow.
type FewPositions = Int where 1 <= it <= 8

// Each budget is tried, so that one runs out at every step of the starts, the climbs and the
// mixing.
test "a search that has stalled is the same with any larger budget" (
  width: FewPositions,
  seed: u32,
  direction: Direction,
) {
  var rng = random.stream(seed, 1)
  setup = with_earlier_and_starts(scattered(width, width, seed, direction), edit rng)
    .with_patience(each(2, 3, 5, 8, 20))
  unlimited = setup.search(Int.max_value(), c => rugged(c, seed))
  for budget in 1..=unlimited.asked.size + 1 {
    search = setup.search(budget, c => rugged(c, seed))
    if search.outcome.ending == :stalled or budget > unlimited.asked.size {
      expect search == unlimited
    }
  }
}

// Earlier results don't steer a search. So one that's told their scores by its calls instead, and
// has no patience, shows the order in which it comes to each candidate.
test "earlier results use up a patience as a plain count says" (
  width: FewPositions,
  seed: u32,
  direction: Direction,
) {
  var rng = random.stream(seed, 1)
  setup = with_earlier_and_starts(scattered(width, width, seed, direction), edit rng)
  patience = each(2, 3, 5, 8, 20)
  trusted = entries_that_count(setup.earlier, setup.allowed)
  course = IntSetup { ..setup, earlier: [] }.search(500, c => {
    trusted.first_where(result => result.candidate == c)?.score else rugged(c, seed)
  }).asked

  var best = trusted.map(result => result.score).max(), waited = 0, calls = List<List<Int>>()
  var counting = copy trusted[(trusted.find_max_by(result => result.score) else -1) + 1..]
  for candidate in course {
    if waited == patience { break }
    if trusted.any(result => result.candidate == candidate) {
      waited += counting.count(result => result.candidate == candidate)
      continue
    }

    calls.push(candidate)
    score = rugged(candidate, seed)
    if best is some(known) and score <= known {
      waited += 1
    } else {
      best = score
      waited = 0
      counting.clear()
    }
  }

  search = setup.with_patience(patience).search(500, c => rugged(c, seed))
  expect search.asked == calls
  expect search.outcome.ending == :all_scored or waited == patience
}
