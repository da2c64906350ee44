// A search that stops when it has stopped improving.
import linkage { Ending, Entry, InvalidLimit, Outcome, Record }
import random
import ./helpers/problems as shared
import ./helpers/setup { IntSetup }
import ./problems { Direction, Problem, Search, Work, switches, traps }

type Way = plain | from | recorded

// Searches with no earlier results or starts, so every way should give the same.
fn Way.search(
  self,
  problem: Problem,
  direction: Direction,
  budget: Int,
  target: Int?,
  score: fn([Int]) -> Int,
) -> Search {
  var record = Record<Int, Int> {}
  match self {
    :plain => problem.search(direction, budget, target, score)
    :from => problem.search_from(Work {}, direction, budget, target, score)
    :recorded => problem.search_recorded(edit record, [], direction, budget, target, score)
  }
}

test "a flat score stalls once the patience has run out, even on the last of the budget" (
  seed: u32,
) {
  (way, direction) = (each(Way.all), each(Direction.all))
  (budget, evaluations, ending) =
    each((1_000, 11, Ending.stalled), (11, 11, Ending.stalled), (10, 10, Ending.budget_spent))
  search = way.search(switches(40, seed).with_patience(10), direction, budget, none, _ => 0)
  expect search.asked.size == evaluations and search.outcome.evaluations == evaluations
  expect search.outcome.ending == ending and search.outcome.best == search.asked[0]
}

test "a better score sets the count back, and a tie doesn't" {
  (way, direction) = (each(Way.all), each(Direction.all))
  (patience, target, ending, evaluations, best, score) = each<(Int, Int?, Ending, Int, Int, Int)>(
    (2, none, Ending.stalled, 5, 2, 2),
    (3, none, Ending.stalled, 9, 5, 3),
    (4, some(9), Ending.target_reached, 10, 9, 9),
  )

  (problem, sign) = (switches(40, 1).with_patience(patience), direction.sign())
  var calls = 0
  search = way.search(problem, direction, 100, target.map(wanted => sign * wanted), _ => {
    calls += 1
    sign * [1, 1, 2, 0, 2, 3, 3, 1, 3, 9][calls - 1]
  })

  expect search.outcome.ending == ending and search.outcome.evaluations == evaluations
  expect search.outcome.best == search.asked[best] and search.outcome.score == sign * score
}

test "scoring every candidate comes before stalling" (seed: u32) {
  (way, direction) = (each(Way.all), each(Direction.all))
  (patience, evaluations, ending) = each((3, 4, Ending.all_scored), (2, 3, Ending.stalled))
  problem = switches(2, seed).with_patience(patience)
  outcome = way.search(problem, direction, 10, none, _ => 7 * direction.sign()).outcome
  expect outcome.evaluations == evaluations and outcome.ending == ending
}

test "ten traps stall partway through the search that they'd have without a patience" {
  direction = each(Direction.all)
  (patience, evaluations, score) = each((2_000, 4_535, 50), (500, 1_138, 47))
  (problem, sign) = (switches(50, 1), direction.sign())
  whole = problem.search(direction, 20_000, none, c => sign * traps(c))
  search = problem.with_patience(patience).search(direction, 20_000, none, c => sign * traps(c))
  expect search.outcome.ending == :stalled and search.outcome.evaluations == evaluations
  expect search.outcome.score == sign * score and search.asked == whole.asked[..evaluations]
}

test "on ten traps, a patience of 500 seldom finds the best, and one of 3,000 does" {
  (patience, solved) = each((500, 1), (3_000, 20))
  scores = List.filled_by(20, seed => {
    switches(50, u32(seed))
      .with_patience(patience)
      .search(:maximize, 20_000, none, traps).outcome.score
  })

  expect scores.count(score => score == 50) == solved
}

test "a start counts like any other score, and a repeat of one doesn't" (seed: u32) {
  direction = each(Direction.all)
  (problem, sign) = (switches(3, seed).with_patience(2), direction.sign())
  work = Work { starts: [[1, 1, 0], [0, 0, 0], [0, 0, 0], [1, 0, 0], [1, 1, 1]] }
  search = problem.search_from(work, direction, 8, none, c => sign * c.sum())
  expect search.asked == [[1, 1, 0], [0, 0, 0], [1, 0, 0]] and search.outcome.ending == :stalled
  expect search.outcome.best == [1, 1, 0] and search.outcome.score == 2 * sign
}

test "a patience below 1 is refused before anything is scored" {
  (way, direction) = (each(Way.all), each(Direction.all))
  problem = switches(2, 1).with_patience(each(0, -1, Int.min_value()))
  expect way.search(problem, direction, 10, none, unused) fails :patience_below_one
  expect "{InvalidLimit.patience_below_one}" == "the patience has to be at least 1"
}

fn unused(_candidate: [Int]) -> Int { panic("nothing should be scored") }

// How many of the scores it takes for the patience to run out, if it does.
fn stalls_after(scores: [Int], patience: Int) -> Int? {
  for first in 1..=scores.size - patience {
    best = scores[..first].max() else panic("there's a first score")
    if scores[first..first + patience].all(score => score <= best) { return first + patience }
  }

  none
}

// The narrow problems run out of candidates, and keep coming back to those that they've scored.
type Width = Int where 0 <= it <= 24

test "a patience only cuts a search short, just where it runs out" (
  width: Width,
  seed: u32,
  direction: Direction,
) {
  var rng = random.stream(seed, 1)
  problem = problems.scattered(width, width, seed)
  starts = List.filled_by(rng.below(4), _ => problem.allowed.map(values => values[rng.below(2)]))
  (budget, patience) = (1 + rng.below(800), 1 + rng.below(1 + rng.below(500)))
  target = each(none, some(width + rng.below(width + 1)))
  work = Work { starts }
  whole = problem.search_from(work, direction, budget, target, c => problem.score(c))
  search = problem.with_patience(patience)
    .search_from(work, direction, budget, target, c => problem.score(c))

  match stalls_after(whole.asked.map(c => direction.sign() * problem.score(c)), patience) {
    none => expect search == whole
    some(evaluations) => {
      expect search.asked == whole.asked[..evaluations]

      // Its best, groups and tree are what a budget that ran out there would give.
      cut = problem.search_from(work, direction, evaluations, target, c => problem.score(c)).outcome
      ending = if cut.ending == :budget_spent { Ending.stalled } else { cut.ending }
      expect search.outcome == Outcome { ..cut, ending }
    }
  }
}

test "parts that are each shorter than the patience stall where one search does" {
  direction = each(Direction.all)
  (problem, sign) = (switches(50, 1).with_patience(2_000), direction.sign())
  whole = problem.search(direction, 20_000, none, c => sign * traps(c))
  var record = Record<Int, Int> {}
  parts = List.filled_by(6, _ => {
    problem.search_recorded(edit record, [], direction, 1_000, none, c => sign * traps(c))
  })

  expect parts.flat_map(part => part.asked) == whole.asked
  expect parts[4].outcome == Outcome { ..whole.outcome, evaluations: 535 }
  expect parts[5].outcome == Outcome { ..whole.outcome, evaluations: 0 }
}

test "a stalled search carries on with more patience, or with none" {
  (problem, patience) = (switches(50, 1), each(some(2_000), none))
  whole = problem.with_patience(patience).search(:maximize, 6_000, none, traps)
  var record = Record<Int, Int> {}
  first = problem.with_patience(500).search_recorded(edit record, [], :maximize, 6_000, none, traps)
  expect first.outcome.ending == :stalled and record.entries.size == 1_138
  rest =
    problem.with_patience(patience).search_recorded(edit record, [], :maximize, 4_862, none, traps)
  expect first.asked + rest.asked == whole.asked
  expect rest.outcome == Outcome { ..whole.outcome, evaluations: rest.asked.size }
}

// The best came at 2,535. One search with a patience of 500 would have stalled at 1,138.
test "a smaller patience than before only counts the scores since the record's best" {
  (patience, evaluations) = each((500, 35), (465, 0), (10, 0))
  var record = Record<Int, Int> {}
  _ = switches(50, 1).search_recorded(edit record, [], :maximize, 3_000, none, traps)
  rest = switches(50, 1)
    .with_patience(patience)
    .search_recorded(edit record, [], :maximize, 3_000, none, traps)
  expect rest.outcome.ending == :stalled and rest.outcome.evaluations == evaluations
  expect rest.outcome.score == 50
}

test "results that the search doesn't come to set the score to beat, and use no patience" {
  direction = each(Direction.all)
  sign = direction.sign()
  var record = Record<Int, Int> {}
  _ = switches(50, 1).search_recorded(edit record, [], direction, 4_000, none, c => sign * traps(c))
  problem = switches(50, 2).with_patience(100)
  search = problem.search_recorded(edit record, [], direction, 4_000, none, c => sign * traps(c))
  expect search.outcome.ending == :stalled and search.outcome.evaluations == 100
  expect search.outcome.score == sign * 50
}

test "with a shared start, results from another seed can use up the whole patience" {
  direction = each(Direction.all)
  sign = direction.sign()
  (count, evaluations) = each((1, 0), (0, 200))
  starts = List.filled(count, List.filled(200, 0))
  var record = Record<Int, Int> {}
  _ = switches(200, 1)
    .search_recorded(edit record, starts, direction, 300, none, c => sign * traps(c))
  search = switches(200, 2)
    .with_patience(200)
    .search_recorded(edit record, starts, direction, 20_000, none, c => sign * traps(c))
  expect search.outcome.ending == :stalled and search.outcome.evaluations == evaluations
}

test "a shared start can't use up a patience that has the number of earlier results added" {
  first = IntSetup {
    allowed: shared.switches(200),
    direction: each(setup.Direction.all),
    starts: [List.filled(200, 0)],
  }

  var record = Record<Int, Int> {}
  expect first.carry_on(edit record, 300, traps).outcome.score == 160

  (patience, evaluations, score) = each((200, 0, 160), (500, 1_312, 167))
  outcome = IntSetup { ..first, seed: 2, patience }.carry_on(edit record, 20_000, traps).outcome
  expect outcome.ending == :stalled
    and outcome.evaluations == evaluations
    and outcome.score == score
}

test "a good result from elsewhere can stall a search that would have done better alone" {
  problem = switches(50, 1).with_patience(2_000)
  good = Entry { candidate: List.filled(45, 1) + List.filled(5, 0), score: 49 }
  (earlier, score) = each((List<Entry<Int, Int>>(), 50), ([good].list(), 49))
  outcome = problem.search_from(Work { earlier }, :maximize, 20_000, none, traps).outcome
  expect outcome.ending == :stalled and outcome.score == score
}

test "a record carries on in its own order, and stalls at once if it's sorted best first" {
  direction = each(Direction.all)
  (problem, sign) = (switches(50, 1), direction.sign())
  (is_sorted, evaluations, score) = each((false, 1_297, 49), (true, 0, 47))
  var record = Record<Int, Int> {}
  first = problem.with_patience(500)
    .search_recorded(edit record, [], direction, 20_000, none, c => sign * traps(c))
  expect first.outcome.evaluations == 1_138 and first.outcome.score == 47 * sign

  if is_sorted { record.entries.sort_by(entry => -sign * entry.score) }
  rest = problem.with_patience(1_000)
    .search_recorded(edit record, [], direction, 20_000, none, c => sign * traps(c))
  expect rest.outcome.ending == :stalled and rest.outcome.evaluations == evaluations
  expect rest.outcome.score == sign * score
}

test "an earlier result counts once, when the search comes to it, if it's listed after the best" {
  direction = each(Direction.all)
  sign = direction.sign()
  rows = List.filled_by(6, at => List.filled_by(40, position => Int(position == at)))
  earlier = [(0, 1), (1, 5), (2, 5), (3, 0), (2, 9)].map(((at, score)) => Entry {
    candidate: rows[at],
    score: sign * score,
  })

  (starts, evaluations) =
    each<(List<Int>, Int)>(([], 3), ([0, 1], 3), ([2], 2), ([2, 2, 3], 1), ([4, 2, 3, 5], 1))

  work = Work { earlier, starts: starts.map(at => rows[at]) }
  search = switches(40, 1).with_patience(3).search_from(work, direction, 100, none, _ => sign * 4)
  expect search.outcome.ending == :stalled and search.outcome.evaluations == evaluations
  expect search.outcome.best == rows[1]
}

test "once a new score is the best, no earlier result counts" {
  rows = List.filled_by(4, at => List.filled_by(40, position => Int(position == at)))
  work = Work { earlier: rows[1..].map(candidate => Entry { candidate, score: 0 }), starts: rows }

  search = switches(40, 1).with_patience(2).search_from(work, :maximize, 100, none, _ => 1)
  expect search.outcome.ending == :stalled and search.outcome.evaluations == 3
}

test "a start that can't be afforded is a spent budget, and the next part scores it" {
  direction = each(Direction.all)
  (problem, sign) = (switches(3, 1).with_patience(2), direction.sign())
  starts: List<List<Int>> = [[1, 0, 0], [1, 1, 1], [0, 0, 0]]
  var record = Record<Int, Int> {
    entries: [
      Entry { candidate: [1, 1, 0], score: 2 * sign },
      Entry { candidate: [0, 0, 0], score: 0 },
    ],
  }

  first = problem.search_recorded(edit record, starts, direction, 1, none, c => sign * c.sum())
  expect first.asked == [[1, 0, 0]] and first.outcome.ending == :budget_spent
  expect first.outcome.best == [1, 1, 0] and first.outcome.score == 2 * sign

  next = problem.search_recorded(edit record, starts, direction, 1, none, c => sign * c.sum())
  expect next.asked == [[1, 1, 1]]
  expect next.outcome.best == [1, 1, 1] and next.outcome.score == 3 * sign
}

test "a start with an earlier result counts unless it comes after one that can't be afforded" {
  direction = each(Direction.all)
  (unknown, known) = ([0, 0, 1].list(), [1, 1, 0].list())
  (second, third, budget, ending) = each(
    (unknown, known, 1, Ending.budget_spent),
    (known, unknown, 1, Ending.stalled),
    (known, unknown, 10, Ending.stalled),
  )

  work = Work {
    earlier: [
      Entry { candidate: [1, 1, 1], score: 5 * direction.sign() },
      Entry { candidate: known, score: 0 },
    ],
    starts: [[0, 0, 0], second, third],
  }

  search = switches(3, 1).with_patience(2).search_from(work, direction, budget, none, _ => 0)
  expect search.asked == [[0, 0, 0]] and search.outcome.ending == ending
}
