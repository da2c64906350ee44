// A search that's given earlier results.
import linkage { Entry, InvalidEntry, Outcome, Record }
import random
import ./problems { Direction, Problem, Work }

fn entry(candidate: [Int], score: Int) -> Entry<Int, Int> { Entry { candidate, score } }

fn two_switches(first: [Int]) -> Problem { Problem { allowed: [first, [0, 1]], seed: 1 } }

fn three_results(sign: Int) -> List<Entry<Int, Int>> {
  [entry([0, 0], sign), entry([1, 1], 7 * sign), entry([1, 1], 9 * sign)]
}

test "earlier results cost nothing, win a tie, and keep their first score" (direction: Direction) {
  sign = direction.sign()
  work = Work { earlier: three_results(sign) }
  search = two_switches([0, 1]).search_from(work, direction, 10, none, _ => 7 * sign)
  expect search.asked.sorted() == [[0, 1], [1, 0]] and search.outcome.evaluations == 2
  expect search.outcome.best == [1, 1] and search.outcome.score == 7 * sign
  expect search.outcome.ending == :all_scored
}

test "nothing is scored if an earlier result meets the target" (direction: Direction) {
  sign = direction.sign()
  work = Work { earlier: three_results(sign) }
  search = two_switches([0, 1]).search_from(work, direction, 10, 7 * sign, _ => 7 * sign)
  expect search.asked.is_empty() and search.outcome.evaluations == 0
  expect search.outcome.best == [1, 1] and search.outcome.ending == :target_reached
}

test "an earlier result that's no longer allowed is ignored" (direction: Direction) {
  sign = direction.sign()
  work = Work { earlier: three_results(sign) }
  search = two_switches([0]).search_from(work, direction, 10, none, _ => 7 * sign)
  expect search.asked == [[0, 1]] and search.outcome.ending == :all_scored
  expect search.outcome.best == [0, 1] and search.outcome.score == 7 * sign
}

test "earlier results stay in the record as they were given" (direction: Direction) {
  sign = direction.sign()
  (first, size) = each(([0, 1].list(), 5), ([0].list(), 4))
  var record = Record { entries: three_results(sign) }
  search = two_switches(first).search_recorded(edit record, [], direction, 10, none, _ => 7 * sign)
  expect record.entries == three_results(sign) + search.asked.map(c => entry(c, 7 * sign))
  expect record.entries.size == size and record.best == entry(search.outcome.best, 7 * sign)
}

test "nothing is scored if earlier results cover every candidate" (direction: Direction) {
  work = Work { earlier: [entry([0, 1], 3), entry([0, 0], 3)] }
  search = two_switches([0]).search_from(work, direction, 1, none, _ => 7)
  expect search.asked.is_empty() and search.outcome.ending == :all_scored
  expect search.outcome.best == [0, 1]
}

test "a bad earlier result is refused by its index, before anything is scored" {
  nan = 0.0 / 0.0
  (candidate, score, expected) = each(
    ([0].list(), 1.0, InvalidEntry.earlier_has_wrong_length(1)),
    ([0, 0, 0].list(), 1.0, InvalidEntry.earlier_has_wrong_length(1)),
    ([0, 0].list(), nan, InvalidEntry.earlier_score_is_nan(1)),
    ([0, 1].list(), nan, InvalidEntry.earlier_score_is_nan(1)),
    ([1, 1].list(), nan, InvalidEntry.earlier_score_is_nan(1)),
  )

  allowed = two_switches([0]).allowed
  earlier: List<Entry<Int, F64>> = [
    Entry { candidate: [0, 1], score: 1.0 },
    Entry { candidate, score },
  ]
  var rng = random.new(1)
  _ = match each(Direction.all) {
    :maximize => linkage.maximize_from(allowed, 10, edit rng, unused, earlier: earlier)
    :minimize => linkage.minimize_from(allowed, 10, edit rng, unused, earlier: earlier)
  } catch InvalidEntry(problem) {
    expect problem == expected and "{problem}".starts_with("the earlier result at index 1 has")
    return
  }

  expect false
}

fn unused(_candidate: [Int]) -> F64 { panic("nothing should be scored") }

test "the budget must be at least 1, even if the earlier results leave nothing to do" {
  var rng = random.new(1)
  expect linkage.maximize_from([[0]], 0, edit rng, _ => 0, earlier: [
    entry([0], 1),
  ]) fails :budget_below_one
}

type Width = Int where 0 <= it <= 30

test "the start of a search, given as earlier results, leaves just the rest of it to do" (
  width: Width,
  seed: u32,
  direction: Direction,
) {
  problem = problems.scattered(width, width, seed)
  whole = problem.search(direction, 1_000, none, c => problem.score(c))
  var rng = random.new(seed)
  done = rng.below(whole.asked.size)
  work = Work { earlier: whole.asked[..done].map(c => entry(c, problem.score(c))) }
  rest = problem.search_from(work, direction, 1_000 - done, none, c => problem.score(c))
  expect rest.asked == whole.asked[done..]
  expect rest.outcome == Outcome { ..whole.outcome, evaluations: rest.asked.size }
}
