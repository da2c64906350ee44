// Earlier results are trusted, and never scored again.
import linkage { Entry, Outcome, Record }
import random
import ./helpers/generated { rugged, scattered }
import ./helpers/problems { entry }
import ./helpers/setup { Direction, IntSetup }

// The second position is a switch, and the first allows these values.
fn with_three_results(first: [Int], direction: Direction) -> IntSetup {
  earlier: List<Entry<Int, Int>> = [entry([0, 0], 1), entry([1, 1], 7), entry([1, 1], 9)]
  IntSetup { allowed: [first, [0, 1]], direction, earlier }
}

test "earlier results cost nothing, win a tie, and keep their first score" (direction: Direction) {
  search = with_three_results([0, 1], direction).search(10, _ => 7)
  expect search.asked.sorted() == [[0, 1], [1, 0]] and search.outcome.evaluations == 2
  expect search.outcome.best == [1, 1] and search.outcome.score == 7
  expect search.outcome.ending == :all_scored
}

test "nothing is scored if an earlier result meets the target" (direction: Direction) {
  search = IntSetup { ..with_three_results([0, 1], direction), target: 7 }.search(10, _ => 7)
  expect search.asked.is_empty() and search.outcome.evaluations == 0
  expect search.outcome.best == [1, 1] and search.outcome.ending == :target_reached
}

test "an earlier result that's no longer allowed is ignored" (direction: Direction) {
  search = with_three_results([0], direction).search(10, _ => 7)
  expect search.asked == [[0, 1]] and search.outcome.ending == :all_scored
  expect search.outcome.best == [0, 1] and search.outcome.score == 7
}

test "earlier results stay in the record as they were given" (direction: Direction) {
  (first, size) = each(([0, 1].list(), 5), ([0].list(), 4))
  setup = with_three_results(first, direction)
  var record = Record { entries: setup.earlier }
  search = setup.carry_on(edit record, 10, _ => 7)
  expect record.entries == setup.earlier + search.asked.map(c => entry(c, 7))
  expect record.entries.size == size and record.best == entry(search.outcome.best, 7)
}

test "nothing is scored if earlier results cover every candidate" (direction: Direction) {
  earlier: List<Entry<Int, Int>> = [entry([0, 1], 3), entry([0, 0], 3)]
  search = IntSetup { allowed: [[0], [0, 1]], direction, earlier }.search(1, _ => 7)
  expect search.asked.is_empty() and search.outcome.ending == :all_scored
  expect search.outcome.best == [0, 1]
}

type Width = Int where 0 <= it <= 30

test "the start of a search, given as earlier results, leaves just the rest of it to do" (
  width: Width,
  seed: u32,
  direction: Direction,
) {
  var setup = scattered(width, width, seed, direction), rng = random.new(seed)
  whole = setup.search(1_000, c => rugged(c, seed))
  done = rng.below(whole.asked.size)
  setup.earlier = whole.asked[..done].map(c => entry(c, rugged(c, seed)))
  rest = setup.search(1_000 - done, c => rugged(c, seed), :from)
  expect rest.asked == whole.asked[done..]
  expect rest.outcome == Outcome { ..whole.outcome, evaluations: rest.asked.size }
}
