// A search that keeps a record, and is stopped and carried on.
import linkage { Entry, Outcome, Record, ScoreIsNan }
import random
import ./problems { Direction, switches, traps }

test "four parts of 1,000 are one search of 4,000" {
  direction = each(Direction.all)
  (problem, sign) = (switches(50, 1), direction.sign())
  whole = problem.search(direction, 4_000, none, c => sign * traps(c))
  var record = Record<Int, Int> {}
  parts = List.filled_by(4, _ => {
    problem.search_recorded(edit record, [], direction, 1_000, none, c => sign * traps(c))
  })

  expect parts.flat_map(part => part.asked) == whole.asked
  expect parts.all(part => part.outcome.evaluations == 1_000)
  expect record.entries == whole.asked.map(c => Entry { candidate: c, score: sign * traps(c) })
  expect record.entries.size == 4_000
  expect parts[3].outcome == Outcome { ..whole.outcome, evaluations: 1_000 }
}

data Overheated {}
type Fault = failure | nan

// Searches ten traps with seed 1. The call with this number goes wrong.
fn faulty_search(
  direction: Direction,
  budget: Int,
  fault: (Fault, Int)?,
  edit record: Record<Int, F64>,
  edit asked: List<List<Int>>,
) -> Outcome<Int, F64> {
  allowed = switches(50, 1).allowed
  var rng = random.new(1)
  match direction {
    :maximize => linkage.maximize_recorded(
      allowed,
      budget,
      edit rng,
      c => faulty(c, fault, edit asked),
      edit record,
    )
    :minimize => linkage.minimize_recorded(
      allowed,
      budget,
      edit rng,
      c => -faulty(c, fault, edit asked),
      edit record,
    )
  }
}

fn faulty(candidate: [Int], fault: (Fault, Int)?, edit asked: List<List<Int>>) -> F64 {
  asked.push(candidate)
  if fault == (:failure, asked.size) { fail Overheated {} }
  if fault == (:nan, asked.size) { 0.0 / 0.0 } else { F64(traps(candidate)) }
}

test "a call that goes wrong loses nothing, and is the first to be made on carrying on" {
  (direction, fault, number) = (each(Direction.all), each(Fault.all), each(1, 700))
  var whole_record = Record<Int, F64> {}, whole_asked = List<List<Int>>()
  whole = faulty_search(direction, 4_000, none, edit whole_record, edit whole_asked)
  expect whole_asked == switches(50, 1).search(:maximize, 4_000, none, traps).asked

  var record = Record<Int, F64> {}, asked = List<List<Int>>()
  if fault == :failure {
    expect faulty_search(
      direction,
      4_000,
      (fault, number),
      edit record,
      edit asked,
    ) fails Overheated {}
  } else {
    expect faulty_search(
      direction,
      4_000,
      (fault, number),
      edit record,
      edit asked,
    ) fails ScoreIsNan { evaluation: number }
  }

  expect asked == whole_asked[..number] and record.entries == whole_record.entries[..number - 1]
  expect record.best == record.entries.max_by(entry => traps(entry.candidate))

  asked.clear()
  rest = faulty_search(direction, 4_001 - number, none, edit record, edit asked)
  expect asked == whole_asked[number - 1..] and record == whole_record
  expect rest == Outcome { ..whole, evaluations: 4_001 - number }
}

test "a failure keeps the earlier results that the search hadn't come to, and their best" {
  solved = Entry<Int, F64> { candidate: List.filled(50, 1), score: 50.0 }
  var record = Record { entries: [solved] }, asked = List<List<Int>>()
  expect faulty_search(:maximize, 9, (:failure, 1), edit record, edit asked) fails Overheated {}
  expect record == Record { entries: [solved], best: solved }
}

test "the best is forgotten once it's no longer allowed" {
  gone = Entry<Int, F64> { candidate: List.filled(50, 2), score: 99.0 }
  var record = Record { entries: [gone], best: gone }, asked = List<List<Int>>()
  expect faulty_search(:maximize, 9, (:failure, 1), edit record, edit asked) fails Overheated {}
  expect record == Record { entries: [gone], best: none }
}

test "a refusal leaves the record as it was" {
  first = Entry<Int, Int> { candidate: [0, 1], score: 1 }
  before = Record { entries: [first, Entry { candidate: [1, 1], score: 0 }], best: first }
  (problem, direction) = (switches(2, 1), each(Direction.all))
  var record = copy before
  expect problem.search_recorded(edit record, [], direction, 0, none, traps) fails :budget_below_one
  expect problem.search_recorded(
    edit record,
    [[0, 0], [2, 0]],
    direction,
    9,
    none,
    traps,
  ) fails :start_is_not_allowed(1)
  expect switches(3, 1)
    .search_recorded(edit record, [], direction, 9, none, traps) fails :earlier_has_wrong_length(0)
  expect record == before
}

test "a search inside the scoring function that's refused is a failed call like any other" {
  allowed = switches(5, 1).allowed
  var record = Record<Int, Int> {}, rng = random.new(1), calls = 0
  expect linkage.maximize_recorded(allowed, 20, edit rng, ours => {
    calls += 1
    var inner_rng = random.new(2)
    start = if calls < 3 { ours } else { ours[1..] }
    linkage.minimize_from(allowed, 4, edit inner_rng, traps, starts: [start]).score
  }, edit record) fails :start_has_wrong_length(0)

  expect calls == 3 and record.entries.size == 2
}
