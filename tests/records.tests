// A search that keeps a record loses no score, and can be stopped and carried on.
import linkage { Outcome, Record, ScoreIsNan }
import random
import ./helpers/generated { drawn_target, rugged, scattered, with_earlier_and_starts }
import ./helpers/problems { Overheated, entry, nan, next_call, switches, traps }
import ./helpers/setup { Direction, IntSetup, Setup }

test "four parts of 1,000 are one search of 4,000" {
  setup = IntSetup { allowed: switches(50), direction: each(Direction.all) }
  whole = setup.search(4_000, traps)
  var record = Record<Int, Int> {}
  parts = List.filled_by(4, _ => setup.carry_on(edit record, 1_000, traps))
  expect parts.flat_map(part => part.asked) == whole.asked
  expect parts.all(part => part.outcome.evaluations == 1_000)
  expect record.entries == whole.asked.map(c => entry(c, traps(c)))
  expect record.entries.size == 4_000
  expect parts[3].outcome == Outcome { ..whole.outcome, evaluations: 1_000 }
}

// Most of the narrow problems run out of candidates, and the widest mix for a while.
type Width = Int where 0 <= it <= 24

test "a search in parts, some of which fail, is one search" (
  width: Width,
  seed: u32,
  direction: Direction,
) {
  var rng = random.stream(seed, 1)
  var setup = with_earlier_and_starts(scattered(width, width, seed, direction), edit rng)
  setup.patience = each(none, some(1 + Int(seed) % 30), some(1 + Int(seed) % 400))
  setup.target = drawn_target(width, edit rng)
  var record = Record { entries: setup.earlier }, answered = List<List<Int>>()
  for _ in 0..rng.below(6) {
    budget = 1 + rng.below(1 + rng.below(300))
    failing_at = answered.size + rng.below(2 * budget)
    _ = setup.carry_on(edit record, budget, candidate => {
      if answered.size == failing_at { fail Overheated {} }
      answered.push(candidate)
      rugged(candidate, seed)
    }) catch Overheated(_) {
      continue
    }
  }

  budget = 1 + rng.below(300)
  last = setup.carry_on(edit record, budget, c => rugged(c, seed))
  whole = setup.search(answered.size + budget, c => rugged(c, seed))
  expect answered + last.asked == whole.asked
  expect record.entries == setup.earlier + whole.asked.map(c => entry(c, rugged(c, seed)))
  expect (last.outcome.best, last.outcome.score, last.outcome.ending)
    == (whole.outcome.best, whole.outcome.score, whole.outcome.ending)
  if not last.asked.is_empty() {
    expect last.outcome == Outcome { ..whole.outcome, evaluations: last.asked.size }
  }
}

type Fault = failure | not_a_number

test "a call that goes wrong loses nothing, and is the first to be made on carrying on" {
  (fault, number) = (each(Fault.all), each(1, 700))
  setup = Setup<Int, F64> { allowed: switches(50), direction: each(Direction.all) }
  var whole_record = Record<Int, F64> {}
  whole = setup.carry_on(edit whole_record, 4_000, c => F64(traps(c)))
  expect whole.asked == IntSetup { allowed: switches(50) }.search(4_000, traps).asked

  var record = Record<Int, F64> {}, asked = List<List<Int>>()
  if fault == :failure {
    expect setup.carry_on(
      edit record,
      4_000,
      c => faulty_traps(c, fault, number, edit asked),
    ) fails Overheated {}
  } else {
    expect setup.carry_on(
      edit record,
      4_000,
      c => faulty_traps(c, fault, number, edit asked),
    ) fails ScoreIsNan { evaluation: number }
  }

  expect asked == whole.asked[..number] and record.entries == whole_record.entries[..number - 1]
  expect record.best == record.entries.max_by(result => traps(result.candidate))

  rest = setup.carry_on(edit record, 4_001 - number, c => F64(traps(c)))
  expect rest.asked == whole.asked[number - 1..] and record == whole_record
  expect rest.outcome == Outcome { ..whole.outcome, evaluations: 4_001 - number }
}

// Scores traps, except that the call with this number goes wrong.
fn faulty_traps(candidate: [Int], fault: Fault, number: Int, edit asked: List<List<Int>>) -> F64 {
  asked.push(candidate)
  if asked.size != number { return F64(traps(candidate)) }
  if fault == :failure { fail Overheated {} }
  nan
}

fn overheat(_candidate: [Int]) -> Int { fail Overheated {} }

test "a failure keeps the earlier results that the search hadn't come to, and their best" {
  solved = entry(List.filled(50, 1), 50)
  var record = Record { entries: [solved] }
  expect IntSetup { allowed: switches(50) }.carry_on(edit record, 9, overheat) fails Overheated {}
  expect record == Record { entries: [solved], best: solved }
}

test "the best is forgotten once it's no longer allowed" {
  gone = entry(List.filled(50, 2), 99)
  var record = Record { entries: [gone], best: gone }
  expect IntSetup { allowed: switches(50) }.carry_on(edit record, 9, overheat) fails Overheated {}
  expect record == Record { entries: [gone], best: none }
}

test "a refusal leaves the record as it was" {
  before = Record { entries: [entry([0, 1], 1), entry([1, 1], 0)], best: entry([0, 1], 1) }
  setup = IntSetup { allowed: switches(2), direction: each(Direction.all) }
  bad_start = IntSetup { ..setup, starts: [[0, 0], [2, 0]] }
  wider = IntSetup { ..setup, allowed: switches(3) }
  var record = copy before
  expect setup.carry_on(edit record, 0, traps) fails :budget_below_one
  expect bad_start.carry_on(edit record, 9, traps) fails :start_is_not_allowed(1)
  expect wider.carry_on(edit record, 9, traps) fails :earlier_has_wrong_length(0)
  expect record == before
}

test "a search inside the scoring function that's refused is a failed call like any other" {
  setup = IntSetup { allowed: switches(5) }
  var record = Record<Int, Int> {}, calls = 0
  expect setup.carry_on(edit record, 20, ours => {
    start = if next_call(edit calls) < 3 { ours } else { ours[1..] }
    inner = IntSetup { ..setup, seed: 2, direction: :minimize, starts: [start] }
    inner.search(4, traps).outcome.score
  }) fails :start_has_wrong_length(0)

  expect calls == 3 and record.entries.size == 2
}
