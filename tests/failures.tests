// A search fails only if its arguments are bad, or its scoring function fails or gives NaN.
import linkage { Entry, InvalidEntry, InvalidLimit, Record, ScoreIsNan }
import ./helpers/problems {
  Overheated, entry, float_switches, nan, never_scored, next_call, switches,
}
import ./helpers/setup { Direction, FloatSetup, IntSetup, Setup, Way }

// What the search fails with, when it's given its earlier results in a record.
fn refusal(setup: FloatSetup, budget: Int) -> Text {
  var record = Record { entries: setup.earlier }
  _ = setup.carry_on(edit record, budget, never_scored) catch problem { return "{problem}" }
  panic("the search should be refused")
}

test "bad input is refused before anything is scored" {
  setup = Setup<Int, F64> { allowed: switches(2) }
  expect setup.search(each(0, -1), never_scored) fails :budget_below_one
  expect Setup { ..setup, target: nan }.search(9, never_scored) fails :target_is_nan
  expect Setup { ..setup, allowed: [[0, 1], [0, 1], []] }.search(9, never_scored) fails :no_values(
    2
  )
}

test "of several bad arguments, the first is named" {
  var setup = FloatSetup {
    allowed: [[0.0, 1.0], []],
    direction: each(Direction.all),
    target: nan,
    patience: 0,
    earlier: [Entry { candidate: [0.0], score: 0.0 }],
    starts: [[0.0]],
  }

  expect refusal(setup, 0) == "the earlier result at index 0 has the wrong length"
  setup.earlier = []
  expect refusal(setup, 0) == "the start at index 0 has the wrong length"
  setup.starts = []
  expect refusal(setup, 0) == "the budget has to allow at least one evaluation"
  expect refusal(setup, 1) == "the target is NaN"
  setup.target = none
  expect refusal(setup, 1) == "the patience has to be at least 1"
  setup.patience = none
  expect refusal(setup, 1) == "no value is allowed at position 1"
  setup.allowed[1] = [nan]
  expect refusal(setup, 1) == "a value at position 1 is NaN"
}

test "a bad earlier result is refused by its index, before anything is scored" {
  (candidate, score, expected) = each(
    ([0].list(), 1.0, InvalidEntry.earlier_has_wrong_length(1)),
    ([0, 0, 0].list(), 1.0, InvalidEntry.earlier_has_wrong_length(1)),
    ([0, 0].list(), nan, InvalidEntry.earlier_score_is_nan(1)),
    ([0, 1].list(), nan, InvalidEntry.earlier_score_is_nan(1)),
    ([1, 1].list(), nan, InvalidEntry.earlier_score_is_nan(1)),
  )

  setup = Setup<Int, F64> {
    allowed: [[0], [0, 1]],
    direction: each(Direction.all),
    earlier: [Entry { candidate: [0, 1], score: 1.0 }, Entry { candidate, score }],
  }

  expect setup.search(10, never_scored) fails InvalidEntry(problem) and problem == expected
  expect "{expected}".starts_with("the earlier result at index 1 has")
}

test "a bad start is refused by its index, before anything is scored" {
  (start, expected) = each(
    ([1, 1].list(), InvalidEntry.start_is_not_allowed(1)),
    ([0, 2].list(), InvalidEntry.start_is_not_allowed(1)),
    ([0].list(), InvalidEntry.start_has_wrong_length(1)),
    ([0, 0, 0].list(), InvalidEntry.start_has_wrong_length(1)),
  )

  setup = IntSetup {
    allowed: [[0], [0, 1]],
    direction: each(Direction.all),
    starts: [[0, 1], start],
  }

  expect setup.search(1, never_scored) fails InvalidEntry(problem) and problem == expected
  expect "{expected}".starts_with("the start at index 1 has")
}

test "a start with NaN as a value is refused" {
  setup = FloatSetup {
    allowed: float_switches(1),
    direction: each(Direction.all),
    starts: [[1.0], [nan]],
  }

  expect refusal(setup, 10) == "the start at index 1 has a value that isn't allowed"
}

test "the budget must be at least 1, even if the earlier results leave nothing to do" {
  setup = IntSetup { allowed: [[0]], earlier: [entry([0], 1)] }
  expect setup.search(0, never_scored) fails :budget_below_one
}

test "a patience below 1 is refused before anything is scored" {
  setup = IntSetup {
    allowed: switches(2),
    direction: each(Direction.all),
    patience: each(0, -1, Int.min_value()),
  }

  expect setup.search(10, never_scored, each(Way.all)) fails :patience_below_one
  expect "{InvalidLimit.patience_below_one}" == "the patience has to be at least 1"
}

test "a patience below 1 is refused, even if the earlier results leave nothing to score" {
  var setup = FloatSetup {
    allowed: float_switches(1),
    direction: each(Direction.all),
    patience: 0,
    earlier: [Entry { candidate: [0.0], score: 1.0 }, Entry { candidate: [1.0], score: 2.0 }],
  }

  expect refusal(setup, 1) == "the patience has to be at least 1"
  setup.patience = 1
  outcome = setup.search(1, never_scored, :recorded).outcome
  expect outcome.evaluations == 0 and outcome.ending == :all_scored
  expect outcome.best == [1.0] and outcome.score == 2.0
}

test "a score that fails or is NaN ends the search at once" {
  setup = Setup<Int, F64> { allowed: switches(9) }
  var calls = 0
  expect setup.search(99, _ => {
    if next_call(edit calls) == 5 { fail Overheated {} }
    0.0
  }) fails Overheated {}

  expect calls == 5
  calls = 0
  expect setup.search(99, _ => [0.0, 0.0, nan][next_call(edit calls) - 1]) fails ScoreIsNan {
    evaluation: 3,
  }

  expect calls == 3
}

test "a score of NaN is numbered among the calls, which leave out earlier results" {
  setup = FloatSetup { allowed: float_switches(3), direction: each(Direction.all) }
  var calls = 0
  var record = Record<F64, F64> {
    entries: [
      Entry { candidate: [0.0, 0.0, 0.0], score: 0.0 },
      Entry { candidate: [1.0, 0.0, 0.0], score: 1.0 },
    ],
  }

  _ = setup.carry_on(edit record, 10, _ => [5.0, nan][next_call(edit calls) - 1]) catch problem {
    expect "{problem}" == "evaluation 2 gave a score that is NaN"
    expect record.entries.size == 3 and record.best?.score == 5.0
    return
  }

  expect false
}
