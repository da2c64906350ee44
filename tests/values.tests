// The kinds of value and score that a caller may use.
import linkage { Entry, Record }
import random
import ./helpers/problems { float_switches, nan, next_call }
import ./helpers/setup { Direction, FloatSetup, IntSetup }

test "values can be floats, and a score can be a tuple or infinite" {
  var rng = random.new(1)
  rates: List<List<F64>> = [[0.0, 0.5, 2.0], [0.1, 0.01]]
  outcome = linkage.minimize(rates, 50, edit rng, rate => (1.0 / rate[0], rate[1]))
  expect outcome.best == [2.0, 0.01] and outcome.score == (0.5, 0.01)
}

test "a row with no positions has one candidate" {
  outcome = IntSetup { allowed: [] }.search(5, _ => 3).outcome
  expect outcome.best.is_empty() and outcome.evaluations == 1 and outcome.ending == :all_scored
}

test "0.0 and -0.0 are one value, among the choices and in an earlier result" {
  var setup = FloatSetup { allowed: [[0.0, -0.0, 1.0]], direction: each(Direction.all) }
  outcome = setup.search(10, c => c[0], :recorded).outcome
  expect outcome.ending == :all_scored and outcome.evaluations == 2 and outcome.best == [1.0]

  setup.earlier = [Entry { candidate: [-0.0], score: 7.0 }]
  search = setup.search(10, c => c[0], :recorded)
  expect search.asked == [[1.0]] and search.outcome.ending == :all_scored
  expect search.outcome.best == [0.0] and search.outcome.score == 7.0
}

test "an earlier result with NaN as a value is ignored, and stays in the record" {
  setup = FloatSetup { allowed: float_switches(1), direction: each(Direction.all) }
  var record = Record<F64, F64> { entries: [Entry { candidate: [nan], score: 9.0 }] }
  outcome = setup.carry_on(edit record, 10, c => c[0]).outcome
  expect outcome.evaluations == 2 and outcome.best == [1.0] and outcome.score == 1.0
  expect record.entries.size == 3
}

// Asking about a candidate again would give it a better score.
test "a noisy score's first value stands" {
  setup = FloatSetup { allowed: float_switches(3), direction: each(Direction.all), patience: 1 }
  var calls = 0
  search = setup.search(100, _ => F64(next_call(edit calls)), :recorded)
  expect search.outcome.evaluations == 8 and search.outcome.ending == :all_scored
  expect search.outcome.best == [0.0, 0.0, 1.0] and search.outcome.score == 8.0
  expect search.asked.last() == search.outcome.best
}
