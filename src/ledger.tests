type Choice = Int where 0 <= it < 3

fn two_digits(goal: Goal, budget: Int, target: Int? = none) -> Ledger<Int, Int> {
  Ledger.new(Space<Int>.new([[0, 10, 20], [0, 1, 2]]), goal, budget, target)
}

test "it scores each new row once, until the budget is spent" (
  asked: List<(Choice, Choice)>,
  budget: Choice,
  goal: Goal,
) {
  var ledger = two_digits(goal, 3 * budget), seen = List<Int>()
  for (tens, ones) in asked {
    number = 10 * tens + ones
    can_answer = seen.has(number) or seen.size < 3 * budget
    answer = ledger.score_of([tens, ones], candidate => {
      expect not seen.has(candidate.sum())
      seen.push(candidate.sum())
      candidate.sum()
    })

    expect answer == if can_answer { some(number) } else { none }
    expect ledger.has_met([tens, ones]) == can_answer
  }

  expect ledger.evaluations() == seen.size
  expect ledger.memory.best?.score == if goal == :highest { seen.max() } else { seen.min() }
  if ledger.memory.best is some(best) { expect 10 * best.row[0] + best.row[1] == best.score }
}

test "it closes once a score is as good as the target" {
  (goal, short) = each((Goal.highest, 0), (Goal.lowest, 2))
  var ledger = two_digits(goal, 9, 11)
  _ = ledger.score_of([1, short], candidate => candidate.sum())
  expect not ledger.is_closed()
  expect ledger.score_of([1, 1], candidate => candidate.sum()) == 11
  expect ledger.score_of([0, 0], candidate => candidate.sum()) is none
}

test "of two rows with the same score, the first stays the best" {
  var ledger = two_digits(each(Goal.all), 9)
  for ones in 0..2 { _ = ledger.score_of([0, ones], _ => 7) }
  expect ledger.memory.best?.row == [0, 0]
}

test "a score of NaN is refused" {
  var ledger = Ledger<Int, F64>.new(Space<Int>.new([[1, 0]]), :highest, 9, none)
  expect ledger.score_of([0], candidate => 0.0 / F64(candidate[0])) == 0.0
  expect ledger.score_of([1], candidate => 0.0 / F64(candidate[0])) fails ScoreIsNan {
    evaluation: 2,
  }
}
