// The record of what has been scored. Every call of the scoring function is made here, so this is
// the one place that keeps to the budget and avoids repeats.
import ./rows { Row }
import ./space { Space }

pub type Goal = highest | lowest

pub fn Goal.prefers<Score: Ordered>(self, one: Score, other: Score) -> Bool {
  match self {
    :highest => one > other
    :lowest => one < other
  }
}

pub data Scored<Score: Owned> { row: Row, score: Score }

// NaN is neither better nor worse than any score, so a search couldn't tell which to keep.
pub data ScoreIsNan { evaluation: Int }

ScoreIsNan is Shown {
  fn text(self) -> Text { "evaluation {@evaluation} gave a score that is NaN" }
}

pub type Ledger<Value: Owned + Equal + Copy, Score: Owned + Ordered + Copy> {
  pub readonly space: Space<Value>,
  pub readonly goal: Goal,
  pub readonly budget: Int,
  pub readonly target: Score?,
  pub readonly best: Scored<Score>?,
  scores: Map<List<Int>, Score>,
}

pub fn Ledger.new(
  take space: Space<Value>,
  goal: Goal,
  budget: Int,
  take target: Score?,
) -> Ledger<Value, Score> {
  Ledger { space, goal, budget, target, best: none, scores: Map() }
}

pub fn Ledger.evaluations(self) -> Size { @scores.size }

pub fn Ledger.has_scored(self, row: [Int]) -> Bool { @scores.has(rows.pack(row, @space.sizes)) }

pub fn Ledger.has_reached_target(self) -> Bool {
  @target is some(target) and @best is some(best) and not @goal.prefers(target, best.score)
}

pub fn Ledger.is_closed(self) -> Bool { @evaluations() >= @budget or @has_reached_target() }

// Returns a row's score, from memory if it has been scored before. Returns none if it hasn't, and
// the ledger is closed.
pub fn Ledger.score_of<Value, Score, E>(
  edit self,
  row: [Int],
  score: fn([Value]) -> Score fails E,
) -> Score? fails E | ScoreIsNan {
  key = rows.pack(row, @space.sizes)
  if @scores.get(key) is some(known) { return known }
  if @is_closed() { return none }

  found = evaluate(@space.candidate(row), score)
  if found != found { fail ScoreIsNan { evaluation: @evaluations() + 1 } }
  @scores.put(key, found)
  if @best is some(best) and not @goal.prefers(found, best.score) { return found }
  @best = Scored { row, score: found }
  found
}

// A claim can't name the calls of a function parameter, so it names this function's instead. Never
// call the scoring function in any other way.
fn evaluate<Value, Score, E>(candidate: [Value], score: fn([Value]) -> Score fails E) -> Score
    fails E {
  score(candidate)
}
