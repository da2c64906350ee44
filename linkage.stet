// Optimizes a row of discrete choices by learning which positions depend on each other, and
// exchanging those groups whole between good candidates.
//
// All six calls make the same claims, each about its own request, and the two that keep a record
// make one more. src/promises.stet defines them, and README.md says them in plain words.

pub module

import random { Rng }
import ./src/entries
import ./src/optimize { optimize, optimize_recorded }
import ./src/promises { Request }
import ./src/scoring { evaluate }
import ./src/space
import ./src/tree

// A position has no allowed value, or has one that's NaN. Each case holds the position.
pub type InvalidChoices = space.InvalidChoices

// The scoring function returned NaN. The first evaluation is number 1.
pub type ScoreIsNan = scoring.ScoreIsNan

// An earlier result has the wrong length or a score of NaN, or a start has the wrong length or a
// value that isn't allowed. Each case names the list, and holds the entry's index in it, from 0.
pub type InvalidEntry = entries.InvalidEntry

// There's no best candidate until one has been scored, and no score compares with a target of NaN.
// A patience below 1 would have run out before the search began.
pub type InvalidLimit = budget_below_one | target_is_nan | patience_below_one

InvalidLimit is Shown {
  fn text(self) -> Text {
    match self {
      :budget_below_one => "the budget has to allow at least one evaluation"
      :target_is_nan => "the target is NaN"
      :patience_below_one => "the patience has to be at least 1"
    }
  }
}

// Why a search ended. If more than one applies, it's the first of them. After all_scored, no
// candidate is better than the one that was returned. After stalled, the patience has run out.
pub type Ending = target_reached | all_scored | stalled | budget_spent

// One node of the tree. `positions` are in ascending order. `parts` has the places in the tree of
// the two clusters that it joins, or none for a single position. `strength` says how closely those
// two vary together, from 0 to 1.
pub type Cluster = tree.Cluster

// A `candidate` and its `score`.
pub type Entry<Value: Owned, Score: Owned> = entries.Entry<Value, Score>

// The work done so far, as plain data. `entries` has the earlier results as they were given, and
// then each new candidate with its score, in the order scored. `best` is the best of those that the
// last search counted, if there were any. A search only writes that, and never reads it.
pub type Record<Value: Owned, Score: Owned> = entries.Record<Value, Score>

pub data Outcome<Value: Owned, Score: Owned> {
  // The best candidate that was scored or is an earlier result. Of several that tie, it's the
  // first.
  best: List<Value>,
  score: Score,
  // How many times the scoring function was called.
  evaluations: Int,
  ending: Ending,
  // The positions that vary together among the better candidates. Each group has at least two, in
  // ascending order, and no position is in two groups.
  groups: List<List<Int>>,
  // Those of the groups that independent climbs also tie together. The rest may only have been
  // inherited together.
  confirmed_groups: List<List<Int>>,
  // The clusters that the groups were chosen from. Position i is at place i, each join comes after
  // its parts, and the last has every position.
  tree: List<Cluster>,
}

// Searches for the candidate with the highest score. A candidate has one of allowed[i] at each
// position i. The search calls score at most budget times, and never twice with the same candidate.
// If there's a target, it stops at the first score that's at least as good. If there's a patience,
// it stops once that many scores in a row have been no better than the best before them. If score
// fails, so does the search.
pub fn maximize<Value: Owned + Equal + Copy, Score: Owned + Ordered + Copy, E>(
  allowed: [List<Value>],
  budget: Int,
  edit rng: Rng,
  score: fn([Value]) -> Score fails E,
  target: Score? = none,
  patience: Int? = none,
) -> Outcome<Value, Score> fails E | InvalidChoices | InvalidLimit | ScoreIsNan {
  spec request = Request(:highest, allowed, budget, target, patience)

  claim terminates
  claim before evaluate<Value, Score>(candidate) { request.may_score(candidate) } except [score]
  claim fails == request.must_fail() except [score]
  claim if succeeds { request.is_answered_by(result) } except [score]

  optimize(Request(:highest, allowed, budget, target, patience), edit rng, score)
}

// The same as maximize, but for the lowest score.
pub fn minimize<Value: Owned + Equal + Copy, Score: Owned + Ordered + Copy, E>(
  allowed: [List<Value>],
  budget: Int,
  edit rng: Rng,
  score: fn([Value]) -> Score fails E,
  target: Score? = none,
  patience: Int? = none,
) -> Outcome<Value, Score> fails E | InvalidChoices | InvalidLimit | ScoreIsNan {
  spec request = Request(:lowest, allowed, budget, target, patience)

  claim terminates
  claim before evaluate<Value, Score>(candidate) { request.may_score(candidate) } except [score]
  claim fails == request.must_fail() except [score]
  claim if succeeds { request.is_answered_by(result) } except [score]

  optimize(Request(:lowest, allowed, budget, target, patience), edit rng, score)
}

// The same as maximize, but it trusts the earlier results, and never scores them again. They use no
// budget, and count for the best candidate, the target and the ending. One with a value that's no
// longer allowed is ignored, and of a candidate that's listed twice, the first score stands.
// The best of them is the score to beat, and those listed after it count against a patience when
// the search comes to them.
//
// It scores the starts first, in order, and climbs from each before it draws a random candidate.
pub fn maximize_from<Value: Owned + Equal + Copy, Score: Owned + Ordered + Copy, E>(
  allowed: [List<Value>],
  budget: Int,
  edit rng: Rng,
  score: fn([Value]) -> Score fails E,
  target: Score? = none,
  take earlier: List<Entry<Value, Score>> = [],
  starts: [List<Value>] = [],
  patience: Int? = none,
) -> Outcome<Value, Score> fails E | InvalidChoices | InvalidLimit | InvalidEntry | ScoreIsNan {
  spec request = Request(:highest, allowed, budget, target, patience, old earlier, starts)

  claim terminates
  claim before evaluate<Value, Score>(candidate) { request.may_score(candidate) } except [score]
  claim fails == request.must_fail() except [score]
  claim if succeeds { request.is_answered_by(result) } except [score]

  entries.check(allowed, earlier, starts)
  optimize(Request(:highest, allowed, budget, target, patience, earlier, starts), edit rng, score)
}

// The same as maximize_from, but for the lowest score.
pub fn minimize_from<Value: Owned + Equal + Copy, Score: Owned + Ordered + Copy, E>(
  allowed: [List<Value>],
  budget: Int,
  edit rng: Rng,
  score: fn([Value]) -> Score fails E,
  target: Score? = none,
  take earlier: List<Entry<Value, Score>> = [],
  starts: [List<Value>] = [],
  patience: Int? = none,
) -> Outcome<Value, Score> fails E | InvalidChoices | InvalidLimit | InvalidEntry | ScoreIsNan {
  spec request = Request(:lowest, allowed, budget, target, patience, old earlier, starts)

  claim terminates
  claim before evaluate<Value, Score>(candidate) { request.may_score(candidate) } except [score]
  claim fails == request.must_fail() except [score]
  claim if succeeds { request.is_answered_by(result) } except [score]

  entries.check(allowed, earlier, starts)
  optimize(Request(:lowest, allowed, budget, target, patience, earlier, starts), edit rng, score)
}

// The same as maximize_from, with the record's entries as the earlier results. It adds each new
// score to the record and sets its best, even if score then fails or gives NaN. To carry the search
// on, call this again with that record, a new rng from the same seed, and the same choices, starts,
// target and patience. To go on after it has stalled, give it more patience or none.
pub fn maximize_recorded<Value: Owned + Equal + Copy, Score: Owned + Ordered + Copy, E>(
  allowed: [List<Value>],
  budget: Int,
  edit rng: Rng,
  score: fn([Value]) -> Score fails E,
  edit record: Record<Value, Score>,
  target: Score? = none,
  starts: [List<Value>] = [],
  patience: Int? = none,
) -> Outcome<Value, Score> fails E | InvalidChoices | InvalidLimit | InvalidEntry | ScoreIsNan {
  spec request = Request(:highest, allowed, budget, target, patience, old record.entries, starts)

  claim terminates
  claim before evaluate<Value, Score>(candidate) { request.may_score(candidate) } except [score]
  claim fails == request.must_fail() except [score]
  claim if succeeds { request.is_answered_by(result) } except [score]
  claim request.is_recorded_in(record, old record) except [score]

  entries.check(allowed, record.entries, starts)
  optimize_recorded(
    :highest,
    allowed,
    budget,
    edit rng,
    score,
    edit record,
    target,
    starts,
    patience,
  )
}

// The same as maximize_recorded, but for the lowest score.
pub fn minimize_recorded<Value: Owned + Equal + Copy, Score: Owned + Ordered + Copy, E>(
  allowed: [List<Value>],
  budget: Int,
  edit rng: Rng,
  score: fn([Value]) -> Score fails E,
  edit record: Record<Value, Score>,
  target: Score? = none,
  starts: [List<Value>] = [],
  patience: Int? = none,
) -> Outcome<Value, Score> fails E | InvalidChoices | InvalidLimit | InvalidEntry | ScoreIsNan {
  spec request = Request(:lowest, allowed, budget, target, patience, old record.entries, starts)

  claim terminates
  claim before evaluate<Value, Score>(candidate) { request.may_score(candidate) } except [score]
  claim fails == request.must_fail() except [score]
  claim if succeeds { request.is_answered_by(result) } except [score]
  claim request.is_recorded_in(record, old record) except [score]

  entries.check(allowed, record.entries, starts)
  optimize_recorded(
    :lowest,
    allowed,
    budget,
    edit rng,
    score,
    edit record,
    target,
    starts,
    patience,
  )
}
