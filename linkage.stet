// Optimizes a row of discrete choices by learning which positions depend on each other, and
// exchanging those groups whole between good candidates.

pub module

import random { Rng }
import ./src/entries
import ./src/findings { are_sound }
import ./src/goal { Goal }
import ./src/ledger {
  Ledger, a_full_ledger_has_each_candidate, waiting_tells_if_it_has_improved_lately,
}
import ./src/patience { has_new_best_lately }
import ./src/scoring { evaluate, has_scoring_failed, new_scores }
import ./src/search
import ./src/space { Space }
import ./src/tree

// A position has no allowed value, or has one that's NaN. Each case holds the position.
pub type InvalidChoices = space.InvalidChoices

// The scoring function returned NaN. The first evaluation is number 1.
pub type ScoreIsNan = scoring.ScoreIsNan

// An earlier result has the wrong length or a score of NaN, or a start has the wrong length or a
// value that isn't allowed. Each case names the list, and holds the entry's index in it, from 0.
pub type InvalidEntry = entries.InvalidEntry

// There's no best candidate until one has been scored, and no score compares with a target of NaN.
// A patience below 1 would have run out before the search began.
pub type InvalidLimit = budget_below_one | target_is_nan | patience_below_one

InvalidLimit is Shown {
  fn text(self) -> Text {
    match self {
      :budget_below_one => "the budget has to allow at least one evaluation"
      :target_is_nan => "the target is NaN"
      :patience_below_one => "the patience has to be at least 1"
    }
  }
}

// Why a search ended. If more than one applies, it's the first of them. After all_scored, no
// candidate is better than the one that was returned. After stalled, the patience has run out.
pub type Ending = target_reached | all_scored | stalled | budget_spent

// One node of the tree. `positions` are in ascending order. `parts` has the places in the tree of
// the two clusters that it joins, or none for a single position. `strength` says how closely those
// two vary together, from 0 to 1.
pub type Cluster = tree.Cluster

// A `candidate` and its `score`.
pub type Entry<Value: Owned, Score: Owned> = entries.Entry<Value, Score>

// The work done so far, as plain data. `entries` has the earlier results as they were given, and
// then each new candidate with its score, in the order scored. `best` is the best of those that the
// last search counted, if there were any. A search only writes that, and never reads it.
pub type Record<Value: Owned, Score: Owned> = entries.Record<Value, Score>

pub data Outcome<Value: Owned, Score: Owned> {
  // The best candidate that was scored or is an earlier result. Of several that tie, it's the
  // first.
  best: List<Value>,
  score: Score,
  // How many times the scoring function was called.
  evaluations: Int,
  ending: Ending,
  // The positions that vary together among the better candidates. Each group has at least two, in
  // ascending order, and no position is in two groups.
  groups: List<List<Int>>,
  // Those of the groups that independent climbs also tie together. The rest may only have been
  // inherited together.
  confirmed_groups: List<List<Int>>,
  // The clusters that the groups were chosen from. Position i is at place i, each join comes after
  // its parts, and the last has every position.
  tree: List<Cluster>,
}

// Searches for the candidate with the highest score. A candidate has one of allowed[i] at each
// position i. The search calls score at most budget times, and never twice with the same candidate.
// If there's a target, it stops at the first score that's at least as good. If there's a patience,
// it stops once that many scores in a row have been no better than the best before them. If score
// fails, so does the search.
pub fn maximize<Value: Owned + Equal + Copy, Score: Owned + Ordered + Copy, E>(
  allowed: [List<Value>],
  budget: Int,
  edit rng: Rng,
  score: fn([Value]) -> Score fails E,
  target: Score? = none,
  patience: Int? = none,
) -> Outcome<Value, Score> fails E | InvalidChoices | InvalidLimit | ScoreIsNan {
  claim terminates
  claim before evaluate<Value, Score>(candidate) {
    may_score<Value, Score>(candidate, allowed, budget, target, patience, [])
  } except [score]

  claim fails
    == (not is_valid(allowed, budget, target, patience)
      or has_scoring_failed<Value, Score>()) except [score]
  claim if succeeds { is_true_to_calls(result, allowed, []) } except [score]
  claim if succeeds { is_true_to_ending(result, allowed, budget, []) } except [score]
  claim if succeeds {
    are_sound(result.tree, result.groups, result.confirmed_groups, allowed.size)
  }

  claim if succeeds {
    every evaluate<Value, Score>(_) returned found { found <= result.score }
  } except [score]

  // It stops at the first score that meets the target, and says so.
  claim before evaluate<Value, Score>(_) {
    if target is some(wanted) {
      every evaluate<Value, Score>(_) returned found { found < wanted }
    }
  } except [score]

  claim if succeeds {
    (result.ending == :target_reached) == (target is some(wanted) and result.score >= wanted)
  }

  // It stops just when its patience has run out, and says so.
  claim before evaluate<Value, Score>(_) {
    has_patience_left<Value, Score>(:highest, allowed, patience, [])
  } except [score]

  claim if succeeds { is_true_to_patience(result, :highest, allowed, patience, []) } except [score]

  var record = Record<Value, Score> {}
  optimize(
    :highest,
    allowed,
    budget,
    edit rng,
    score,
    target,
    patience,
    [],
    edit record,
    is_recording: false,
  )
}

// The same as maximize, but for the lowest score.
pub fn minimize<Value: Owned + Equal + Copy, Score: Owned + Ordered + Copy, E>(
  allowed: [List<Value>],
  budget: Int,
  edit rng: Rng,
  score: fn([Value]) -> Score fails E,
  target: Score? = none,
  patience: Int? = none,
) -> Outcome<Value, Score> fails E | InvalidChoices | InvalidLimit | ScoreIsNan {
  claim terminates
  claim before evaluate<Value, Score>(candidate) {
    may_score<Value, Score>(candidate, allowed, budget, target, patience, [])
  } except [score]

  claim fails
    == (not is_valid(allowed, budget, target, patience)
      or has_scoring_failed<Value, Score>()) except [score]
  claim if succeeds { is_true_to_calls(result, allowed, []) } except [score]
  claim if succeeds { is_true_to_ending(result, allowed, budget, []) } except [score]
  claim if succeeds {
    are_sound(result.tree, result.groups, result.confirmed_groups, allowed.size)
  }

  claim if succeeds {
    every evaluate<Value, Score>(_) returned found { found >= result.score }
  } except [score]

  // It stops at the first score that meets the target, and says so.
  claim before evaluate<Value, Score>(_) {
    if target is some(wanted) {
      every evaluate<Value, Score>(_) returned found { found > wanted }
    }
  } except [score]

  claim if succeeds {
    (result.ending == :target_reached) == (target is some(wanted) and result.score <= wanted)
  }

  // It stops just when its patience has run out, and says so.
  claim before evaluate<Value, Score>(_) {
    has_patience_left<Value, Score>(:lowest, allowed, patience, [])
  } except [score]

  claim if succeeds { is_true_to_patience(result, :lowest, allowed, patience, []) } except [score]

  var record = Record<Value, Score> {}
  optimize(
    :lowest,
    allowed,
    budget,
    edit rng,
    score,
    target,
    patience,
    [],
    edit record,
    is_recording: false,
  )
}

// The same as maximize, but it trusts the earlier results, and never scores them again. They use no
// budget, and count for the best candidate, the target and the ending. One with a value that's no
// longer allowed is ignored, and of a candidate that's listed twice, the first score stands.
// The best of them is the score to beat, and those listed after it count against a patience when
// the search comes to them.
//
// It scores the starts first, in order, and climbs from each before it draws a random candidate.
pub fn maximize_from<Value: Owned + Equal + Copy, Score: Owned + Ordered + Copy, E>(
  allowed: [List<Value>],
  budget: Int,
  edit rng: Rng,
  score: fn([Value]) -> Score fails E,
  target: Score? = none,
  take earlier: List<Entry<Value, Score>> = [],
  starts: [List<Value>] = [],
  patience: Int? = none,
) -> Outcome<Value, Score> fails E | InvalidChoices | InvalidLimit | InvalidEntry | ScoreIsNan {
  claim terminates
  claim before evaluate<Value, Score>(candidate) {
    may_score<Value, Score>(candidate, allowed, budget, target, patience, old earlier)
      and is_short_of_target(:highest, allowed, target, old earlier)
      and has_patience_left(:highest, allowed, patience, old earlier)
      and entries.are_valid(allowed, old earlier, starts)
  } except [score]

  claim fails
    == (not is_valid(allowed, budget, target, patience)
      or not entries.are_valid(allowed, old earlier, starts)
      or has_scoring_failed<Value, Score>()) except [score]
  claim if succeeds {
    is_true_outcome(result, :highest, allowed, budget, target, patience, old earlier)
  } except [score]

  entries.check(allowed, earlier, starts)
  var record = Record { entries: earlier }
  optimize(
    :highest,
    allowed,
    budget,
    edit rng,
    score,
    target,
    patience,
    starts,
    edit record,
    is_recording: false,
  )
}

// The same as maximize_from, but for the lowest score.
pub fn minimize_from<Value: Owned + Equal + Copy, Score: Owned + Ordered + Copy, E>(
  allowed: [List<Value>],
  budget: Int,
  edit rng: Rng,
  score: fn([Value]) -> Score fails E,
  target: Score? = none,
  take earlier: List<Entry<Value, Score>> = [],
  starts: [List<Value>] = [],
  patience: Int? = none,
) -> Outcome<Value, Score> fails E | InvalidChoices | InvalidLimit | InvalidEntry | ScoreIsNan {
  claim terminates
  claim before evaluate<Value, Score>(candidate) {
    may_score<Value, Score>(candidate, allowed, budget, target, patience, old earlier)
      and is_short_of_target(:lowest, allowed, target, old earlier)
      and has_patience_left(:lowest, allowed, patience, old earlier)
      and entries.are_valid(allowed, old earlier, starts)
  } except [score]

  claim fails
    == (not is_valid(allowed, budget, target, patience)
      or not entries.are_valid(allowed, old earlier, starts)
      or has_scoring_failed<Value, Score>()) except [score]
  claim if succeeds {
    is_true_outcome(result, :lowest, allowed, budget, target, patience, old earlier)
  } except [score]

  entries.check(allowed, earlier, starts)
  var record = Record { entries: earlier }
  optimize(
    :lowest,
    allowed,
    budget,
    edit rng,
    score,
    target,
    patience,
    starts,
    edit record,
    is_recording: false,
  )
}

// The same as maximize_from, with the record's entries as the earlier results. It adds each new
// score to the record and sets its best, even if score then fails or gives NaN. To carry the search
// on, call this again with that record, a new rng from the same seed, and the same choices, starts,
// target and patience. To go on after it has stalled, give it more patience or none.
pub fn maximize_recorded<Value: Owned + Equal + Copy, Score: Owned + Ordered + Copy, E>(
  allowed: [List<Value>],
  budget: Int,
  edit rng: Rng,
  score: fn([Value]) -> Score fails E,
  edit record: Record<Value, Score>,
  target: Score? = none,
  starts: [List<Value>] = [],
  patience: Int? = none,
) -> Outcome<Value, Score> fails E | InvalidChoices | InvalidLimit | InvalidEntry | ScoreIsNan {
  claim terminates
  claim before evaluate<Value, Score>(candidate) {
    may_score<Value, Score>(candidate, allowed, budget, target, patience, old record.entries)
      and is_short_of_target(:highest, allowed, target, old record.entries)
      and has_patience_left(:highest, allowed, patience, old record.entries)
      and entries.are_valid(allowed, old record.entries, starts)
  } except [score]

  claim fails
    == (not is_valid(allowed, budget, target, patience)
      or not entries.are_valid(allowed, old record.entries, starts)
      or has_scoring_failed<Value, Score>()) except [score]
  claim if succeeds {
    is_true_outcome(result, :highest, allowed, budget, target, patience, old record.entries)
  } except [score]

  claim if is_valid(allowed, budget, target, patience)
      and entries.are_valid(allowed, old record.entries, starts) {
    is_true_record(record, :highest, allowed, old record.entries)
  } else {
    identical(record, old record)
  } except [score]

  entries.check(allowed, record.entries, starts)
  optimize(
    :highest,
    allowed,
    budget,
    edit rng,
    score,
    target,
    patience,
    starts,
    edit record,
    is_recording: true,
  )
}

// The same as maximize_recorded, but for the lowest score.
pub fn minimize_recorded<Value: Owned + Equal + Copy, Score: Owned + Ordered + Copy, E>(
  allowed: [List<Value>],
  budget: Int,
  edit rng: Rng,
  score: fn([Value]) -> Score fails E,
  edit record: Record<Value, Score>,
  target: Score? = none,
  starts: [List<Value>] = [],
  patience: Int? = none,
) -> Outcome<Value, Score> fails E | InvalidChoices | InvalidLimit | InvalidEntry | ScoreIsNan {
  claim terminates
  claim before evaluate<Value, Score>(candidate) {
    may_score<Value, Score>(candidate, allowed, budget, target, patience, old record.entries)
      and is_short_of_target(:lowest, allowed, target, old record.entries)
      and has_patience_left(:lowest, allowed, patience, old record.entries)
      and entries.are_valid(allowed, old record.entries, starts)
  } except [score]

  claim fails
    == (not is_valid(allowed, budget, target, patience)
      or not entries.are_valid(allowed, old record.entries, starts)
      or has_scoring_failed<Value, Score>()) except [score]
  claim if succeeds {
    is_true_outcome(result, :lowest, allowed, budget, target, patience, old record.entries)
  } except [score]

  claim if is_valid(allowed, budget, target, patience)
      and entries.are_valid(allowed, old record.entries, starts) {
    is_true_record(record, :lowest, allowed, old record.entries)
  } else {
    identical(record, old record)
  } except [score]

  entries.check(allowed, record.entries, starts)
  optimize(
    :lowest,
    allowed,
    budget,
    edit rng,
    score,
    target,
    patience,
    starts,
    edit record,
    is_recording: true,
  )
}

// The record's entries are the earlier results. The caller checks those and the starts, so that
// maximize and minimize can't fail with InvalidEntry.
fn optimize<Value: Owned + Equal + Copy, Score: Owned + Ordered + Copy, E>(
  goal: Goal,
  allowed: [List<Value>],
  budget: Int,
  edit rng: Rng,
  score: fn([Value]) -> Score fails E,
  target: Score?,
  patience: Int?,
  starts: [List<Value>],
  edit record: Record<Value, Score>,
  is_recording: Bool,
) -> Outcome<Value, Score> fails E | InvalidChoices | InvalidLimit | ScoreIsNan {
  proved require entries.are_valid(allowed, record.entries, starts)
  claim terminates
  claim before evaluate<Value, Score>(candidate) {
    may_score<Value, Score>(candidate, allowed, budget, target, patience, old record.entries)
      and is_short_of_target(goal, allowed, target, old record.entries)
  } except [score]

  claim before evaluate<Value, Score>(_) {
    has_patience_left(goal, allowed, patience, old record.entries)
  } except [score]

  claim fails
    == (not is_valid(allowed, budget, target, patience)
      or has_scoring_failed<Value, Score>()) except [score]
  claim if succeeds {
    is_true_outcome(result, goal, allowed, budget, target, patience, old record.entries)
  } except [score]

  claim if is_valid(allowed, budget, target, patience) {
    not is_recording or is_true_record(record, goal, allowed, old record.entries)
  } else {
    identical(record, old record)
  } except [score]

  if budget < 1 { fail InvalidLimit.budget_below_one }
  if target != target { fail InvalidLimit.target_is_nan }
  if patience is some(scores) and scores < 1 { fail InvalidLimit.patience_below_one }

  var ledger = Ledger.new(Space.new(allowed), goal, budget, target, patience, is_recording)
  ledger.inherit(record.entries)

  // This brings in history_stands_for_earlier_results, for the claims about the patience.
  prove ledger.stands_for(allowed, record.entries)
  start_rows = entries.rows_of(starts, ledger.space)
  findings = search.run(edit ledger, start_rows, edit rng, score) catch problem {
    prove if ledger.memory.best is some(best) {
      is_unbeaten(best.score, goal, allowed, old record.entries)
    }

    ledger.write_to(edit record)
    prove if record.best is some(best) {
      is_genuine(best.candidate, best.score, allowed, old record.entries)
    }

    fail problem
  }

  best = ledger.memory.best else panic("a search scores at least one row")
  candidate = ledger.space.candidate(best.row)

  // The best row came from a call or an earlier result, and so did each row of a ledger that has
  // them all.
  prove is_genuine(candidate, best.score, allowed, old record.entries)

  prove every other: List<Value> {
    if ledger.has_scored_all() and space.allows(ledger.space.values, other) {
      has_score(other, old record.entries)
    }
  } by {
    a_full_ledger_has_each_candidate(ledger, other)
  }

  proof waiting_tells_if_it_has_improved_lately(ledger)
  outcome = Outcome {
    best: candidate,
    score: best.score,
    evaluations: ledger.evaluations(),
    ending: ending_of(ledger),
    groups: findings.groups,
    confirmed_groups: findings.confirmed,
    tree: findings.tree,
  }

  ledger.write_to(edit record)
  outcome
}

fn ending_of<Value: Owned + Equal + Copy, Score: Owned + Ordered + Copy>(
  ledger: Ledger<Value, Score>,
) -> Ending {
  if ledger.has_reached_target() { return :target_reached }
  if ledger.has_scored_all() { return :all_scored }
  if ledger.patience.has_run_out() { :stalled } else { :budget_spent }
}

// The claims above use these. Each call of evaluate is one call of the scoring function. That
// function may run a search of its own, and `except [score]` keeps that one's calls out of the
// count.

spec fn is_valid<Value: Owned + Equal + Copy, Score: Owned + Ordered>(
  allowed: [List<Value>],
  budget: Int,
  target: Score?,
  patience: Int?,
) -> Bool {
  budget >= 1
    and target == target
    and (if patience is some(scores) { scores >= 1 })
    and every listed in allowed {
      listed.size >= 1 and every value in listed { value == value }
    }
}

// Nothing has gone wrong, the budget has room for one more call, and the candidate is allowed and
// has no score yet.
spec fn may_score<Value: Owned + Equal + Copy, Score: Owned + Ordered>(
  candidate: [Value],
  allowed: [List<Value>],
  budget: Int,
  target: Score?,
  patience: Int?,
  earlier: [Entry<Value, Score>],
) -> Bool {
  is_valid(allowed, budget, target, patience)
    and not has_scoring_failed<Value, Score>()
    and evaluate.calls.size < budget
    and space.allows(allowed, candidate)
    and not has_score(candidate, earlier)
}

spec fn has_score<Value: Owned + Equal + Copy, Score: Owned>(
  candidate: [Value],
  earlier: [Entry<Value, Score>],
) -> Bool {
  (any evaluate<Value, Score>(asked) returned _ { asked == candidate })
    or any entry in earlier { entry.candidate == candidate }
}

// No call has met the target, and nor has an earlier result.
spec fn is_short_of_target<Value: Owned + Equal + Copy, Score: Owned + Ordered + Copy>(
  goal: Goal,
  allowed: [List<Value>],
  target: Score?,
  earlier: [Entry<Value, Score>],
) -> Bool {
  if target is some(wanted) {
    (every evaluate<Value, Score>(_) returned found { goal.prefers(wanted, found) })
      and every index, entry in earlier {
        if entries.counts(allowed, earlier, index) { goal.prefers(wanted, entry.score) }
      }
  }
}

// The patience is more than the calls so far, or one of that many latest calls gave a new best.
spec fn has_patience_left<Value: Owned + Equal + Copy, Score: Owned + Ordered + Copy>(
  goal: Goal,
  allowed: [List<Value>],
  patience: Int?,
  earlier: [Entry<Value, Score>],
) -> Bool {
  scores = new_scores<Value, Score>()
  if patience is some(few) {
    scores.size < few or has_new_best_lately(goal, scores, few, allowed, earlier)
  }
}

// A search only stalls if it has had more scores than its patience, and none of that many latest
// calls gave a new best. If the calls have used up the patience, it doesn't blame the budget.
spec fn is_true_to_patience<Value: Owned + Equal + Copy, Score: Owned + Ordered + Copy>(
  outcome: Outcome<Value, Score>,
  goal: Goal,
  allowed: [List<Value>],
  patience: Int?,
  earlier: [Entry<Value, Score>],
) -> Bool {
  scores = new_scores<Value, Score>()
  scores.size == outcome.evaluations
    and (if outcome.ending == :budget_spent { has_patience_left(goal, allowed, patience, earlier) })
    and if outcome.ending == :stalled {
      patience is some(few)
        and earlier.size + scores.size > few
        and not has_new_best_lately(goal, scores, few, allowed, earlier)
    }
}

// All that's claimed of an outcome.
spec fn is_true_outcome<Value: Owned + Equal + Copy, Score: Owned + Ordered + Copy>(
  outcome: Outcome<Value, Score>,
  goal: Goal,
  allowed: [List<Value>],
  budget: Int,
  target: Score?,
  patience: Int?,
  earlier: [Entry<Value, Score>],
) -> Bool {
  is_true_to_calls(outcome, allowed, earlier)
    and is_true_to_ending(outcome, allowed, budget, earlier)
    and is_true_to_patience(outcome, goal, allowed, patience, earlier)
    and are_sound(outcome.tree, outcome.groups, outcome.confirmed_groups, allowed.size)
    and is_unbeaten(outcome.score, goal, allowed, earlier)
    and (outcome.ending == :target_reached)
      == (target is some(wanted) and not goal.prefers(wanted, outcome.score))
}

// The record has the earlier results, and then an entry for each call that gave a score. It has the
// best of those that count, if there are any.
spec fn is_true_record<Value: Owned + Equal + Copy, Score: Owned + Ordered + Copy>(
  record: Record<Value, Score>,
  goal: Goal,
  allowed: [List<Value>],
  earlier: [Entry<Value, Score>],
) -> Bool {
  paid = evaluate.calls.size - Int(has_scoring_failed<Value, Score>())
  record.entries.size == earlier.size + paid
    and paid >= 0
    and identical(record.entries[..earlier.size], earlier)
    and (every evaluate<Value, Score>(candidate) returned found {
      found != found or any entry in record.entries[earlier.size..] {
        entry.candidate == candidate and entry.score == found
      }
    })
    and if record.best is some(best) {
      is_genuine(best.candidate, best.score, allowed, earlier)
        and is_unbeaten(best.score, goal, allowed, earlier)
    } else {
      paid == 0 and every entry in earlier { not space.allows(allowed, entry.candidate) }
    }
}

// No call did better, and nor did an earlier result.
spec fn is_unbeaten<Value: Owned + Equal + Copy, Score: Owned + Ordered + Copy>(
  score: Score,
  goal: Goal,
  allowed: [List<Value>],
  earlier: [Entry<Value, Score>],
) -> Bool {
  (every evaluate<Value, Score>(_) returned found {
    found != found or not goal.prefers(found, score)
  })
    and every index, entry in earlier {
      if entries.counts(allowed, earlier, index) { not goal.prefers(entry.score, score) }
    }
}

// The candidate is allowed, and was given this score by a call or an earlier result.
spec fn is_genuine<Value: Owned + Equal + Copy, Score: Owned + Ordered + Copy>(
  candidate: [Value],
  score: Score,
  allowed: [List<Value>],
  earlier: [Entry<Value, Score>],
) -> Bool {
  space.allows(allowed, candidate)
    and ((any evaluate<Value, Score>(asked) returned found {
      asked == candidate and found == score
    })
      or any index, entry in earlier {
        entries.counts(allowed, earlier, index)
          and entry.candidate == candidate
          and entry.score == score
      })
}

// The outcome counts the calls, and has an allowed candidate with the score that it was given.
spec fn is_true_to_calls<Value: Owned + Equal + Copy, Score: Owned + Ordered + Copy>(
  outcome: Outcome<Value, Score>,
  allowed: [List<Value>],
  earlier: [Entry<Value, Score>],
) -> Bool {
  outcome.evaluations == evaluate.calls.size
    and is_genuine(outcome.best, outcome.score, allowed, earlier)
}

// A search that hasn't met a target has spent its whole budget, or scored every allowed candidate.
spec fn is_true_to_ending<Value: Owned + Equal + Copy, Score: Owned + Ordered + Copy>(
  outcome: Outcome<Value, Score>,
  allowed: [List<Value>],
  budget: Int,
  earlier: [Entry<Value, Score>],
) -> Bool {
  (if outcome.ending == :budget_spent { evaluate.calls.size == budget })
    and if outcome.ending == :all_scored {
      every candidate: List<Value> {
        if space.allows(allowed, candidate) { has_score(candidate, earlier) }
      }
    }
}
