// What each of the six public calls promises, in terms of its arguments and of the calls that it
// makes of the scoring function. Each call of evaluate is one of those.
//
// These definitions check the search, so don't share its code with them. In particular, they
// compare scores for themselves, so that a slip in Goal.prefers can't go unnoticed.
import ../linkage { Outcome }
import ./entries { Entry, Record }
import ./findings { are_sound }
import ./goal { Goal }
import ./patience { has_new_best_lately }
import ./scoring { evaluate, has_scoring_failed, new_scores }
import ./space

// The arguments of a search, apart from its random numbers and its scoring function.
pub data Request<Value: Owned + Equal + Copy, Score: Owned + Ordered + Copy> {
  goal: Goal,
  allowed: [List<Value>],
  budget: Int,
  target: Score?,
  patience: Int?,
  earlier: [Entry<Value, Score>],
  starts: [List<Value>],
}

pub fn Request.new(
  goal: Goal,
  allowed: [List<Value>],
  budget: Int,
  take target: Score?,
  patience: Int?,
  earlier: [Entry<Value, Score>] = [],
  starts: [List<Value>] = [],
) -> Request<Value, Score> {
  // A public call builds its claims' request and its own with this, so a slip here would be in
  // both.
  claim result.goal == goal and result.budget == budget and result.patience == patience
  claim identical(result.allowed, allowed) and identical(result.target, old target)
  claim identical(result.earlier, earlier) and identical(result.starts, starts)

  Request { goal, allowed, budget, target, patience, earlier, starts }
}

// When it fails.

pub spec fn Request.must_fail(self) -> Bool {
  not @is_valid() or has_scoring_failed<Value, Score>()
}

pub spec fn Request.is_valid(self) -> Bool {
  entries.are_valid(@allowed, @earlier, @starts)
    and @budget >= 1
    and @target == @target
    and (if @patience is some(few) { few >= 1 })
    and every listed in @allowed {
      listed.size >= 1 and every value in listed { value == value }
    }
}

// When it calls the scoring function.

// Nothing has gone wrong, no limit has been reached, and the candidate is allowed and has no score.
pub spec fn Request.may_score(self, candidate: [Value]) -> Bool {
  not @must_fail()
    and evaluate.calls.size < @budget
    and @is_short_of_target()
    and @has_patience_left()
    and space.allows(@allowed, candidate)
    and not @has_score(candidate)
}

// No call has met the target, and nor has an earlier result.
spec fn Request.is_short_of_target(self) -> Bool {
  if @target is some(wanted) {
    (every evaluate<Value, Score>(_) returned found { @is_worse(found, wanted) })
      and every index, entry in @earlier {
        if entries.counts(@allowed, @earlier, index) { @is_worse(entry.score, wanted) }
      }
  }
}

// The patience is more than the calls so far, or one of that many latest calls gave a new best.
spec fn Request.has_patience_left(self) -> Bool {
  scores = new_scores<Value, Score>()
  if @patience is some(few) {
    scores.size < few or has_new_best_lately(@goal, scores, few, @allowed, @earlier)
  }
}

pub spec fn Request.has_score(self, candidate: [Value]) -> Bool {
  (any evaluate<Value, Score>(asked) returned _ { asked == candidate })
    or any entry in @earlier { entry.candidate == candidate }
}

// What it returns.

pub spec fn Request.is_answered_by(self, outcome: Outcome<Value, Score>) -> Bool {
  outcome.evaluations == evaluate.calls.size
    and outcome.evaluations == new_scores<Value, Score>().size
    and @is_genuine(outcome.best, outcome.score)
    and @is_unbeaten(outcome.score)
    and @explains_ending(outcome)
    and are_sound(outcome.tree, outcome.groups, outcome.confirmed_groups, @allowed.size)
}

// The candidate is allowed, and was given this score by a call or an earlier result.
pub spec fn Request.is_genuine(self, candidate: [Value], score: Score) -> Bool {
  space.allows(@allowed, candidate)
    and ((any evaluate<Value, Score>(asked) returned found {
      asked == candidate and found == score
    })
      or any index, entry in @earlier {
        entries.counts(@allowed, @earlier, index)
          and entry.candidate == candidate
          and entry.score == score
      })
}

// No call did better, and nor did an earlier result.
pub spec fn Request.is_unbeaten(self, score: Score) -> Bool {
  (every evaluate<Value, Score>(_) returned found { found != found or @is_no_better(found, score) })
    and @is_unbeaten_by_earlier(score)
}

pub spec fn Request.is_unbeaten_by_earlier(self, score: Score) -> Bool {
  every index, entry in @earlier {
    if entries.counts(@allowed, @earlier, index) { @is_no_better(entry.score, score) }
  }
}

// It says that it reached the target just when it did, and any other ending is true too. If the
// calls have used up the patience, it doesn't blame the budget.
spec fn Request.explains_ending(self, outcome: Outcome<Value, Score>) -> Bool {
  (outcome.ending == :target_reached)
      == (@target is some(wanted) and @is_no_better(wanted, outcome.score))
    and (if outcome.ending == :all_scored { @has_every_score() })
    and (if outcome.ending == :stalled { @has_stalled() })
    and if outcome.ending == :budget_spent {
      evaluate.calls.size == @budget and @has_patience_left()
    }
}

spec fn Request.has_every_score(self) -> Bool {
  every candidate: List<Value> {
    if space.allows(@allowed, candidate) { @has_score(candidate) }
  }
}

// It has had more scores than its patience, and none of that many latest calls gave a new best.
spec fn Request.has_stalled(self) -> Bool {
  scores = new_scores<Value, Score>()
  @patience is some(few)
    and @earlier.size + scores.size > few
    and not has_new_best_lately(@goal, scores, few, @allowed, @earlier)
}

// What it leaves in a record, even if it fails.

pub spec fn Request.is_recorded_in(
  self,
  record: Record<Value, Score>,
  before: Record<Value, Score>,
) -> Bool {
  if @is_valid() { @is_true_record(record) } else { identical(record, before) }
}

// The record has the earlier results, and then an entry for each call that gave a score. It has the
// best of those that count, if there are any.
spec fn Request.is_true_record(self, record: Record<Value, Score>) -> Bool {
  paid = evaluate.calls.size - Int(has_scoring_failed<Value, Score>())
  record.entries.size == @earlier.size + paid
    and paid >= 0
    and identical(record.entries[..@earlier.size], @earlier)
    and (every evaluate<Value, Score>(candidate) returned found {
      found != found or any entry in record.entries[@earlier.size..] {
        entry.candidate == candidate and entry.score == found
      }
    })
    and if record.best is some(best) {
      @is_genuine(best.candidate, best.score) and @is_unbeaten(best.score)
    } else {
      paid == 0 and every entry in @earlier { not space.allows(@allowed, entry.candidate) }
    }
}

// How scores compare.

spec fn Request.is_worse(self, one: Score, other: Score) -> Bool {
  if @goal == :highest { one < other } else { one > other }
}

spec fn Request.is_no_better(self, one: Score, other: Score) -> Bool {
  if @goal == :highest { one <= other } else { one >= other }
}
