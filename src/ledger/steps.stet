// What each step of a search claims about its calls of the scoring function.
//
// A step is any function that's given the ledger to edit and the scoring function. Each one makes
// the same two claims, which its caller puts together to make them of itself:
//
//   claim before evaluate<Value, Score>(candidate) { (old ledger).may_ask(candidate) } except [score]
//   claim ledger.accounts_for_step(old ledger, fails) except [score]
//
// A step's account only goes back to where that step began, and the prover is slow to join more
// than two. So a caller states its own account so far, with accounts_for_calls_since, as each
// loop's invariant and between two steps in a row.
part of ledger

// Whether the scoring function may be given this candidate next, in a step that began with self.
pub spec fn Ledger.may_ask(self, candidate: [Value]) -> Bool {
  @spent + evaluate.calls.size < @budget
    and space.allows(@space.values, candidate)
    and @recall(@space.row_of(candidate)) is none
    and not @has_reached_target()
    and @may_go_on()
    and not has_scoring_failed<Value, Score>()
    and every evaluate<Value, Score>(asked) returned found {
      @space.row_of(asked) != @space.row_of(candidate)
        and if @target is some(target) { @prefers(target, found) }
    }
}

// Whether the calls of a step that began with self have left some patience.
spec fn Ledger.may_go_on(self) -> Bool {
  scores = new_scores<Value, Score>()
  if @patience.limit is some(patience) {
    @spent + scores.size < patience
      or has_improved_lately(@memory.goal, @memory.history() + scores, patience)
  }
}

// Whether self is what start became in a step that has now returned or failed.
pub spec fn Ledger.accounts_for_step(self, start: Ledger<Value, Score>, has_failed: Bool) -> Bool {
  if has_failed { @accounts_for_failure_since(start) } else { @accounts_for_calls_since(start) }
}

// Whether self is what start became by recording the calls that have been made since.
pub spec fn Ledger.accounts_for_calls_since(self, start: Ledger<Value, Score>) -> Bool {
  @keeps_scores_since(start)
    and @spent == start.spent + evaluate.calls.size
    and @spent == start.spent + new_scores<Value, Score>().size
    and identical(@memory.history(), start.memory.history() + new_scores<Value, Score>())
    and evaluate never failed
    and (every evaluate<Value, Score>(_) returned found { found == found })
    and if @target is some(target) and not @has_reached_target() {
      not start.has_reached_target()
        and every evaluate<Value, Score>(_) returned found { @prefers(target, found) }
    }
}

// The same, but one of those calls went wrong, and that one is left out.
spec fn Ledger.accounts_for_failure_since(self, start: Ledger<Value, Score>) -> Bool {
  has_scoring_failed<Value, Score>()
    and @keeps_scores_since(start)
    and @spent == start.spent + evaluate.calls.size - 1
}

// Whether self has what start had, and each score that a call has given since, and no others.
spec fn Ledger.keeps_scores_since(self, start: Ledger<Value, Score>) -> Bool {
  @has_settings_of(start)
    and @steps_left() <= start.steps_left()
    and start.recorded.size <= @recorded.size
    and identical(@recorded[..start.recorded.size], start.recorded)
    and @memory.has_scores_of(start.memory)
    and (every evaluate<Value, Score>(candidate) returned found {
      if found == found {
        @recall(@space.row_of(candidate)) == found
          and if @is_recording {
            any entry in @recorded { entry.candidate == candidate and entry.score == found }
          }
      }
    })
    and (every key, _ in @memory.scores {
      start.memory.scores.has(key) or any evaluate<Value, Score>(candidate) returned _ {
        space.allows(@space.values, candidate)
          and rows.key_of(@space.row_of(candidate), @space.sizes) == key
      }
    })
    and (@memory.best == start.memory.best or any evaluate<Value, Score>(candidate) returned found {
      @memory.best is some(best)
        and best.score == found
        and space.allows(@space.values, candidate)
        and best.row == @space.row_of(candidate)
    })
}

// The most rows that the search can still meet for the first time.
pub spec fn Ledger.steps_left(self) -> Int { @budget - @spent + @unmet.size }
