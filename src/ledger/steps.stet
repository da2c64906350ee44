// What each step of a search claims about its calls of the scoring function.
part of ledger

// Whether the scoring function may be given this candidate next, in a step that began with self.
pub spec fn Ledger.may_ask(self, candidate: [Value]) -> Bool {
  @spent + evaluate.calls.size < @budget
    and space.allows(@space.values, candidate)
    and @recall(@space.row_of(candidate)) is none
    and not @has_reached_target()
    and not has_scoring_failed<Value, Score>()
    and every evaluate<Value, Score>(asked) returned found {
      @space.row_of(asked) != @space.row_of(candidate)
        and if @target is some(target) { @prefers(target, found) }
    }
}

// Whether the calls of a step that began with self have left some patience.
pub spec fn Ledger.may_go_on(self) -> Bool {
  scores = new_scores<Value, Score>()
  if @patience.limit is some(patience) {
    @spent + scores.size < patience
      or has_improved_lately(@memory.goal, @memory.history() + scores, patience)
  }
}

// Whether self is what start became by recording the calls that have been made since.
pub spec fn Ledger.accounts_for_calls_since(self, start: Ledger<Value, Score>) -> Bool {
  @keeps_scores_since(start)
    and @spent == start.spent + evaluate.calls.size
    and @spent == start.spent + new_scores<Value, Score>().size
    and identical(@memory.history(), start.memory.history() + new_scores<Value, Score>())
    and evaluate never failed
    and (every evaluate<Value, Score>(_) returned found { found == found })
    and if @target is some(target) and not @has_reached_target() {
      not start.has_reached_target()
        and every evaluate<Value, Score>(_) returned found { @prefers(target, found) }
    }
}

// The same, but one of those calls went wrong, and that one is left out.
pub spec fn Ledger.accounts_for_failure_since(self, start: Ledger<Value, Score>) -> Bool {
  has_scoring_failed<Value, Score>()
    and @keeps_scores_since(start)
    and @spent == start.spent + evaluate.calls.size - 1
}

// Whether self has what start had, and each score that a call has given since, and no others.
pub spec fn Ledger.keeps_scores_since(self, start: Ledger<Value, Score>) -> Bool {
  @has_settings_of(start)
    and start.recorded.size <= @recorded.size
    and identical(@recorded[..start.recorded.size], start.recorded)
    and (every key: List<Int> {
      if start.memory.scores.has(key) {
        identical(@memory.scores.get(key), start.memory.scores.get(key))
      }
    })
    and (every evaluate<Value, Score>(candidate) returned found {
      if found == found {
        @recall(@space.row_of(candidate)) == found
          and if @is_recording {
            any entry in @recorded { entry.candidate == candidate and entry.score == found }
          }
      }
    })
    and (every key, _ in @memory.scores {
      start.memory.scores.has(key) or any evaluate<Value, Score>(candidate) returned _ {
        space.allows(@space.values, candidate)
          and rows.key_of(@space.row_of(candidate), @space.sizes) == key
      }
    })
    and (@memory.best == start.memory.best or any evaluate<Value, Score>(candidate) returned found {
      @memory.best is some(best)
        and best.score == found
        and space.allows(@space.values, candidate)
        and best.row == @space.row_of(candidate)
    })
}

// The most rows that the search can still meet for the first time.
pub spec fn Ledger.steps_left(self) -> Int { @budget - @spent + @unmet.size }
