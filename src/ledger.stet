// Keeps track of what has been scored. Every call of the scoring function is made here, so this is
// the one place that keeps to the budget and avoids repeats.
import ./entries { Entry, Record }
import ./goal { Goal }
import ./memory { Memory, Scored }
import ./rows
import ./scoring { ScoreIsNan, evaluate, has_scoring_failed, new_scores }
import ./space { Space }

pub type Budget = Int where it >= 0

pub type Ledger<Value: Owned + Equal + Copy, Score: Owned + Ordered + Copy> {
  pub readonly space: Space<Value>,
  pub readonly budget: Budget,
  pub readonly target: Score?,
  pub readonly patience: Int?,
  // The scores of the earlier results that count, and then those of the calls.
  pub readonly memory: Memory<Score>,
  // How many calls have given a score.
  spent: Size = 0,
  // How many scores in a row have been no better than the best before them.
  waited: Size = 0,
  // The keys of the earlier results that the search hasn't come to yet.
  unmet: Set<List<Int>> = Set(),
  // Those of them that are listed after the best, if there's a patience. Each adds to waited when
  // the search comes to it, so that a search that's carried on stalls where one search would.
  unmet_since_best: Set<List<Int>> = Set(),
  // Each call with its score, in order. Whole candidates take far more memory than keys, so this
  // stays empty unless the caller wants a record.
  pub readonly is_recording: Bool,
  pub readonly recorded: List<Entry<Value, Score>> = [],
}
  claim @spent <= @budget and @spent <= @memory.scores.size
  claim @recorded.size == if @is_recording { @spent } else { 0 }
  claim every key, _ in @memory.scores { rows.all_keys(@space.sizes).has(key) }
  claim if @memory.best is some(best) { @vouches_for(best) }
  claim if @patience is not none and @memory.best is some(best) {
    has_been_best_for(@memory.goal, @memory.history(), best.score, @waited + @unmet_since_best.size)
  }
  claim if @memory.best is none { @waited == 0 and @unmet_since_best.size == 0 }
  claim every key in @unmet_since_best { @memory.scores.has(key) }
  claim @unmet_since_best.size == 0 or @waited >= @spent

pub fn Ledger.new(
  take space: Space<Value>,
  goal: Goal,
  budget: Budget,
  take target: Score?,
  patience: Int? = none,
  is_recording: Bool = false,
) -> Ledger<Value, Score> {
  Ledger { space, budget, target, patience, memory: Memory.new(goal), is_recording }
}

// Takes in the first score of each earlier result that's still allowed.
pub fn Ledger.inherit(edit self, earlier: [Entry<Value, Score>]) {
  proved require entries.are_well_formed(earlier, @space.values.size)
  proved require @memory.scores.size == 0
  claim identical(self, Ledger {
    ..old self,
    memory: @memory,
    unmet: @unmet,
    unmet_since_best: @unmet_since_best,
  })

  claim @memory.goal == old @memory.goal
  claim @holds_just(earlier, earlier.size) and @memory.history().size <= earlier.size

  // In a record, most candidates are much like the one before.
  var row = List.filled(@space.sizes.size, 0)
  for done, entry in earlier {
    invariant identical(self, Ledger {
      ..old self,
      memory: @memory,
      unmet: @unmet,
      unmet_since_best: @unmet_since_best,
    })

    invariant rows.fits(row, @space.sizes) and @holds_just(earlier, done)
    invariant @memory.scores.size <= done and @memory.goal == old @memory.goal

    row = @space.find_row(entry.candidate, row) else continue
    key = rows.pack(row, @space.sizes)
    prove every other: List<Value> {
      if space.allows(@space.values, other)
          and rows.key_of(@space.row_of(other), @space.sizes) == key {
        other == entry.candidate
      }
    } by {
      rows.a_key_has_one_row(@space.row_of(other), row, @space.sizes)
      space.a_row_has_one_candidate(@space, other, entry.candidate)
    }

    prove entries.counts(@space.values, earlier, done) == not @memory.scores.has(key)
    if @memory.scores.has(key) { continue }
    @unmet.add(key)
    @remember(key, row, entry.score, is_earlier: true)
  }
}

pub fn Ledger.prefers(self, one: Score, other: Score) -> Bool { @memory.goal.prefers(one, other) }

pub fn Ledger.evaluations(self) -> Size { @spent }

// Whether this search has been given the row's score. An earlier result counts as new until then,
// so that a search takes the same course whether its scores come from calls or from a record.
pub fn Ledger.has_met(self, row: [Int]) -> Bool {
  claim result == @is_met(row)

  key = rows.pack(row, @space.sizes)
  @memory.scores.has(key) and not @unmet.has(key)
}

pub fn Ledger.has_scored_all(self) -> Bool {
  claim result == @has_scored_first(rows.product_of(@space.sizes))

  proof counting_tells_if_all_are_scored(self)
  @memory.scores.size == rows.count(@space.sizes)
}

pub fn Ledger.has_reached_target(self) -> Bool {
  @target is some(target) and @memory.best is some(best) and not @prefers(target, best.score)
}

pub fn Ledger.has_stalled(self) -> Bool { @patience is some(patience) and @waited >= patience }

pub fn Ledger.is_closed(self) -> Bool {
  @evaluations() >= @budget or @has_reached_target() or @has_stalled()
}

// Returns a row's score, from memory if it has been scored before. Returns none if it hasn't, and
// the ledger is closed.
pub fn Ledger.score_of<Value, Score, E>(
  edit self,
  row: [Int],
  score: fn([Value]) -> Score fails E,
) -> Score? fails E | ScoreIsNan {
  proved require rows.fits(row, @space.sizes)
  claim before evaluate<Value, Score>(candidate) { (old self).may_ask(candidate) } except [score]
  claim before evaluate<Value, Score>(_) { (old self).may_go_on() } except [score]
  claim if succeeds { @accounts_for_calls_since(old self) } except [score]
  claim if fails { @accounts_for_failure_since(old self) } except [score]
  claim @steps_left() <= (old self).steps_left()
  claim if succeeds { result == @recall(row) }
  claim if succeeds and not (old self).is_closed() { result is not none }
  claim if succeeds and not (old self).is_closed() and not (old self).is_met(row) {
    @steps_left() < (old self).steps_left()
  }

  key = rows.pack(row, @space.sizes)
  if @memory.scores.get(key) is some(known) {
    @unmet.swap_remove(key)
    if @unmet_since_best.swap_remove(key) { @waited += 1 }
    return known
  }

  if @is_closed() { return none }

  proof waiting_tells_if_it_has_improved_lately(self)
  candidate = @space.candidate(row)
  found = evaluate(candidate, score)
  if found != found { fail ScoreIsNan { evaluation: @evaluations() + 1 } }
  @remember(key, row, found, is_earlier: false)
  @spent += 1
  if @is_recording { @recorded.push(Entry { candidate, score: found }) }
  found
}

// Keeps a new score, which either is the best or lengthens the wait for a better one.
fn Ledger.remember(edit self, take key: List<Int>, row: [Int], found: Score, is_earlier: Bool) {
  proved require rows.fits(row, @space.sizes) and key == rows.key_of(row, @space.sizes)
  proved require not @memory.scores.has(key) and found == found
  proved require not is_earlier or @spent == 0

  proof rows.all_keys_has_each_row(row, @space.sizes)
  if @memory.remember(key, row, found) {
    @waited = 0
    @unmet_since_best = Set()
  } else if not is_earlier {
    @waited += 1
  } else if @patience is not none {
    @unmet_since_best.add(key)
  }
}

// Moves the recorded calls to the end of a record, and gives it the best candidate so far.
pub fn Ledger.write_to(take self, edit record: Record<Value, Score>) {
  claim identical(record.entries, old record.entries + (old self).recorded)
  claim (record.best is none) == ((old self).memory.best is none)

  // Only the candidate that's written has the best row.
  claim if record.best is some(written) and (old self).memory.best is some(best) {
    identical(written.score, best.score)
      and space.allows((old self).space.values, written.candidate)
      and every other: List<Value> {
        if space.allows((old self).space.values, other)
            and (old self).space.row_of(other) == best.row {
          other == written.candidate
        }
      }
  }

  record.best =
    @memory.best.map(best => Entry { candidate: @space.candidate(best.row), score: best.score })
  record.entries.append(take @recorded)
}

// The claims are written in terms of these definitions.

pub spec fn Ledger.recall(self, row: [Int]) -> Score? {
  @memory.scores.get(rows.key_of(row, @space.sizes))
}

pub spec fn Ledger.is_met(self, row: [Int]) -> Bool {
  @recall(row) is not none and not @unmet.has(rows.key_of(row, @space.sizes))
}

// The most rows that the search can still meet for the first time.
pub spec fn Ledger.steps_left(self) -> Int { @budget - @spent + @unmet.size }

// Whether every row below this rank has been scored.
pub spec fn Ledger.has_scored_first(self, rank: Int) -> Bool {
  0 <= rank <= rows.product_of(@space.sizes)
    and every earlier in 0..rank { @recall(rows.row_at(@space.sizes, earlier)) is not none }
}

// Whether the row is one that may be tried, and this is the score that it was given.
pub spec fn Ledger.vouches_for(self, scored: Scored<Score>) -> Bool {
  rows.fits(scored.row, @space.sizes) and @recall(scored.row) == scored.score
}

// Whether self has the scores of those of the first few earlier results that count, and no others.
pub spec fn Ledger.holds_just(self, earlier: [Entry<Value, Score>], few: Int) -> Bool {
  0 <= few <= earlier.size
    and (every index in 0..few {
      entry = earlier[index]
      (if space.allows(@space.values, entry.candidate) {
        @recall(@space.row_of(entry.candidate)) is not none
      })
        and if entries.counts(@space.values, earlier, index) {
          @recall(@space.row_of(entry.candidate)) == entry.score
        }
    })
    and (every key, _ in @memory.scores {
      any index in 0..few {
        space.allows(@space.values, earlier[index].candidate)
          and rows.key_of(@space.row_of(earlier[index].candidate), @space.sizes) == key
      }
    })
    and if @memory.best is some(best) {
      any index in 0..few {
        entries.counts(@space.values, earlier, index)
          and best.score == earlier[index].score
          and best.row == @space.row_of(earlier[index].candidate)
      }
    }
}

// Whether self has the scores of just those earlier results that count among the caller's choices.
pub spec fn Ledger.stands_for(
  self,
  allowed: [List<Value>],
  earlier: [Entry<Value, Score>],
) -> Bool {
  opaque

  @holds_just(earlier, earlier.size) and every index in 0..earlier.size {
    entries.counts(allowed, earlier, index) == entries.counts(@space.values, earlier, index)
  }
}

// Whether there's a score at this index, and it's better than all those before it.
pub spec fn is_improvement<Score: Ordered>(goal: Goal, scores: [Score], at: Int) -> Bool {
  0 <= at < scores.size and every before in 0..at { goal.prefers(scores[at], scores[before]) }
}

// Whether best came as an improvement, with just this many scores after it.
spec fn has_been_best_for<Score: Ordered>(
  goal: Goal,
  scores: [Score],
  best: Score,
  later: Int,
) -> Bool {
  opaque

  at = scores.size - 1 - later
  is_improvement(goal, scores, at) and scores[at] == best
}

// Whether one of the last few scores is an improvement.
pub spec fn has_improved_lately<Score: Ordered>(goal: Goal, scores: [Score], few: Int) -> Bool {
  opaque

  any at in scores.size - few..scores.size { is_improvement(goal, scores, at) }
}

// The same, where an improvement also has to beat each earlier result that counts.
pub spec fn has_new_best_lately<Value: Owned + Equal + Copy, Score: Owned + Ordered>(
  goal: Goal,
  scores: [Score],
  few: Int,
  allowed: [List<Value>],
  earlier: [Entry<Value, Score>],
) -> Bool {
  opaque

  any at in scores.size - few..scores.size {
    is_improvement(goal, scores, at) and every index, entry in earlier {
      if entries.counts(allowed, earlier, index) { goal.prefers(scores[at], entry.score) }
    }
  }
}

// Whether the scoring function may be given this candidate next, in a step that began with self.
pub spec fn Ledger.may_ask(self, candidate: [Value]) -> Bool {
  @spent + evaluate.calls.size < @budget
    and space.allows(@space.values, candidate)
    and @recall(@space.row_of(candidate)) is none
    and not @has_reached_target()
    and not has_scoring_failed<Value, Score>()
    and every evaluate<Value, Score>(earlier) returned found {
      @space.row_of(earlier) != @space.row_of(candidate)
        and if @target is some(target) { @prefers(target, found) }
    }
}

// Whether the calls of a step that began with self have left some patience.
pub spec fn Ledger.may_go_on(self) -> Bool {
  scores = new_scores<Value, Score>()
  if @patience is some(patience) {
    @spent + scores.size < patience
      or has_improved_lately(@memory.goal, @memory.history() + scores, patience)
  }
}

// Whether self is what start became by recording the calls that have been made since.
pub spec fn Ledger.accounts_for_calls_since(self, start: Ledger<Value, Score>) -> Bool {
  @keeps_scores_since(start)
    and @spent == start.spent + evaluate.calls.size
    and @spent == start.spent + new_scores<Value, Score>().size
    and identical(@memory.history(), start.memory.history() + new_scores<Value, Score>())
    and evaluate never failed
    and (every evaluate<Value, Score>(_) returned found { found == found })
    and if @target is some(target) and not @has_reached_target() {
      not start.has_reached_target()
        and every evaluate<Value, Score>(_) returned found { @prefers(target, found) }
    }
}

// The same, but one of those calls went wrong, and that one is left out.
pub spec fn Ledger.accounts_for_failure_since(self, start: Ledger<Value, Score>) -> Bool {
  has_scoring_failed<Value, Score>()
    and @keeps_scores_since(start)
    and @spent == start.spent + evaluate.calls.size - 1
}

// Whether self has what start had, and each score that a call has given since, and no others.
pub spec fn Ledger.keeps_scores_since(self, start: Ledger<Value, Score>) -> Bool {
  identical(@space, start.space)
    and @memory.goal == start.memory.goal
    and @budget == start.budget
    and identical(@target, start.target)
    and @patience == start.patience
    and @is_recording == start.is_recording
    and start.recorded.size <= @recorded.size
    and identical(@recorded[..start.recorded.size], start.recorded)
    and (every key: List<Int> {
      if start.memory.scores.has(key) {
        identical(@memory.scores.get(key), start.memory.scores.get(key))
      }
    })
    and (every evaluate<Value, Score>(candidate) returned found {
      if found == found {
        @recall(@space.row_of(candidate)) == found
          and if @is_recording {
            any entry in @recorded { entry.candidate == candidate and entry.score == found }
          }
      }
    })
    and (every key, _ in @memory.scores {
      start.memory.scores.has(key) or any evaluate<Value, Score>(candidate) returned _ {
        space.allows(@space.values, candidate)
          and rows.key_of(@space.row_of(candidate), @space.sizes) == key
      }
    })
    and (@memory.best == start.memory.best or any evaluate<Value, Score>(candidate) returned found {
      @memory.best is some(best)
        and best.score == found
        and space.allows(@space.values, candidate)
        and best.row == @space.row_of(candidate)
    })
}

pub proof fn waiting_tells_if_it_has_improved_lately<Value: Owned + Equal + Copy, Score: Owned + Ordered + Copy>(
  ledger: Ledger<Value, Score>,
) {
  claim if ledger.patience is some(patience) and not ledger.has_stalled() {
    ledger.spent < patience
      or has_improved_lately(ledger.memory.goal, ledger.memory.history(), patience)
  }

  claim if ledger.patience is some(patience) and patience >= 1 and ledger.has_stalled() {
    ledger.memory.history().size > patience
      and not has_improved_lately(ledger.memory.goal, ledger.memory.history(), patience)
  }
}

pub proof fn history_stands_for_earlier_results<Value: Owned + Equal + Copy, Score: Owned + Ordered + Copy>(
  ledger: Ledger<Value, Score>,
  goal: Goal,
  scores: [Score],
  few: Int,
  allowed: [List<Value>],
  earlier: [Entry<Value, Score>],
) {
  about ledger.stands_for(allowed, earlier),
    has_new_best_lately(goal, scores, few, allowed, earlier)
  spec history = ledger.memory.history() + scores

  require ledger.stands_for(allowed, earlier), goal == ledger.memory.goal

  claim if has_new_best_lately(goal, scores, few, allowed, earlier) {
    has_improved_lately(goal, history, few)
  } else {
    scores.size < few or not has_improved_lately(goal, history, few)
  }

  prove every at in 0..scores.size {
    is_improvement(goal, history, ledger.memory.history().size + at)
      == (is_improvement(goal, scores, at) and every index, entry in earlier {
        if entries.counts(allowed, earlier, index) { goal.prefers(scores[at], entry.score) }
      })
  }
}

pub proof fn ranks_are_evaluations<Value: Owned + Equal + Copy, Score: Owned + Ordered + Copy>(
  ledger: Ledger<Value, Score>,
  rank: Int,
) {
  require ledger.has_scored_first(rank)
  claim rank <= ledger.memory.scores.size

  rows.all_keys_has_no_repeats(ledger.space.sizes)
  pigeonhole(rows.all_keys(ledger.space.sizes)[..rank], key => key, ledger.memory.scores.keys())
}

pub proof fn a_full_ledger_has_each_candidate<Value: Owned + Equal + Copy, Score: Owned + Ordered + Copy>(
  ledger: Ledger<Value, Score>,
  candidate: [Value],
) {
  spec sizes = ledger.space.sizes
  spec row = ledger.space.row_of(candidate)

  require ledger.has_scored_first(rows.product_of(sizes))
  require space.allows(ledger.space.values, candidate)

  claim ledger.memory.scores.has(rows.key_of(row, sizes))

  // Only an equal candidate could have put its key there.
  claim every other: List<Value> {
    if space.allows(ledger.space.values, other)
        and rows.key_of(ledger.space.row_of(other), sizes) == rows.key_of(row, sizes) {
      other == candidate
    }
  } by {
    rows.a_key_has_one_row(ledger.space.row_of(other), row, sizes)
  }

  rows.all_keys_has_each_row(row, sizes)
}

proof fn counting_tells_if_all_are_scored<Value: Owned + Equal + Copy, Score: Owned + Ordered + Copy>(
  ledger: Ledger<Value, Score>,
) {
  spec total = rows.product_of(ledger.space.sizes)
  claim (ledger.memory.scores.size == total) == ledger.has_scored_first(total)

  pigeonhole(ledger.memory.scores.keys(), key => key, rows.all_keys(ledger.space.sizes))
  if ledger.has_scored_first(total) { ranks_are_evaluations(ledger, total) }
}
