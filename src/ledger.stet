// Keeps track of what has been scored. Every call of the scoring function is made here, so this is
// the one place that keeps to the budget and avoids repeats.
import ./entries { Entry, Record }
import ./goal { Goal }
import ./memory { Memory, Scored }
import ./patience { Patience, has_been_best_for, has_improved_lately, is_improvement }
import ./rows
import ./scoring { ScoreIsNan, evaluate, has_scoring_failed, new_scores }
import ./space { Space }

pub type Budget = Int where it >= 0

pub type Ledger<Value: Owned + Equal + Copy, Score: Owned + Ordered + Copy> {
  pub readonly space: Space<Value>,
  pub readonly budget: Budget,
  pub readonly target: Score?,
  pub readonly patience: Patience,
  // The scores of the earlier results that count, and then those of the calls.
  pub readonly memory: Memory<Score>,
  // How many calls have given a score.
  spent: Size = 0,
  // The keys of the earlier results that the search hasn't come to yet.
  unmet: Set<List<Int>> = Set(),
  // Each call with its score, in order. Whole candidates take far more memory than keys, so this
  // stays empty unless the caller wants a record.
  pub readonly is_recording: Bool,
  pub readonly recorded: List<Entry<Value, Score>> = [],
}
  claim @spent <= @budget and @spent <= @memory.scores.size
  claim @recorded.size == if @is_recording { @spent } else { 0 }
  claim every key, _ in @memory.scores { rows.all_keys(@space.sizes).has(key) }
  claim if @memory.best is some(best) { @vouches_for(best) }
  // Each score after the best has been counted or is pending. This is what ties the patience's
  // count to the scores, and the three claims below cover what it leaves open.
  claim if @patience.limit is not none and @memory.best is some(best) {
    has_been_best_for(
      @memory.goal,
      @memory.history(),
      best.score,
      @patience.waited + @patience.pending.size,
    )
  }
  // A search can't stall before it has a score to return.
  claim if @memory.best is none { @patience.waited == 0 and @patience.pending.size == 0 }
  // A new key is never pending already, so adding it makes one more.
  claim every key in @patience.pending { @memory.scores.has(key) }
  // While results are pending, the best may be further back than the patience reaches. But then
  // every call has been counted, so the calls still can't outnumber the patience.
  claim @patience.pending.size == 0 or @patience.waited >= @spent

pub fn Ledger.new(
  take space: Space<Value>,
  goal: Goal,
  budget: Budget,
  take target: Score?,
  patience: Int? = none,
  is_recording: Bool = false,
) -> Ledger<Value, Score> {
  Ledger {
    space,
    budget,
    target,
    patience: Patience.new(patience),
    memory: Memory.new(goal),
    is_recording,
  }
}

// Takes in the first score of each earlier result that's still allowed.
pub fn Ledger.inherit(edit self, earlier: [Entry<Value, Score>]) {
  proved require entries.are_well_formed(earlier, @space.values.size)
  proved require @memory.scores.size == 0
  claim @has_only_inherited_since(old self)
  claim @holds_just(earlier, earlier.size) and @memory.history().size <= earlier.size

  // In a record, most candidates are much like the one before.
  var row = List.filled(@space.sizes.size, 0)
  for done, entry in earlier {
    invariant @has_only_inherited_since(old self)
    invariant rows.fits(row, @space.sizes) and @holds_just(earlier, done)
    invariant @memory.scores.size <= done

    row = @space.find_row(entry.candidate, row) else continue
    key = rows.pack(row, @space.sizes)
    prove every other: List<Value> {
      if space.allows(@space.values, other)
          and rows.key_of(@space.row_of(other), @space.sizes) == key {
        other == entry.candidate
      }
    } by {
      rows.a_key_has_one_row(@space.row_of(other), row, @space.sizes)
      space.a_row_has_one_candidate(@space, other, entry.candidate)
    }

    prove entries.counts(@space.values, earlier, done) == not @memory.scores.has(key)
    if not @memory.scores.has(key) { @add_earlier(key, row, entry.score) }
  }
}

fn Ledger.add_earlier(edit self, take key: List<Int>, row: [Int], score: Score) {
  proved require @is_new(key, row) and score == score and @spent == 0

  proof rows.all_keys_has_each_row(row, @space.sizes)
  is_best = @memory.remember(key, row, score)
  @patience.note_earlier(key, is_best)
  @unmet.add(key)
}

pub fn Ledger.prefers(self, one: Score, other: Score) -> Bool { @memory.goal.prefers(one, other) }

pub fn Ledger.evaluations(self) -> Size { @spent }

// Whether this search has been given the row's score. An earlier result counts as new until then,
// so that a search takes the same course whether its scores come from calls or from a record.
pub fn Ledger.has_met(self, row: [Int]) -> Bool {
  claim result == @is_met(row)

  key = rows.pack(row, @space.sizes)
  @memory.scores.has(key) and not @unmet.has(key)
}

pub fn Ledger.has_scored_all(self) -> Bool {
  claim result == @has_scored_first(rows.product_of(@space.sizes))

  proof counting_tells_if_all_are_scored(self)
  @memory.scores.size == rows.count(@space.sizes)
}

pub fn Ledger.has_reached_target(self) -> Bool {
  @target is some(target) and @memory.best is some(best) and not @prefers(target, best.score)
}

pub fn Ledger.is_closed(self) -> Bool {
  @evaluations() >= @budget or @has_reached_target() or @patience.has_run_out()
}

// Returns a row's score, from memory if it has been scored before. Returns none if it hasn't, and
// the ledger is closed.
pub fn Ledger.score_of<Value, Score, E>(
  edit self,
  row: [Int],
  score: fn([Value]) -> Score fails E,
) -> Score? fails E | ScoreIsNan {
  proved require rows.fits(row, @space.sizes)
  claim before evaluate<Value, Score>(candidate) { (old self).may_ask(candidate) } except [score]
  claim before evaluate<Value, Score>(_) { (old self).may_go_on() } except [score]
  claim if succeeds { @accounts_for_calls_since(old self) } except [score]
  claim if fails { @accounts_for_failure_since(old self) } except [score]
  claim @steps_left() <= (old self).steps_left()
  claim if succeeds { result == @recall(row) }
  claim if succeeds and not (old self).is_closed() { result is not none }
  claim if succeeds and not (old self).is_closed() and not (old self).is_met(row) {
    @steps_left() < (old self).steps_left()
  }

  key = rows.pack(row, @space.sizes)
  if @memory.scores.get(key) is some(known) {
    @unmet.swap_remove(key)
    @patience.come_to(key)
    return known
  }

  if @is_closed() { return none }

  proof waiting_tells_if_it_has_improved_lately(self)
  candidate = @space.candidate(row)
  found = evaluate(candidate, score)
  if found != found { fail ScoreIsNan { evaluation: @evaluations() + 1 } }
  @add_call(key, row, Entry { candidate, score: found })
  found
}

fn Ledger.add_call(edit self, take key: List<Int>, row: [Int], take entry: Entry<Value, Score>) {
  proved require @is_new(key, row) and entry.score == entry.score and @spent < @budget

  proof rows.all_keys_has_each_row(row, @space.sizes)
  is_best = @memory.remember(key, row, entry.score)
  @patience.note_call(is_best)
  @spent += 1
  if @is_recording { @recorded.push(entry) }
}

// Moves the recorded calls to the end of a record, and gives it the best candidate so far.
pub fn Ledger.write_to(take self, edit record: Record<Value, Score>) {
  claim identical(record.entries, old record.entries + (old self).recorded)
  claim (record.best is none) == ((old self).memory.best is none)

  // Only the candidate that's written has the best row.
  claim if record.best is some(written) and (old self).memory.best is some(best) {
    identical(written.score, best.score)
      and space.allows((old self).space.values, written.candidate)
      and every other: List<Value> {
        if space.allows((old self).space.values, other)
            and (old self).space.row_of(other) == best.row {
          other == written.candidate
        }
      }
  }

  record.best =
    @memory.best.map(best => Entry { candidate: @space.candidate(best.row), score: best.score })
  record.entries.append(take @recorded)
}

// The claims are written in terms of these definitions.

pub spec fn Ledger.recall(self, row: [Int]) -> Score? {
  @memory.scores.get(rows.key_of(row, @space.sizes))
}

// Whether the row is one that may be tried, and has this key and no score.
spec fn Ledger.is_new(self, key: [Int], row: [Int]) -> Bool {
  rows.fits(row, @space.sizes) and key == rows.key_of(row, @space.sizes) and @recall(row) is none
}

pub spec fn Ledger.is_met(self, row: [Int]) -> Bool {
  @recall(row) is not none and not @unmet.has(rows.key_of(row, @space.sizes))
}

// The most rows that the search can still meet for the first time.
pub spec fn Ledger.steps_left(self) -> Int { @budget - @spent + @unmet.size }

// Whether every row below this rank has been scored.
pub spec fn Ledger.has_scored_first(self, rank: Int) -> Bool {
  0 <= rank <= rows.product_of(@space.sizes)
    and every earlier in 0..rank { @recall(rows.row_at(@space.sizes, earlier)) is not none }
}

// Whether the row is one that may be tried, and this is the score that it was given.
pub spec fn Ledger.vouches_for(self, scored: Scored<Score>) -> Bool {
  rows.fits(scored.row, @space.sizes) and @recall(scored.row) == scored.score
}

// Whether self differs from start only in what earlier results can change.
pub spec fn Ledger.has_only_inherited_since(self, start: Ledger<Value, Score>) -> Bool {
  @has_settings_of(start) and @spent == start.spent and identical(@recorded, start.recorded)
}

// Whether self was made with the same arguments as other.
spec fn Ledger.has_settings_of(self, other: Ledger<Value, Score>) -> Bool {
  identical(@space, other.space)
    and @memory.goal == other.memory.goal
    and @budget == other.budget
    and identical(@target, other.target)
    and @patience.limit == other.patience.limit
    and @is_recording == other.is_recording
}

// Whether self has the scores of those of the first few earlier results that count, and no others.
pub spec fn Ledger.holds_just(self, earlier: [Entry<Value, Score>], few: Int) -> Bool {
  0 <= few <= earlier.size
    and (every index in 0..few {
      entry = earlier[index]
      (if space.allows(@space.values, entry.candidate) {
        @recall(@space.row_of(entry.candidate)) is not none
      })
        and if entries.counts(@space.values, earlier, index) {
          @recall(@space.row_of(entry.candidate)) == entry.score
        }
    })
    and (every key, _ in @memory.scores {
      any index in 0..few {
        space.allows(@space.values, earlier[index].candidate)
          and rows.key_of(@space.row_of(earlier[index].candidate), @space.sizes) == key
      }
    })
    and if @memory.best is some(best) {
      any index in 0..few {
        entries.counts(@space.values, earlier, index)
          and best.score == earlier[index].score
          and best.row == @space.row_of(earlier[index].candidate)
      }
    }
}

// Whether self has the scores of just those earlier results that count among the caller's choices.
pub spec fn Ledger.stands_for(
  self,
  allowed: [List<Value>],
  earlier: [Entry<Value, Score>],
) -> Bool {
  opaque

  @holds_just(earlier, earlier.size) and every index in 0..earlier.size {
    entries.counts(allowed, earlier, index) == entries.counts(@space.values, earlier, index)
  }
}

// Whether one of the last few scores is an improvement, and beats each earlier result that counts.
pub spec fn has_new_best_lately<Value: Owned + Equal + Copy, Score: Owned + Ordered>(
  goal: Goal,
  scores: [Score],
  few: Int,
  allowed: [List<Value>],
  earlier: [Entry<Value, Score>],
) -> Bool {
  opaque

  any at in scores.size - few..scores.size {
    is_improvement(goal, scores, at) and every index, entry in earlier {
      if entries.counts(allowed, earlier, index) { goal.prefers(scores[at], entry.score) }
    }
  }
}

// Whether the scoring function may be given this candidate next, in a step that began with self.
pub spec fn Ledger.may_ask(self, candidate: [Value]) -> Bool {
  @spent + evaluate.calls.size < @budget
    and space.allows(@space.values, candidate)
    and @recall(@space.row_of(candidate)) is none
    and not @has_reached_target()
    and not has_scoring_failed<Value, Score>()
    and every evaluate<Value, Score>(earlier) returned found {
      @space.row_of(earlier) != @space.row_of(candidate)
        and if @target is some(target) { @prefers(target, found) }
    }
}

// Whether the calls of a step that began with self have left some patience.
pub spec fn Ledger.may_go_on(self) -> Bool {
  scores = new_scores<Value, Score>()
  if @patience.limit is some(patience) {
    @spent + scores.size < patience
      or has_improved_lately(@memory.goal, @memory.history() + scores, patience)
  }
}

// Whether self is what start became by recording the calls that have been made since.
pub spec fn Ledger.accounts_for_calls_since(self, start: Ledger<Value, Score>) -> Bool {
  @keeps_scores_since(start)
    and @spent == start.spent + evaluate.calls.size
    and @spent == start.spent + new_scores<Value, Score>().size
    and identical(@memory.history(), start.memory.history() + new_scores<Value, Score>())
    and evaluate never failed
    and (every evaluate<Value, Score>(_) returned found { found == found })
    and if @target is some(target) and not @has_reached_target() {
      not start.has_reached_target()
        and every evaluate<Value, Score>(_) returned found { @prefers(target, found) }
    }
}

// The same, but one of those calls went wrong, and that one is left out.
pub spec fn Ledger.accounts_for_failure_since(self, start: Ledger<Value, Score>) -> Bool {
  has_scoring_failed<Value, Score>()
    and @keeps_scores_since(start)
    and @spent == start.spent + evaluate.calls.size - 1
}

// Whether self has what start had, and each score that a call has given since, and no others.
pub spec fn Ledger.keeps_scores_since(self, start: Ledger<Value, Score>) -> Bool {
  @has_settings_of(start)
    and start.recorded.size <= @recorded.size
    and identical(@recorded[..start.recorded.size], start.recorded)
    and (every key: List<Int> {
      if start.memory.scores.has(key) {
        identical(@memory.scores.get(key), start.memory.scores.get(key))
      }
    })
    and (every evaluate<Value, Score>(candidate) returned found {
      if found == found {
        @recall(@space.row_of(candidate)) == found
          and if @is_recording {
            any entry in @recorded { entry.candidate == candidate and entry.score == found }
          }
      }
    })
    and (every key, _ in @memory.scores {
      start.memory.scores.has(key) or any evaluate<Value, Score>(candidate) returned _ {
        space.allows(@space.values, candidate)
          and rows.key_of(@space.row_of(candidate), @space.sizes) == key
      }
    })
    and (@memory.best == start.memory.best or any evaluate<Value, Score>(candidate) returned found {
      @memory.best is some(best)
        and best.score == found
        and space.allows(@space.values, candidate)
        and best.row == @space.row_of(candidate)
    })
}

pub proof fn waiting_tells_if_it_has_improved_lately<Value: Owned + Equal + Copy, Score: Owned + Ordered + Copy>(
  ledger: Ledger<Value, Score>,
) {
  claim if ledger.patience.limit is some(patience) and not ledger.patience.has_run_out() {
    ledger.spent < patience
      or has_improved_lately(ledger.memory.goal, ledger.memory.history(), patience)
  }

  claim if ledger.patience.limit is some(patience)
      and patience >= 1
      and ledger.patience.has_run_out() {
    ledger.memory.history().size > patience
      and not has_improved_lately(ledger.memory.goal, ledger.memory.history(), patience)
  }
}

pub proof fn history_stands_for_earlier_results<Value: Owned + Equal + Copy, Score: Owned + Ordered + Copy>(
  ledger: Ledger<Value, Score>,
  goal: Goal,
  scores: [Score],
  few: Int,
  allowed: [List<Value>],
  earlier: [Entry<Value, Score>],
) {
  about ledger.stands_for(allowed, earlier),
    has_new_best_lately(goal, scores, few, allowed, earlier)
  spec history = ledger.memory.history() + scores

  require ledger.stands_for(allowed, earlier), goal == ledger.memory.goal

  claim if has_new_best_lately(goal, scores, few, allowed, earlier) {
    has_improved_lately(goal, history, few)
  } else {
    scores.size < few or not has_improved_lately(goal, history, few)
  }

  prove every at in 0..scores.size {
    is_improvement(goal, history, ledger.memory.history().size + at)
      == (is_improvement(goal, scores, at) and every index, entry in earlier {
        if entries.counts(allowed, earlier, index) { goal.prefers(scores[at], entry.score) }
      })
  }
}

pub proof fn ranks_are_evaluations<Value: Owned + Equal + Copy, Score: Owned + Ordered + Copy>(
  ledger: Ledger<Value, Score>,
  rank: Int,
) {
  require ledger.has_scored_first(rank)
  claim rank <= ledger.memory.scores.size

  rows.all_keys_has_no_repeats(ledger.space.sizes)
  pigeonhole(rows.all_keys(ledger.space.sizes)[..rank], key => key, ledger.memory.scores.keys())
}

pub proof fn a_full_ledger_has_each_candidate<Value: Owned + Equal + Copy, Score: Owned + Ordered + Copy>(
  ledger: Ledger<Value, Score>,
  candidate: [Value],
) {
  spec sizes = ledger.space.sizes
  spec row = ledger.space.row_of(candidate)

  require ledger.has_scored_first(rows.product_of(sizes))
  require space.allows(ledger.space.values, candidate)

  claim ledger.memory.scores.has(rows.key_of(row, sizes))

  // Only an equal candidate could have put its key there.
  claim every other: List<Value> {
    if space.allows(ledger.space.values, other)
        and rows.key_of(ledger.space.row_of(other), sizes) == rows.key_of(row, sizes) {
      other == candidate
    }
  } by {
    rows.a_key_has_one_row(ledger.space.row_of(other), row, sizes)
  }

  rows.all_keys_has_each_row(row, sizes)
}

proof fn counting_tells_if_all_are_scored<Value: Owned + Equal + Copy, Score: Owned + Ordered + Copy>(
  ledger: Ledger<Value, Score>,
) {
  spec total = rows.product_of(ledger.space.sizes)
  claim (ledger.memory.scores.size == total) == ledger.has_scored_first(total)

  pigeonhole(ledger.memory.scores.keys(), key => key, rows.all_keys(ledger.space.sizes))
  if ledger.has_scored_first(total) { ranks_are_evaluations(ledger, total) }
}
