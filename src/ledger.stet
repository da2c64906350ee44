// Hands out scores. Every call of the scoring function is made here, so this is the one place that
// keeps to the budget, the target and the patience, and avoids repeats.
import ./entries { Entry, Record }
import ./goal { Goal }
import ./memory { Memory, Scored }
import ./patience {
  Patience, has_been_best_for, has_improved_lately, has_new_best_lately, is_improvement,
}
import ./rows
import ./scoring { ScoreIsNan, evaluate, has_scoring_failed, new_scores }
import ./space { Space }

part ledger/earlier, ledger/record, ledger/steps, proofs/ledger

pub type Budget = Int where it >= 0

pub type Ledger<Value: Owned + Equal + Copy, Score: Owned + Ordered + Copy> {
  pub readonly space: Space<Value>,
  pub readonly budget: Budget,
  pub readonly target: Score?,
  pub readonly patience: Patience,
  // The scores of the earlier results that count, and then those of the calls.
  pub readonly memory: Memory<Score>,
  // How many calls have given a score.
  spent: Size = 0,
  // The keys of the earlier results that the search hasn't come to yet.
  unmet: Set<List<Int>> = Set(),
  // Each call with its score, in order. Whole candidates take far more memory than keys, so this
  // stays empty unless the caller wants a record.
  pub readonly is_recording: Bool,
  pub readonly recorded: List<Entry<Value, Score>> = [],
}
  claim @spent <= @budget and @spent <= @memory.scores.size
  claim @recorded.size == if @is_recording { @spent } else { 0 }
  claim every key, _ in @memory.scores { rows.all_keys(@space.sizes).has(key) }
  claim if @memory.best is some(best) { @vouches_for(best) }
  // Each score after the best has been counted or is pending. This is what ties the patience's
  // count to the scores, and the three claims below cover what it leaves open.
  claim if @patience.limit is not none and @memory.best is some(best) {
    has_been_best_for(
      @memory.goal,
      @memory.history(),
      best.score,
      @patience.waited + @patience.pending.size,
    )
  }
  // A search can't stall before it has a score to return.
  claim if @memory.best is none { @patience.waited == 0 and @patience.pending.size == 0 }
  // A new key is never pending already, so adding it makes one more.
  claim every key in @patience.pending { @memory.scores.has(key) }
  // While results are pending, the best may be further back than the patience reaches. But then
  // every call has been counted, so the calls still can't outnumber the patience.
  claim @patience.pending.size == 0 or @patience.waited >= @spent

pub fn Ledger.new(
  take space: Space<Value>,
  goal: Goal,
  budget: Budget,
  take target: Score?,
  patience: Int? = none,
  is_recording: Bool = false,
) -> Ledger<Value, Score> {
  Ledger {
    space,
    budget,
    target,
    patience: Patience.new(patience),
    memory: Memory.new(goal),
    is_recording,
  }
}

pub fn Ledger.prefers(self, one: Score, other: Score) -> Bool { @memory.goal.prefers(one, other) }

pub fn Ledger.evaluations(self) -> Size { @spent }

// Whether this search has been given the row's score. An earlier result counts as new until then,
// so that a search takes the same course whether its scores come from calls or from a record.
pub fn Ledger.has_met(self, row: [Int]) -> Bool {
  claim result == @is_met(row)

  key = rows.pack(row, @space.sizes)
  @memory.scores.has(key) and not @unmet.has(key)
}

pub fn Ledger.has_scored_all(self) -> Bool {
  claim result == @has_scored_first(rows.product_of(@space.sizes))

  proof counting_tells_if_all_are_scored(self)
  @memory.scores.size == rows.count(@space.sizes)
}

pub fn Ledger.has_reached_target(self) -> Bool {
  @target is some(target) and @memory.best is some(best) and not @prefers(target, best.score)
}

pub fn Ledger.is_closed(self) -> Bool {
  @evaluations() >= @budget or @has_reached_target() or @patience.has_run_out()
}

// Looks a row's score up, which doesn't count as coming to it.
pub fn Ledger.remembered(self, row: [Int]) -> Score? {
  claim result == @recall(row)

  @memory.scores.get(rows.pack(row, @space.sizes))
}

// Returns a row's score, from memory if it has been scored before. Returns none if it hasn't, and
// the ledger is closed.
pub fn Ledger.score_of<Value, Score, E>(
  edit self,
  row: [Int],
  score: fn([Value]) -> Score fails E,
) -> Score? fails E | ScoreIsNan {
  proved require rows.fits(row, @space.sizes)
  claim before evaluate<Value, Score>(candidate) { (old self).may_ask(candidate) } except [score]
  claim @accounts_for_step(old self, fails) except [score]
  claim if succeeds { result == @recall(row) }
  claim if succeeds and not (old self).is_closed() { result is not none }
  claim if succeeds and not (old self).is_closed() and not (old self).is_met(row) {
    @steps_left() < (old self).steps_left()
  }

  key = rows.pack(row, @space.sizes)
  if @memory.scores.get(key) is some(known) {
    @unmet.swap_remove(key)
    @patience.come_to(key)
    return known
  }

  if @is_closed() { return none }

  proof waiting_tells_if_it_has_improved_lately(self)
  candidate = @space.candidate(row)
  found = evaluate(candidate, score)
  if found != found { fail ScoreIsNan { evaluation: @evaluations() + 1 } }
  @add_call(key, row, Entry { candidate, score: found })
  found
}

// This is inline because it runs for every call of the scoring function.
inline fn Ledger.add_call(
  edit self,
  take key: List<Int>,
  row: [Int],
  take entry: Entry<Value, Score>,
) {
  proved require @is_new(key, row) and entry.score == entry.score and @spent < @budget

  proof rows.all_keys_has_each_row(row, @space.sizes)
  is_best = @memory.remember(key, row, entry.score)
  @patience.note_call(is_best)
  @spent += 1
  if @is_recording { @recorded.push(entry) }
}

// The claims are written in terms of these definitions.

pub spec fn Ledger.recall(self, row: [Int]) -> Score? {
  @memory.scores.get(rows.key_of(row, @space.sizes))
}

// Whether the row is one that may be tried, and has this key and no score.
spec fn Ledger.is_new(self, key: [Int], row: [Int]) -> Bool {
  rows.fits(row, @space.sizes) and key == rows.key_of(row, @space.sizes) and @recall(row) is none
}

pub spec fn Ledger.is_met(self, row: [Int]) -> Bool {
  @recall(row) is not none and not @unmet.has(rows.key_of(row, @space.sizes))
}

// Whether every row below this rank has been scored.
pub spec fn Ledger.has_scored_first(self, rank: Int) -> Bool {
  0 <= rank <= rows.product_of(@space.sizes)
    and every lower in 0..rank { @recall(rows.row_at(@space.sizes, lower)) is not none }
}

// Whether the row is one that may be tried, and this is the score that it was given.
pub spec fn Ledger.vouches_for(self, scored: Scored<Score>) -> Bool {
  rows.fits(scored.row, @space.sizes) and @recall(scored.row) == scored.score
}

// Whether self was made with the same arguments as other.
pub spec fn Ledger.has_settings_of(self, other: Ledger<Value, Score>) -> Bool {
  identical(@space, other.space)
    and @memory.goal == other.memory.goal
    and @budget == other.budget
    and identical(@target, other.target)
    and @patience.limit == other.patience.limit
    and @is_recording == other.is_recording
}
