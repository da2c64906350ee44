// Counts how long a search has gone without a better score.
import ./entries { Entry }
import ./goal { Goal }

pub type Patience {
  // The caller's patience. With none, it never runs out.
  pub readonly limit: Int?,
  // How many scores in a row have been no better than the best before them.
  pub readonly waited: Size = 0,
  // The keys of the earlier results that are listed after the best. Each is only counted when the
  // search comes to it, so that a search that's carried on stalls where one search would.
  pub readonly pending: Set<List<Int>> = Set(),
}

pub fn Patience.new(limit: Int?) -> Patience { Patience { limit } }

pub fn Patience.has_run_out(self) -> Bool { @limit is some(limit) and @waited >= limit }

// Notes a score that a call gave.
pub fn Patience.note_call(edit self, is_best: Bool) {
  if is_best { @start_again() } else { @waited += 1 }
}

// Notes an earlier result, before the search begins. With no limit, its key would only waste
// memory.
pub fn Patience.note_earlier(edit self, key: [Int], is_best: Bool) {
  if is_best { @start_again() } else if @limit is not none { @pending.add(key) }
}

// Notes that the search has come to a row whose score was remembered.
pub fn Patience.come_to(edit self, key: [Int]) {
  if @pending.swap_remove(key) { @waited += 1 }
}

fn Patience.start_again(edit self) {
  @waited = 0
  @pending = Set()
}

// Whether self differs from start only in which results are pending, so that none has been counted.
pub spec fn Patience.is_unused_since(self, start: Patience) -> Bool {
  identical(self, Patience { ..start, pending: @pending })
}

// The proofs get from this count to what a caller is promised in four steps, each with its own
// word.
//
// 1. has_been_best_for says what the count means. Every Ledger claims it of the scores that it
//    remembers, which are the earlier results' and then the calls'.
// 2. has_improved_lately says the same with no count, by looking at the last few of those scores.
//    The lemma waiting_tells_if_it_has_improved_lately leads to it.
// 3. Ledger.may_go_on asks that partway through a step of the search, of the scores that the step
//    began with and those of its calls so far. It's a part of may_ask, which each step claims.
// 4. has_new_best_lately says it in a caller's terms, of the calls and the earlier results as they
//    were given. The lemma history_stands_for_earlier_results leads to it.

// Whether best came as an improvement, with just this many scores after it.
pub spec fn has_been_best_for<Score: Ordered>(
  goal: Goal,
  scores: [Score],
  best: Score,
  later: Int,
) -> Bool {
  opaque

  at = scores.size - 1 - later
  is_improvement(goal, scores, at) and scores[at] == best
}

// Whether one of the last few scores is an improvement.
pub spec fn has_improved_lately<Score: Ordered>(goal: Goal, scores: [Score], few: Int) -> Bool {
  opaque

  any at in scores.size - few..scores.size { is_improvement(goal, scores, at) }
}

// Whether one of the last few scores is an improvement, and beats each earlier result that counts.
pub spec fn has_new_best_lately<Value: Owned + Equal + Copy, Score: Owned + Ordered>(
  goal: Goal,
  scores: [Score],
  few: Int,
  allowed: [List<Value>],
  earlier: [Entry<Value, Score>],
) -> Bool {
  opaque

  any at in scores.size - few..scores.size {
    is_improvement(goal, scores, at) and every index, entry in earlier {
      if entries.counts(allowed, earlier, index) { goal.prefers(scores[at], entry.score) }
    }
  }
}

// Whether there's a score at this index, and it's better than all those before it.
pub spec fn is_improvement<Score: Ordered>(goal: Goal, scores: [Score], at: Int) -> Bool {
  0 <= at < scores.size and every before in 0..at { goal.prefers(scores[at], scores[before]) }
}
