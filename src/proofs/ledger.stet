// What a ledger's counts say about the scores that it has.
part of ledger

// The patience's count agrees with a look at the last few scores.
pub proof fn waiting_tells_if_it_has_improved_lately<Value: Owned + Equal + Copy, Score: Owned + Ordered + Copy>(
  ledger: Ledger<Value, Score>,
) {
  claim if ledger.patience.limit is some(patience) and not ledger.patience.has_run_out() {
    ledger.spent < patience
      or has_improved_lately(ledger.memory.goal, ledger.memory.history(), patience)
  }

  claim if ledger.patience.limit is some(patience)
      and patience >= 1
      and ledger.patience.has_run_out() {
    ledger.memory.history().size > patience
      and not has_improved_lately(ledger.memory.goal, ledger.memory.history(), patience)
  }
}

// Beating the scores that a ledger inherited is the same as beating the earlier results that count.
pub proof fn history_stands_for_earlier_results<Value: Owned + Equal + Copy, Score: Owned + Ordered + Copy>(
  ledger: Ledger<Value, Score>,
  goal: Goal,
  scores: [Score],
  few: Int,
  allowed: [List<Value>],
  earlier: [Entry<Value, Score>],
) {
  about ledger.stands_for(allowed, earlier),
    has_new_best_lately(goal, scores, few, allowed, earlier)
  spec history = ledger.memory.history() + scores

  require ledger.stands_for(allowed, earlier), goal == ledger.memory.goal

  claim if has_new_best_lately(goal, scores, few, allowed, earlier) {
    has_improved_lately(goal, history, few)
  } else {
    scores.size < few or not has_improved_lately(goal, history, few)
  }

  prove every at in 0..scores.size {
    is_improvement(goal, history, ledger.memory.history().size + at)
      == (is_improvement(goal, scores, at) and every index, entry in earlier {
        if entries.counts(allowed, earlier, index) { goal.prefers(scores[at], entry.score) }
      })
  }
}

// Rows of different ranks have different keys, so each adds a score to the memory.
pub proof fn each_rank_takes_a_score<Value: Owned + Equal + Copy, Score: Owned + Ordered + Copy>(
  ledger: Ledger<Value, Score>,
  rank: Int,
) {
  require ledger.has_scored_first(rank)
  claim rank <= ledger.memory.scores.size

  rows.all_keys_has_no_repeats(ledger.space.sizes)
  pigeonhole(rows.all_keys(ledger.space.sizes)[..rank], key => key, ledger.memory.scores.keys())
}

pub proof fn a_full_ledger_has_each_candidate<Value: Owned + Equal + Copy, Score: Owned + Ordered + Copy>(
  ledger: Ledger<Value, Score>,
  candidate: [Value],
) {
  spec sizes = ledger.space.sizes
  spec row = ledger.space.row_of(candidate)

  require ledger.has_scored_first(rows.product_of(sizes))
  require space.allows(ledger.space.values, candidate)

  claim ledger.memory.scores.has(rows.key_of(row, sizes))

  // Only an equal candidate could have put its key there.
  claim every other: List<Value> {
    if space.allows(ledger.space.values, other)
        and rows.key_of(ledger.space.row_of(other), sizes) == rows.key_of(row, sizes) {
      other == candidate
    }
  } by {
    rows.a_key_has_one_row(ledger.space.row_of(other), row, sizes)
  }

  rows.all_keys_has_each_row(row, sizes)
}

// The memory is as large as the space just when it has every row.
proof fn counting_tells_if_all_are_scored<Value: Owned + Equal + Copy, Score: Owned + Ordered + Copy>(
  ledger: Ledger<Value, Score>,
) {
  spec total = rows.product_of(ledger.space.sizes)
  claim (ledger.memory.scores.size == total) == ledger.has_scored_first(total)

  pigeonhole(ledger.memory.scores.keys(), key => key, rows.all_keys(ledger.space.sizes))
  if ledger.has_scored_first(total) { each_rank_takes_a_score(ledger, total) }
}
