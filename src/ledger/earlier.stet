// How a ledger takes in earlier results, before the search begins.
part of ledger

// Takes in the first score of each earlier result that's still allowed. That uses no patience.
pub fn Ledger.inherit(edit self, earlier: [Entry<Value, Score>]) {
  proved require entries.are_well_formed(earlier, @space.values.size)
  proved require @memory.scores.size == 0
  claim @has_only_inherited_since(old self)
  claim @holds_just(earlier, earlier.size) and @memory.history().size <= earlier.size

  // In a record, most candidates are much like the one before.
  var row = List.filled(@space.sizes.size, 0)
  for done, entry in earlier {
    invariant @has_only_inherited_since(old self)
    invariant rows.fits(row, @space.sizes) and @holds_just(earlier, done)
    invariant @memory.scores.size <= done

    row = @space.find_row(entry.candidate, row) else continue
    key = rows.pack(row, @space.sizes)
    prove every other: List<Value> {
      if space.allows(@space.values, other)
          and rows.key_of(@space.row_of(other), @space.sizes) == key {
        other == entry.candidate
      }
    } by {
      rows.a_key_has_one_row(@space.row_of(other), row, @space.sizes)
      space.a_row_has_one_candidate(@space, other, entry.candidate)
    }

    prove entries.counts(@space.values, earlier, done) == not @memory.scores.has(key)
    if not @memory.scores.has(key) { @add_earlier(key, row, entry.score) }
  }
}

fn Ledger.add_earlier(edit self, take key: List<Int>, row: [Int], score: Score) {
  proved require @is_new(key, row) and score == score and @spent == 0

  proof rows.all_keys_has_each_row(row, @space.sizes)
  is_best = @memory.remember(key, row, score)
  @patience.note_earlier(key, is_best)
  @unmet.add(key)
}

// Whether self differs from start only in what earlier results can change. This names the fields
// that may differ, and not those that mustn't, so that it can't overlook one.
pub spec fn Ledger.has_only_inherited_since(self, start: Ledger<Value, Score>) -> Bool {
  identical(self, Ledger { ..start, memory: @memory, unmet: @unmet, patience: @patience })
    and @memory.goal == start.memory.goal
    and @patience.is_unused_since(start.patience)
}

// Whether self has the scores of those of the first few earlier results that count, and no others.
pub spec fn Ledger.holds_just(self, earlier: [Entry<Value, Score>], few: Int) -> Bool {
  0 <= few <= earlier.size
    and (every index in 0..few {
      entry = earlier[index]
      (if space.allows(@space.values, entry.candidate) {
        @recall(@space.row_of(entry.candidate)) is not none
      })
        and if entries.counts(@space.values, earlier, index) {
          @recall(@space.row_of(entry.candidate)) == entry.score
        }
    })
    and (every key, _ in @memory.scores {
      any index in 0..few {
        space.allows(@space.values, earlier[index].candidate)
          and rows.key_of(@space.row_of(earlier[index].candidate), @space.sizes) == key
      }
    })
    and if @memory.best is some(best) {
      any index in 0..few {
        entries.counts(@space.values, earlier, index)
          and best.score == earlier[index].score
          and best.row == @space.row_of(earlier[index].candidate)
      }
    }
}

// Whether self has the scores of just those earlier results that count among the caller's choices.
pub spec fn Ledger.stands_for(
  self,
  allowed: [List<Value>],
  earlier: [Entry<Value, Score>],
) -> Bool {
  opaque

  @holds_just(earlier, earlier.size) and every index in 0..earlier.size {
    entries.counts(allowed, earlier, index) == entries.counts(@space.values, earlier, index)
  }
}
