// How a ledger hands its calls over to a record, once the search is over.
part of ledger

// Moves the recorded calls to the end of a record, and gives it the best candidate so far.
pub fn Ledger.write_to(take self, edit record: Record<Value, Score>) {
  claim identical(record.entries, old record.entries + (old self).recorded)
  claim (record.best is none) == ((old self).memory.best is none)

  // Only the candidate that's written has the best row.
  claim if record.best is some(written) and (old self).memory.best is some(best) {
    identical(written.score, best.score)
      and space.allows((old self).space.values, written.candidate)
      and every other: List<Value> {
        if space.allows((old self).space.values, other)
            and (old self).space.row_of(other) == best.row {
          other == written.candidate
        }
      }
  }

  record.best =
    @memory.best.map(best => Entry { candidate: @space.candidate(best.row), score: best.score })
  record.entries.append(take @recorded)
}
