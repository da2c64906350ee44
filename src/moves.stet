// The ways in which a search changes a row. None of them leaves it with a worse score.
//
// Each is a step of the search, and makes the two claims that ledger/steps.stet explains.
import random { Rng }
import ./ledger { Ledger }
import ./level { Level }
import ./memory { Scored }
import ./rows { Row }
import ./scoring { ScoreIsNan, evaluate }

// Tries every other value at each position, one position at a time and in a random order. This is
// what shows up the dependencies, since it leaves each group in one of its few good combinations.
pub fn climb<Value: Owned + Equal + Copy, Score: Owned + Ordered + Copy, E>(
  edit current: Scored<Score>,
  edit ledger: Ledger<Value, Score>,
  edit rng: Rng,
  score: fn([Value]) -> Score fails E,
) fails E | ScoreIsNan {
  proved require ledger.vouches_for(current)
  claim before evaluate<Value, Score>(candidate) { (old ledger).may_ask(candidate) } except [score]
  claim ledger.accounts_for_step(old ledger, fails) except [score]
  claim if succeeds { ledger.vouches_for(current) }
  claim not ledger.prefers(old current.score, current.score)

  for position in rows.shuffled_indexes(current.row.size, edit rng) {
    invariant ledger.accounts_for_calls_since(old ledger) and ledger.vouches_for(current)

    start = current.row[position]
    for choice in rows.shuffled_indexes(ledger.space.sizes[position], edit rng) {
      if ledger.is_closed() { return }
      if choice == start { continue }
      var trial = copy current.row
      trial[position] = choice
      keep_unless_worse(edit current, trial, edit ledger, score)
    }
  }
}

// Tries to copy each of a level's groups from one of its members. Returns whether the row improved.
pub fn mix<Value: Owned + Equal + Copy, Score: Owned + Ordered + Copy, E>(
  edit current: Scored<Score>,
  level: Level,
  edit ledger: Ledger<Value, Score>,
  edit rng: Rng,
  score: fn([Value]) -> Score fails E,
) -> Bool fails E | ScoreIsNan {
  proved require ledger.vouches_for(current)
  proved require level.fits(ledger.space.sizes)
  claim before evaluate<Value, Score>(candidate) { (old ledger).may_ask(candidate) } except [score]
  claim ledger.accounts_for_step(old ledger, fails) except [score]
  claim if succeeds { ledger.vouches_for(current) }
  claim not ledger.prefers(old current.score, current.score)
  claim if succeeds { result == ledger.prefers(current.score, old current.score) }

  claim if succeeds and level.members == [old current.row] { not result }

  // Each learned group gets its turn until the ledger closes, and is copied if it has a donor.
  claim before Level.donor(_, _, group, _) {
    level.groups.get(Level.donor.calls.size) is some(learned) and group == learned
  } except [score]

  claim if succeeds and not ledger.is_closed() {
    Level.donor.calls.size == level.groups.size
      and copy_group.calls.size == Level.donor.calls.count(call => call.result is some(some(_)))
  } except [score]

  // What's copied is the whole of that group, from a member, and nothing else is tried.
  claim before copy_group<Value, Score>(_, donor, group, _, _) {
    level.groups.get(Level.donor.calls.size - 1) is some(learned)
      and group == learned
      and level.members.has(donor)
  } except [score]

  claim never uses Ledger.score_of except [copy_group, score]

  before = current.score
  for done, group in level.groups {
    // Each group so far has had one turn, and none has made the row worse.
    invariant Level.donor.calls.size == done and not ledger.prefers(before, current.score)
    invariant ledger.accounts_for_calls_since(old ledger) and ledger.vouches_for(current)

    if ledger.is_closed() { break }
    donor = level.donor(current.row, group, edit rng) else continue
    copy_group(edit current, donor, group, edit ledger, score)
  }

  ledger.prefers(current.score, before)
}

fn copy_group<Value: Owned + Equal + Copy, Score: Owned + Ordered + Copy, E>(
  edit current: Scored<Score>,
  donor: [Int],
  group: [Int],
  edit ledger: Ledger<Value, Score>,
  score: fn([Value]) -> Score fails E,
) fails E | ScoreIsNan {
  proved require ledger.vouches_for(current) and rows.fits(donor, ledger.space.sizes)
  claim before evaluate<Value, Score>(candidate) { (old ledger).may_ask(candidate) } except [score]
  claim ledger.accounts_for_step(old ledger, fails) except [score]
  claim if succeeds { ledger.vouches_for(current) }
  claim not ledger.prefers(old current.score, current.score)

  // The whole group is copied and nothing else, or the row stays as it was.
  claim current.row == old current.row or is_copy(current.row, old current.row, donor, group)

  var trial = copy current.row
  for done, position in group {
    invariant is_copy(trial, current.row, donor, group[..done])

    trial[position] = donor[position]
  }

  keep_unless_worse(edit current, trial, edit ledger, score)
}

spec fn is_copy(row: [Int], original: [Int], donor: [Int], group: [Int]) -> Bool {
  row.size == original.size and row.size == donor.size and every position, choice in row {
    choice == if group.has(position) { donor[position] } else { original[position] }
  }
}

// A tie is kept, so that a row can drift across a plateau.
fn keep_unless_worse<Value: Owned + Equal + Copy, Score: Owned + Ordered + Copy, E>(
  edit current: Scored<Score>,
  take trial: Row,
  edit ledger: Ledger<Value, Score>,
  score: fn([Value]) -> Score fails E,
) fails E | ScoreIsNan {
  proved require ledger.vouches_for(current) and rows.fits(trial, ledger.space.sizes)
  claim before evaluate<Value, Score>(candidate) { (old ledger).may_ask(candidate) } except [score]
  claim ledger.accounts_for_step(old ledger, fails) except [score]
  claim if succeeds { ledger.vouches_for(current) }
  claim not ledger.prefers(old current.score, current.score)
  claim current.row == old current.row or current.row == old trial
  claim if succeeds
      and ledger.recall(old trial) is some(found)
      and not ledger.prefers(old current.score, found) {
    current.row == old trial
  }

  found = ledger.score_of(trial, score) else return
  if not ledger.prefers(current.score, found) { current = Scored { row: trial, score: found } }
}
