// The ways in which a search changes a row. None of them leaves it with a worse score.
import random { Rng }
import ./ledger { Ledger, ScoreIsNan, Scored }
import ./level { Level }
import ./rows { Row }

// Tries every other value at each position, one position at a time and in a random order. This is
// what shows up the dependencies, since it leaves each group in one of its few good combinations.
pub fn climb<Value: Owned + Equal + Copy, Score: Owned + Ordered + Copy, E>(
  edit current: Scored<Score>,
  edit ledger: Ledger<Value, Score>,
  edit rng: Rng,
  score: fn([Value]) -> Score fails E,
) fails E | ScoreIsNan {
  for position in rows.shuffled_indexes(current.row.size, edit rng) {
    start = current.row[position]
    for choice in rows.shuffled_indexes(ledger.space.sizes[position], edit rng) {
      if ledger.is_closed() { return }
      if choice == start { continue }
      var trial = copy current.row
      trial[position] = choice
      keep_unless_worse(edit current, trial, edit ledger, score)
    }
  }
}

// Tries to copy each of a level's groups from one of its members.
pub fn mix<Value: Owned + Equal + Copy, Score: Owned + Ordered + Copy, E>(
  edit current: Scored<Score>,
  level: Level,
  edit ledger: Ledger<Value, Score>,
  edit rng: Rng,
  score: fn([Value]) -> Score fails E,
) fails E | ScoreIsNan {
  for group in level.groups {
    if ledger.is_closed() { return }
    donor = level.donor(current.row, group, edit rng) else continue
    copy_group(edit current, donor, group, edit ledger, score)
  }
}

fn copy_group<Value: Owned + Equal + Copy, Score: Owned + Ordered + Copy, E>(
  edit current: Scored<Score>,
  donor: [Int],
  group: [Int],
  edit ledger: Ledger<Value, Score>,
  score: fn([Value]) -> Score fails E,
) fails E | ScoreIsNan {
  var trial = copy current.row
  for position in group { trial[position] = donor[position] }
  keep_unless_worse(edit current, trial, edit ledger, score)
}

// A tie is kept, so that a row can drift across a plateau.
fn keep_unless_worse<Value: Owned + Equal + Copy, Score: Owned + Ordered + Copy, E>(
  edit current: Scored<Score>,
  take trial: Row,
  edit ledger: Ledger<Value, Score>,
  score: fn([Value]) -> Score fails E,
) fails E | ScoreIsNan {
  found = ledger.score_of(trial, score) else return
  if not ledger.goal.prefers(current.score, found) { current = Scored { row: trial, score: found } }
}
