// The search's main loop. Each round climbs from a random row.
import random { Rng }
import ./ledger { Ledger, ScoreIsNan, Scored }
import ./moves
import ./rows { Row }

// Searches until the ledger closes, or every row has been scored.
pub fn run<Value: Owned + Equal + Copy, Score: Owned + Ordered + Copy, E>(
  edit ledger: Ledger<Value, Score>,
  edit rng: Rng,
  score: fn([Value]) -> Score fails E,
) fails E | ScoreIsNan {
  var rank = 0
  while not ledger.is_closed() {
    row = rows.draw(ledger.space.sizes, edit rng)

    // A remembered score costs no budget, so the search would never end if it kept meeting those.
    // This makes every round score something new.
    if ledger.has_scored(row) {
      unscored = next_unscored(ledger, edit rank) else break
      _ = ledger.score_of(unscored, score)
    }

    found = ledger.score_of(row, score) else break
    var current = Scored { row, score: found }
    moves.climb(edit current, edit ledger, edit rng, score)
  }
}

// Moves rank on to the first row that hasn't been scored. A whole search passes each row only once.
fn next_unscored<Value: Owned + Equal + Copy, Score: Owned + Ordered + Copy>(
  ledger: Ledger<Value, Score>,
  edit rank: Int,
) -> Row? {
  while rank < rows.count(ledger.space.sizes) {
    row = rows.at_rank(ledger.space.sizes, rank)
    if not ledger.has_scored(row) { return row }
    rank += 1
  }

  none
}
