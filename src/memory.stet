// Remembers the score of each row by the row's key, in the order that they came, and knows the
// best.
import ./goal { Goal }
import ./rows { Row }

pub data Scored<Score: Owned> { row: Row, score: Score }

pub type Memory<Score: Owned + Ordered + Copy> {
  pub readonly goal: Goal,
  pub readonly scores: Map<List<Int>, Score>,
  // Of several that tie, it's the first.
  pub readonly best: Scored<Score>?,
}
  claim every _, known in @scores { known == known }  // None is NaN.
  claim (@best is none) == (@scores.size == 0)
  claim if @best is some(best) {
    every _, known in @scores { not @goal.prefers(known, best.score) }
  }

pub fn Memory.new(goal: Goal) -> Memory<Score> { Memory { goal, scores: Map(), best: none } }

// Keeps a score for a row that had none. Returns whether it's better than all those before it.
pub fn Memory.remember(edit self, take key: List<Int>, row: [Int], score: Score) -> Bool {
  proved require not @scores.has(key) and score == score
  claim identical(@history(), (old self).history() + [score])

  is_best = if @best is some(best) { @goal.prefers(score, best.score) } else { true }
  if is_best { @best = Scored { row, score } }
  @scores.put(key, score)
  is_best
}

// Whether self has each of other's scores, unchanged.
pub spec fn Memory.has_scores_of(self, other: Memory<Score>) -> Bool {
  every key: List<Int> {
    if other.scores.has(key) { identical(@scores.get(key), other.scores.get(key)) }
  }
}

// The scores, in the order that they came.
pub spec fn Memory.history(self) -> [Score] { in_order(@scores) }

// Few proofs need a Map's order, and it slows the rest down.
spec fn in_order<Score: Owned + Copy>(scores: Map<List<Int>, Score>) -> [Score] {
  opaque

  claim result.size == scores.size

  scores.values()
}
