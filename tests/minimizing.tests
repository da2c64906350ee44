// Minimizing is maximizing in a mirror, so whatever is tested of one holds of the other.
import linkage { Outcome }
import ./problems

type Width = Int where 0 <= it <= 40

// Only the order of the scores should matter, so the mirror bends them too.
fn mirrored(score: Int) -> Int { 100 - score * score }

test "minimizing a mirrored score makes the very same search" (width: Width, seed: u32) {
  problem = problems.scattered(width, width, seed)
  target = each(none, some(2 * width))
  up = problem.search(:maximize, 2_000, target, c => problem.score(c))
  down = problem.search(:minimize, 2_000, target.map(mirrored), c => mirrored(problem.score(c)))
  expect down.asked == up.asked
  expect down.outcome == Outcome { ..up.outcome, score: mirrored(up.outcome.score) }
}
