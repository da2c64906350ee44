// Minimizing is maximizing in a mirror, so whatever is tested of one holds of the other.
import linkage { Outcome }
import ./helpers/generated { rugged, scattered }
import ./helpers/setup { IntSetup }

type Width = Int where 0 <= it <= 40

// A setup that minimizes mirrors the scores. Only their order should matter, so this bends them
// too.
fn bent(score: Int) -> Int { score * score - 100 }

test "minimizing a mirrored score makes the very same search" (width: Width, seed: u32) {
  target = each(none, some(2 * width))
  setup = IntSetup { ..scattered(width, width, seed, :maximize), target }
  mirrored = IntSetup { ..setup, direction: :minimize, target: target.map(bent) }
  up = setup.search(2_000, c => rugged(c, seed))
  down = mirrored.search(2_000, c => bent(rugged(c, seed)))
  expect down.asked == up.asked
  expect down.outcome == Outcome { ..up.outcome, score: bent(up.outcome.score) }
}
