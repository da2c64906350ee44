// Problems, earlier results and starts that are made from a seed.
import linkage { Entry }
import random { Rng }
import ./setup { Direction, IntSetup }

// Each position has one value, apart from `free` of them, which list two to five. Those may repeat.
// The values are from 0 to 3.
pub fn scattered(width: Size, free: Size, seed: u32, direction: Direction) -> IntSetup {
  var rng = random.new(seed)
  var allowed = List.filled_by(width, position => {
    List.filled_by(if position < free { 2 + rng.below(4) } else { 1 }, _ => rng.below(4))
  })

  rng.shuffle(edit allowed)
  IntSetup { allowed, seed, direction }
}

// A score with many ties, which is a sum over each pair of neighbors.
pub fn rugged(candidate: [Int], seed: u32) -> Int {
  var total = 0
  for at in 1..candidate.size {
    var rng = random.stream(seed, 16 * at + 4 * candidate[at - 1] + candidate[at])
    total += rng.below(4)
  }

  total
}

// The earlier results have scores that no call would give them, and repeats. A few aren't allowed.
pub fn with_earlier_and_starts(setup: IntSetup, edit rng: Rng) -> IntSetup {
  pool = List.filled_by(20, _ => setup.allowed.map(values => values[rng.below(values.size)]))
  earlier = List.filled_by(rng.below(2) * rng.below(30), _ => {
    var candidate = copy pool[rng.below(pool.size)]
    if candidate.size > 0 and rng.below(4) == 0 {
      candidate[rng.below(candidate.size)] = rng.below(5)
    }

    Entry { candidate, score: rng.below(3 * candidate.size + 1) }
  })

  IntSetup {
    ..setup,
    earlier,
    starts: List.filled_by(rng.below(6), _ => pool[rng.below(pool.size)]),
  }
}

// Gives a target for rugged, one time in three.
pub fn drawn_target(width: Int, edit rng: Rng) -> Int? {
  if rng.below(3) == 0 { rng.below(3 * width + 1) } else { none }
}

// The first entry for each candidate that's allowed.
pub fn entries_that_count(
  entries: [Entry<Int, Int>],
  allowed: [List<Int>],
) -> List<Entry<Int, Int>> {
  var seen = Set<List<Int>>(), kept = List<Entry<Int, Int>>()
  for entry in entries {
    var is_allowed = true
    for at, value in entry.candidate { is_allowed = is_allowed and allowed[at].has(value) }
    if is_allowed and seen.add(entry.candidate) { kept.push(entry) }
  }

  kept
}
