// This file is only here for its proofs, and the package's users can't import it.
//
// A generic function is proved for the types that it's called with, and a user's build proves it
// again for theirs. These calls make sure that the proofs hold for the usual kinds of type.
import random { Rng }
import ./linkage { Entry, Outcome, Record }

pub type Setting = off | level(Int) | rate(F64) | named(Text)
pub data Crashed {}

pub fn with_floats(
  allowed: [List<F64>],
  budget: Int,
  edit rng: Rng,
  score: fn([F64]) -> F64,
  target: F64?,
  patience: Int?,
) -> Outcome<F64, F64> {
  linkage.maximize(allowed, budget, edit rng, score, target, patience)
}

pub fn with_variants_and_tuples(
  allowed: [List<Setting>],
  budget: Int,
  edit rng: Rng,
  score: fn([Setting]) -> (Int, F64) fails Crashed,
) -> Outcome<Setting, (Int, F64)> {
  linkage.minimize(allowed, budget, edit rng, score)
}

// The scoring function runs a search of its own, with the same types as the outer one.
pub fn with_a_nested_search(allowed: [List<Int>], budget: Int, edit rng: Rng) -> Outcome<Int, Int> {
  linkage.maximize(allowed, budget, edit rng, outer => {
    var inner_rng = random.new(1)
    linkage.minimize(allowed, budget, edit inner_rng, inner => Int(inner == outer)).score
  })
}

pub fn with_a_record_of_floats(
  allowed: [List<F64>],
  budget: Int,
  edit rng: Rng,
  score: fn([F64]) -> F64,
  edit record: Record<F64, F64>,
  target: F64?,
  starts: [List<F64>],
  patience: Int?,
) -> Outcome<F64, F64> {
  linkage.maximize_recorded(allowed, budget, edit rng, score, edit record, target, starts, patience)
}

pub fn with_earlier_variants_and_tuples(
  allowed: [List<Setting>],
  budget: Int,
  edit rng: Rng,
  score: fn([Setting]) -> (Int, F64) fails Crashed,
  earlier: [Entry<Setting, (Int, F64)>],
  starts: [List<Setting>],
  patience: Int?,
) -> Outcome<Setting, (Int, F64)> {
  linkage.minimize_from(allowed, budget, edit rng, score, none, earlier, starts, patience)
}
