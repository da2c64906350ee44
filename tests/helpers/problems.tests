// The allowed values and the scoring functions that several files of tests use.
import linkage { Entry }

pub const nan = 0.0 / 0.0

// What a scoring function fails with.
pub data Overheated {}

// Each position allows the values from 0 up to count.
pub fn digits(width: Size, count: Size) -> List<List<Int>> {
  List.filled(width, List.filled_by(count, value => value))
}

pub fn switches(width: Size) -> List<List<Int>> { digits(width, 2) }

pub fn float_switches(width: Size) -> List<List<F64>> { List.filled(width, [0.0, 1.0].list()) }

// Each five switches are worth 5 when all are on, and otherwise 4 less the number that are on.
pub fn traps(candidate: [Int]) -> Int {
  candidate.chunks(5).map(block => if block.sum() == 5 { 5 } else { 4 - block.sum() }).sum()
}

pub fn entry(candidate: [Int], score: Int) -> Entry<Int, Int> { Entry { candidate, score } }

// Adds one to calls, and returns the number of this call, from 1.
pub fn next_call(edit calls: Int) -> Int {
  calls += 1
  calls
}

pub fn never_scored<Value, Score>(_candidate: [Value]) -> Score {
  panic("nothing should be scored")
}
