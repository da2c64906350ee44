// The tests' way to run a search, by any of the six calls.
//
// A test gives and reads every score as if higher were better. To minimize, this turns the scores
// upside down on their way in and out, so a test expects the same of both directions.
import linkage { Entry, Outcome, Record }
import random { Rng }

pub type Direction = maximize | minimize

// The call is maximize, maximize_from or maximize_recorded, or its twin that minimizes.
pub type Way = plain | from | recorded

// The arguments of a search, apart from its budget and its scoring function.
pub data Setup<Value: Owned + Equal + Copy, Score: Owned + Ordered + Copy + Mirrored> {
  allowed: List<List<Value>>,
  seed: u32 = 1,
  direction: Direction = :maximize,
  target: Score? = none,
  patience: Int? = none,
  earlier: List<Entry<Value, Score>> = [],
  starts: List<List<Value>> = [],
}

pub type IntSetup = Setup<Int, Int>
pub type FloatSetup = Setup<F64, F64>

pub fn Setup.with_patience(self, patience: Int?) -> Setup<Value, Score> {
  Setup { ..self, patience }
}

// asked has the candidates that were scored, in order, and next_random is the number that the
// caller's rng gives once the search is over.
pub data Search<Value: Owned, Score: Owned> {
  outcome: Outcome<Value, Score>,
  asked: List<List<Value>>,
  next_random: u64,
}

// Searches in the simplest way that takes all of the setup, unless it's told which way.
pub fn Setup.search<Value, Score, E>(
  self,
  budget: Int,
  score: fn([Value]) -> Score fails E,
  way: Way? = none,
) -> Search<Value, Score> {
  simplest = if @earlier.is_empty() and @starts.is_empty() { Way.plain } else { Way.from }
  var record = Record { entries: @earlier }
  @run(way else simplest, budget, score, edit record)
}

// Searches with the record's entries as the earlier results, and adds to the record.
pub fn Setup.carry_on<Value, Score, E>(
  self,
  edit record: Record<Value, Score>,
  budget: Int,
  score: fn([Value]) -> Score fails E,
) -> Search<Value, Score> {
  @run(:recorded, budget, score, edit record)
}

fn Setup.run<Value, Score, E>(
  self,
  way: Way,
  budget: Int,
  score: fn([Value]) -> Score fails E,
  edit record: Record<Value, Score>,
) -> Search<Value, Score> {
  var asked = List<List<Value>>(), rng = random.new(@seed)
  @turn_record(edit record)
  outcome = @call(way, budget, edit rng, candidate => {
    asked.push(candidate)
    @turned(score(candidate))
  }, edit record) catch problem {
    @turn_record(edit record)
    fail problem
  }

  @turn_record(edit record)
  Search {
    outcome: Outcome { ..outcome, score: @turned(outcome.score) },
    asked,
    next_random: rng.next(),
  }
}

fn Setup.call<Value, Score, E>(
  self,
  way: Way,
  budget: Int,
  edit rng: Rng,
  score: fn([Value]) -> Score fails E,
  edit record: Record<Value, Score>,
) -> Outcome<Value, Score> {
  require way != :plain or (record.entries.is_empty() and @starts.is_empty())

  (allowed, starts, patience) = (@allowed, @starts, @patience)
  (target, earlier) = (@target.map(wanted => @turned(wanted)), record.entries)
  match (@direction, way) {
    (:maximize, :plain) => linkage.maximize(allowed, budget, edit rng, score, target, patience)
    (:minimize, :plain) => linkage.minimize(allowed, budget, edit rng, score, target, patience)
    (:maximize, :from) =>
      linkage.maximize_from(allowed, budget, edit rng, score, target, earlier, starts, patience)
    (:minimize, :from) =>
      linkage.minimize_from(allowed, budget, edit rng, score, target, earlier, starts, patience)
    (:maximize, :recorded) => linkage.maximize_recorded(
      allowed,
      budget,
      edit rng,
      score,
      edit record,
      target,
      starts,
      patience,
    )
    (:minimize, :recorded) => linkage.minimize_recorded(
      allowed,
      budget,
      edit rng,
      score,
      edit record,
      target,
      starts,
      patience,
    )
  }
}

fn Setup.turned(self, score: Score) -> Score {
  if @direction == :minimize { score.mirrored() } else { score }
}

fn Setup.turn_record(self, edit record: Record<Value, Score>) {
  for edit entry in record.entries { entry.score = @turned(entry.score) }
  if edit record.best is some(best) { best.score = @turned(best.score) }
}

// Mirroring reverses the order of scores, and doing it twice changes nothing.
pub trait Mirrored { mirrored(self) -> Self }

pub F64 is Mirrored {
  fn mirrored(self) -> F64 { -self }
}

// The smallest Int has no negation, and a generated target may be that.
pub Int is Mirrored {
  fn mirrored(self) -> Int { -1 - self }
}
