// Generated problems, and a way to search one that records what the search asked about.
import linkage { Entry, Outcome, Record }
import random

pub type Direction = maximize | minimize

pub fn Direction.sign(self) -> Int {
  if self == :maximize { 1 } else { -1 }
}

// Allowed values are digits, from 0 to 3. Each search of a problem has its seed and its patience.
pub data Problem { allowed: List<List<Int>>, seed: u32, patience: Int? = none }

pub fn Problem.with_patience(self, patience: Int?) -> Problem { Problem { ..self, patience } }

// A rugged score with many ties, which is a sum over each pair of neighbors.
pub fn Problem.score(self, candidate: [Int]) -> Int {
  var total = 0
  for at in 1..candidate.size {
    var rng = random.stream(@seed, 16 * at + 4 * candidate[at - 1] + candidate[at])
    total += rng.below(4)
  }

  total
}

// A problem with one value at each position, apart from `free` of them, which list two to five.
// Those may repeat.
pub fn scattered(width: Size, free: Size, seed: u32) -> Problem {
  var rng = random.new(seed)
  var allowed = List.filled_by(width, position => {
    List.filled_by(if position < free { 2 + rng.below(4) } else { 1 }, _ => rng.below(4))
  })

  rng.shuffle(edit allowed)
  Problem { allowed, seed }
}

pub fn switches(width: Size, seed: u32) -> Problem {
  Problem { allowed: List.filled(width, [0, 1].list()), seed }
}

// Each five switches are worth 5 when all are on, and otherwise 4 less the number that are on.
pub fn traps(candidate: [Int]) -> Int {
  candidate.chunks(5).map(block => if block.sum() == 5 { 5 } else { 4 - block.sum() }).sum()
}

// asked has the candidates that were scored, in order.
pub data Search { outcome: Outcome<Int, Int>, asked: List<List<Int>> }

pub fn Problem.search(
  self,
  direction: Direction,
  budget: Int,
  target: Int?,
  score: fn([Int]) -> Int,
) -> Search {
  var asked = List<List<Int>>(), rng = random.new(@seed)
  outcome = match direction {
    :maximize => linkage.maximize(
      @allowed,
      budget,
      edit rng,
      c => logged(c, edit asked, score),
      target,
      @patience,
    )
    :minimize => linkage.minimize(
      @allowed,
      budget,
      edit rng,
      c => logged(c, edit asked, score),
      target,
      @patience,
    )
  }

  Search { outcome, asked }
}

// What a search is given to carry on from.
pub data Work { earlier: List<Entry<Int, Int>> = [], starts: List<List<Int>> = [] }

pub fn Problem.search_from(
  self,
  work: Work,
  direction: Direction,
  budget: Int,
  target: Int?,
  score: fn([Int]) -> Int,
) -> Search {
  var asked = List<List<Int>>(), rng = random.new(@seed)
  outcome = match direction {
    :maximize => linkage.maximize_from(
      @allowed,
      budget,
      edit rng,
      c => logged(c, edit asked, score),
      target,
      work.earlier,
      work.starts,
      @patience,
    )
    :minimize => linkage.minimize_from(
      @allowed,
      budget,
      edit rng,
      c => logged(c, edit asked, score),
      target,
      work.earlier,
      work.starts,
      @patience,
    )
  }

  Search { outcome, asked }
}

// Runs one part of a search, and adds to the record.
pub fn Problem.search_recorded<E>(
  self,
  edit record: Record<Int, Int>,
  starts: [List<Int>],
  direction: Direction,
  budget: Int,
  target: Int?,
  score: fn([Int]) -> Int fails E,
) -> Search {
  var asked = List<List<Int>>(), rng = random.new(@seed)
  outcome = match direction {
    :maximize => linkage.maximize_recorded(
      @allowed,
      budget,
      edit rng,
      c => logged(c, edit asked, score),
      edit record,
      target,
      starts,
      @patience,
    )
    :minimize => linkage.minimize_recorded(
      @allowed,
      budget,
      edit rng,
      c => logged(c, edit asked, score),
      edit record,
      target,
      starts,
      @patience,
    )
  }

  Search { outcome, asked }
}

fn logged<E>(
  candidate: [Int],
  edit asked: List<List<Int>>,
  score: fn([Int]) -> Int fails E,
) -> Int {
  asked.push(candidate)
  score(candidate)
}
