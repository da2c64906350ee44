// Measures how many evaluations the search needs on problems whose best score is known.
import linkage
import random

table Problem | values: Int | block: Int {
  count_ones  | 2           | 1
  trap        | 2           | 5
  wide_trap   | 4           | 3
  plateau     | 2           | 6
  ring        | 2           | 2
  hierarchy   | 2           | 2
}

// A block's positions are spread across the row, so that being neighbors tells the search nothing.
fn sum_of_blocks(row: [Int], size: Int, worth: fn(Int) -> Int) -> Int {
  blocks = row.size / size
  var total = 0
  for block in 0..blocks {
    var sum = 0
    for member in 0..size { sum += row[block + member * blocks] }
    total += worth(sum)
  }

  total
}

// Each aligned run of 2, 4, 8, … positions is worth its size if they all agree.
fn agreeing_runs(row: [Int]) -> Int {
  if row.size <= 1 { return 0 }
  half = row.size / 2
  own = if row.all(value => value == row[0]) { row.size } else { 0 }

  // allow(may-not-terminate): Each call halves the row.
  own + agreeing_runs(row[..half]) + agreeing_runs(row[half..])
}

fn Problem.score(self, row: [Int]) -> Int {
  top = (@values - 1) * @block
  match self {
    :count_ones => row.sum()
    :trap | :wide_trap =>
      sum_of_blocks(row, @block, sum => if sum == top { top } else { top - 1 - sum })
    :plateau => sum_of_blocks(row, @block, sum => Int(sum == top))
    :ring => {
      var agreeing = Int(row[0] == row[row.size - 1])
      for at in 1..row.size { agreeing += Int(row[at] == row[at - 1]) }
      agreeing
    }
    :hierarchy => agreeing_runs(row)
  }
}

fn measure(problem: Problem, width: Int, runs: Int) {
  allowed = List.filled(width, List.filled_by(problem.values, value => value))
  target = problem.score(List.filled(width, problem.values - 1))
  start = Clock.monotonic()
  outcomes = List.filled_by(runs, seed => {
    var rng = random.new(seed)
    linkage.maximize(allowed, 5_000_000, edit rng, row => problem.score(row), target)
  })

  time = (Clock.monotonic() - start) / runs
  solved = outcomes.count(outcome => outcome.ending == :target_reached)
  median = outcomes.map(outcome => outcome.evaluations).sorted()[runs / 2]
  Console.print(
    "{problem.name}, {width} positions: solved {solved} of {runs}, median {median} evaluations, {time.ms()} ms each"
  )
}

// How often each patience finds the best of some traps with no target, and what that costs.
fn measure_patience(width: Int, patiences: [Int]) {
  allowed = List.filled(width, [0, 1].list())
  for patience in patiences {
    outcomes = List.filled_by(20, seed => {
      var rng = random.new(seed)
      linkage.maximize(allowed, 5_000_000, edit rng, traps_in_turn, patience: patience)
    })

    solved = outcomes.count(outcome => outcome.score == width)
    median = outcomes.map(outcome => outcome.evaluations).sorted()[10]
    Console.print(
      "trap, {width} positions, patience {patience}: solved {solved} of 20, median {median} evaluations"
    )
  }
}

fn traps_in_turn(row: [Int]) -> Int { row.chunks(5).map(block => Problem.trap.score(block)).sum() }

fn main() {
  measure(:count_ones, 1000, 21)
  measure(:trap, 50, 21)
  measure(:trap, 200, 21)
  measure(:wide_trap, 60, 21)
  measure(:plateau, 120, 21)
  measure(:ring, 200, 21)
  measure(:hierarchy, 256, 21)
  measure(:trap, 1000, 1)
  measure_patience(50, [500, 1_000, 2_000, 3_000])
  measure_patience(100, [3_000, 5_000])
  measure_patience(200, [3_000, 10_000, 30_000])
}
