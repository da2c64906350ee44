// What the tests of the search's steps share.
import ./goal { Goal }
import ./ledger { Ledger }
import ./space { Space }

// Each position allows the values from 0 up to its size.
pub fn empty_ledger(sizes: [Int], goal: Goal, budget: Int) -> Ledger<Int, Int> {
  allowed = sizes.map(size => List.filled_by(size, value => value))
  Ledger.new(Space<Int>.new(allowed), goal, budget, none)
}
