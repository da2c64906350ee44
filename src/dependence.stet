// Measures how much two positions vary together in a sample of rows.
import bitset { BitSet }
import ./rows { Row }

// For each choice that occurs at a position, holders has the set of the rows that make it. A pinned
// position has no choices.
type Column { holders: List<BitSet>, entropy: F64 }

// Entropies here are in nats, and are totals over the sample, not averages for one row. free_width
// counts the positions that aren't pinned.
pub type Sample {
  size: Size,
  pub readonly free_width: Size,
  columns: List<Column>,
  n_ln_n: List<F64>,
}

pub fn Sample.new(members: [Row], width: Size) -> Sample {
  size = members.size
  n_ln_n = List.filled_by(size + 1, n => if n == 0 { 0.0 } else { F64(n) * F64(n).ln() })
  columns = List.filled_by(width, position => {
    holders = holders_at(members, position)
    Column { holders, entropy: n_ln_n[size] - holders.sum(set => n_ln_n[set.count()]) }
  })

  Sample { size, free_width: width, columns, n_ln_n }
}

fn holders_at(members: [Row], position: Int) -> List<BitSet> {
  var by_choice = Map<Int, BitSet>()
  for index, row in members {
    by_choice.get_or_insert_by(row[position], BitSet.new).add(index)
  }

  by_choice.values()
}

// Moves each column to its place in a wider row, whose other positions never vary.
pub fn Sample.spread(take self, places: [Int], width: Size) -> Sample {
  var columns = List.filled(width, Column { holders: [], entropy: 0.0 })
  for at, column in take @columns { columns[places[at]] = column }
  Sample { size: @size, free_width: @free_width, columns, n_ln_n: @n_ln_n }
}

// Returns two positions' mutual information as a share of their joint entropy. It's 0 if they're
// independent or one never varies, and exactly 1 if each one's choice gives away the other's.
pub fn Sample.strength(self, one: Int, other: Int) -> F64 {
  left = @columns[one]
  right = @columns[other]
  if left.holders.size <= 1 or right.holders.size <= 1 { return 0.0 }

  joint = @joint(left, right)
  if joint.pairs == left.holders.size and joint.pairs == right.holders.size { return 1.0 }

  // Rounding can take independent positions just below 0.
  max((left.entropy + right.entropy - joint.entropy) / joint.entropy, 0.0)
}

// Says how unlikely it is that two positions only vary together by chance. It's their mutual
// information less the degrees of freedom that chance had to work with, and independent positions
// exceed an amount x about once in e^x samples, or less. Unlike strength, it grows with the sample.
pub fn Sample.evidence(self, one: Int, other: Int) -> F64 {
  left = @columns[one]
  right = @columns[other]
  if left.holders.size <= 1 or right.holders.size <= 1 { return 0.0 }

  freedom = (left.holders.size - 1) * (right.holders.size - 1)
  left.entropy + right.entropy - @joint(left, right).entropy - F64(freedom)
}

// pairs counts the different pairs of choices that occur.
data Joint { entropy: F64, pairs: Int }

fn Sample.joint(self, left: Column, right: Column) -> Joint {
  var entropy = @n_ln_n[@size], pairs = 0
  for left_holders in left.holders {
    for right_holders in right.holders {
      both = left_holders.count_shared(right_holders)
      entropy -= @n_ln_n[both]
      pairs += Int(both > 0)
    }
  }

  Joint { entropy, pairs }
}
