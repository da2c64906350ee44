// Measures how much two columns vary together in a sample of rows. A row has a column for each free
// position, so nothing here knows of pinned positions.
import bitset { BitSet }
import ./rows { Row }

// For each choice that occurs in a column, holders has the set of the rows that make it.
type Column { holders: List<BitSet>, entropy: F64 }

// Entropies here are in nats, and are totals over the sample, not averages for one row.
pub type Sample {
  size: Size,
  pub readonly column_count: Size,
  columns: List<Column>,
  n_ln_n: List<F64>,
}

pub fn Sample.new(members: [Row], column_count: Size) -> Sample {
  size = members.size
  n_ln_n = List.filled_by(size + 1, n => if n == 0 { 0.0 } else { F64(n) * F64(n).ln() })
  columns = List.filled_by(column_count, column => {
    holders = holders_in(members, column)
    Column { holders, entropy: n_ln_n[size] - holders.sum(set => n_ln_n[set.count()]) }
  })

  Sample { size, column_count, columns, n_ln_n }
}

fn holders_in(members: [Row], column: Int) -> List<BitSet> {
  var by_choice = Map<Int, BitSet>()
  for index, row in members {
    by_choice.get_or_insert_by(row[column], BitSet.new).add(index)
  }

  by_choice.values()
}

// Returns two columns' mutual information as a share of their joint entropy. It's 0 if they're
// independent or one never varies, and exactly 1 if each one's choice gives away the other's.
// It's inline because a tree asks it of every pair.
pub inline fn Sample.strength(self, one: Int, other: Int) -> F64 {
  left = @columns[one]
  right = @columns[other]
  if left.holders.size <= 1 or right.holders.size <= 1 { return 0.0 }

  joint = @joint(left, right)
  if joint.pairs == left.holders.size and joint.pairs == right.holders.size { return 1.0 }

  // Rounding can take independent columns just below 0.
  max((left.entropy + right.entropy - joint.entropy) / joint.entropy, 0.0)
}

// Says how unlikely it is that two columns only vary together by chance. It's their mutual
// information less the degrees of freedom that chance had to work with, and independent columns
// exceed an amount x about once in e^x samples, or less. Unlike strength, it grows with the sample.
pub fn Sample.evidence(self, one: Int, other: Int) -> F64 {
  left = @columns[one]
  right = @columns[other]
  if left.holders.size <= 1 or right.holders.size <= 1 { return 0.0 }

  freedom = (left.holders.size - 1) * (right.holders.size - 1)
  left.entropy + right.entropy - @joint(left, right).entropy - F64(freedom)
}

// pairs counts the different pairs of choices that occur.
data Joint { entropy: F64, pairs: Int }

fn Sample.joint(self, left: Column, right: Column) -> Joint {
  var entropy = @n_ln_n[@size], pairs = 0
  for left_holders in left.holders {
    for right_holders in right.holders {
      both = left_holders.count_shared(right_holders)
      entropy -= @n_ln_n[both]
      pairs += Int(both > 0)
    }
  }

  Joint { entropy, pairs }
}
