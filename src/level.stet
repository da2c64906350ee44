// A set of rows that are about equally good, and the groups of positions that were learned from it.
import random { Rng }
import ./dependence { Sample }
import ./rows { Row }
import ./tree { Cluster }

// How many members are drawn in the hope of one that has something new to give.
const donor_draws = 32

// The groups were learned from the first learned_from members, and the smallest come first.
pub type Level {
  pub readonly members: List<Row> = [],
  pub readonly groups: List<List<Int>> = [],
  learned_from: Size = 0,
}

pub fn Level.new() -> Level { Level {} }

pub spec fn Level.fits(self, sizes: [Int]) -> Bool {
  every member in @members { rows.fits(member, sizes) }
}

pub fn Level.add(edit self, take row: Row, edit rng: Rng) {
  claim @members == old @members + [old row]

  width = row.size
  @members.push(row)

  // Learning is slow, and one more member changes little in a large level.
  if @members.size - @learned_from <= @learned_from / 8 { return }
  sample = Sample.new(@members, width)
  @groups = groups_to_copy(
    tree.build(rows.shuffled_indexes(width, edit rng), (a, b) => sample.strength(a, b))
  )
  @learned_from = @members.size
}

// Leaves out the root, which would only turn a row into its donor, and the parts of a cluster whose
// positions always go together, since copying those would only break it.
fn groups_to_copy(clusters: [Cluster]) -> List<List<Int>> {
  var is_inseparable = List.filled(clusters.size, false)
  for cluster in clusters {
    if cluster.strength == 1.0 and cluster.parts is some((left, right)) {
      is_inseparable[left] = true
      is_inseparable[right] = true
    }
  }

  var groups = List<List<Int>>()
  for place in 0..clusters.size - 1 {
    if not is_inseparable[place] { groups.push(clusters[place].positions) }
  }

  groups.sort_by(group => group.size)
  groups
}

// Returns a random member that differs from the row somewhere in the group, if it finds one.
pub fn Level.donor(self, row: [Int], group: [Int], edit rng: Rng) -> read Row? {
  from self
  claim if result is some(member) { @members.has(member) }

  for _ in 0..min(donor_draws, 2 * @members.size) {
    member = @members[rng.below(@members.size)]
    if group.any(position => member[position] != row[position]) { return member }
  }

  none
}
