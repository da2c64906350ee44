// A set of rows that are about equally good, and the groups of positions that were learned from it.
import random { Rng }
import ./dependence { Sample }
import ./rows { Row }
import ./tree { Cluster }

// How many members are drawn in the hope of one that has something new to give.
const donor_draws = 32

// The groups were learned from the first learned_from members, and the smallest come first.
pub type Level {
  pub readonly members: List<Row> = [],
  pub readonly groups: List<List<Int>> = [],
  learned_from: Size = 0,
}

pub fn Level.new() -> Level { Level {} }

pub spec fn Level.fits(self, sizes: [Int]) -> Bool {
  every member in @members { rows.fits(member, sizes) }
}

pub fn Level.add(edit self, take row: Row, edit rng: Rng) {
  claim @members == old @members + [old row]

  // The groups stay as they were, or are those of a tree that was just built.
  claim before Sample.new(sampled, _) { sampled == old @members + [old row] }
  claim @groups == old @groups
    or any tree.build(_, _) returned clusters { are_groups_of(@groups, clusters) }

  width = row.size
  @members.push(row)

  // Learning is slow, and one more member changes little in a large level.
  if @members.size - @learned_from <= @learned_from / 8 { return }
  sample = Sample.new(@members, width)
  @groups = groups_to_copy(
    tree.build(rows.shuffled_indexes(width, edit rng), (a, b) => sample.strength(a, b))
  )
  @learned_from = @members.size
}

// Leaves out the root, which would only turn a row into its donor, and the parts of a cluster whose
// positions always go together, since copying those would only break it.
fn groups_to_copy(clusters: [Cluster]) -> List<List<Int>> {
  claim are_groups_of(result, clusters)

  var is_inseparable = List.filled(clusters.size, false)
  for done, cluster in clusters {
    invariant every place, is_set in is_inseparable {
      if is_set { clusters[..done].any(parent => binds(parent, place)) }
    }

    if cluster.strength == 1.0 and cluster.parts is some((left, right)) {
      is_inseparable[left] = true
      is_inseparable[right] = true
    }
  }

  var groups = List<List<Int>>()
  for place in 0..clusters.size - 1 {
    invariant every earlier in 0..place {
      is_inseparable[earlier] or groups.has(clusters[earlier].positions)
    }

    if not is_inseparable[place] { groups.push(clusters[place].positions) }
  }

  groups.sort_by(group => group.size)
  groups
}

// Each group is a whole cluster, and a cluster below the root is only left out if it's inseparable.
spec fn are_groups_of(groups: [List<Int>], clusters: [Cluster]) -> Bool {
  below_root = clusters[..max(clusters.size - 1, 0)]
  groups.all(group => below_root.any(cluster => cluster.positions == group))
    and every place, cluster in below_root {
      groups.has(cluster.positions) or clusters.any(parent => binds(parent, place))
    }
}

spec fn binds(parent: Cluster, place: Int) -> Bool {
  parent.strength == 1.0
    and parent.parts is some((left, right))
    and (place == left or place == right)
}

// Returns a random member that differs from the row somewhere in the group, if it finds one.
pub fn Level.donor(self, row: [Int], group: [Int], edit rng: Rng) -> read Row? {
  from self
  claim if result is some(member) { @members.has(member) and member != row }

  for _ in 0..min(donor_draws, 2 * @members.size) {
    member = @members[rng.below(@members.size)]
    if group.any(position => member[position] != row[position]) { return member }
  }

  none
}
