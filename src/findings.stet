// Works out what a search tells its caller about which positions belong together.
//
// A position here is always one of the caller's, and may be pinned. The search's rows leave those
// out, so a place in a row is called a column.
import ./dependence { Sample }
import ./rows { Row }
import ./tree { Cluster, are_apart }

// Among independent rows, chance passes for evidence in at most about one sample in this many.
const samples_per_false_alarm = 100.0

pub data Findings { tree: List<Cluster>, groups: List<List<Int>>, confirmed: List<List<Int>> }

// The members of the pyramid show a group soonest, but they have copied from each other, so some of
// what they share is only inherited. The peaks were each climbed from a random row, so they can
// tell a real dependency from that. free has the position that each column of the rows stands for.
pub fn Findings.new(members: [Row], peaks: [Row], free: [Int], position_count: Size) -> Findings {
  claim are_sound(result.tree, result.groups, result.confirmed, position_count)

  var column_of = List<Int?>.filled(position_count, none)
  for column, position in free { column_of[position] = column }

  member_sample = Sample.new(members, free.size)
  peak_sample = Sample.new(peaks, free.size)

  // No row is a member twice, so the members of a small problem are too few to show anything, and
  // come to look like random rows as the search goes on. Its peaks repeat, and soon outnumber them.
  larger = if peaks.size > members.size { peak_sample } else { member_sample }
  positions = List.filled_by(position_count, position => position)
  clusters = tree.build(positions, (one, other) => link(one, other, larger, column_of))

  is_suggested = shown_by(member_sample, clusters, column_of)
  is_confirmed = shown_by(peak_sample, clusters, column_of)
  places = distinct_clusters(clusters, place => is_suggested[place] or is_confirmed[place])
  confirmed = places.filter(place => is_confirmed[place])
  Findings {
    groups: places.map(place => clusters[place].positions).sorted(),
    confirmed: confirmed.map(place => clusters[place].positions).sorted(),
    tree: clusters,
  }
}

// A pinned position never varies, so it's linked to nothing.
fn link(one: Int, other: Int, sample: Sample, column_of: [Int?]) -> F64 {
  left = column_of[one] else return 0.0
  right = column_of[other] else return 0.0
  sample.strength(left, right)
}

// The groups are joins of a tree over all the positions, and no position is in two of them.
pub spec fn are_sound(
  clusters: [Cluster],
  groups: [List<Int>],
  confirmed: [List<Int>],
  position_count: Int,
) -> Bool {
  opaque

  tree.is_tree(clusters, range_list(0, position_count))
    and groups.all(
      group => group.size >= 2
        and tree.is_ascending(group)
        and clusters.any(cluster => cluster.positions == group)
    )
    and (every i in 0..groups.size {
      every j in 0..groups.size { i == j or are_apart(groups[i], groups[j]) }
    })
    and confirmed.all(group => groups.has(group))
}

// Returns the places of the clusters that stand out most from the rest of the tree, none of which
// is inside another. A cluster is worth its size times how much stronger it is than its parent, and
// is chosen if that's more than the best choice of clusters inside it is worth.
fn distinct_clusters(clusters: [Cluster], is_eligible: fn(Int) -> Bool) -> List<Int> {
  proved require tree.is_nested(clusters)
  claim are_separate_joins(result, clusters)

  var parent_strength = List.filled(clusters.size, 0.0)
  for cluster in clusters {
    (left, right) = cluster.parts else continue
    parent_strength[left] = cluster.strength
    parent_strength[right] = cluster.strength
  }

  var worth = List.filled(clusters.size, 0.0), chosen = List.filled(clusters.size, List<Int>())
  for place, cluster in clusters {
    invariant every places in chosen { are_separate_joins(places, clusters) }
    invariant every outer, places in chosen {
      every inner in places {
        every position in clusters[inner].positions { clusters[outer].positions.has(position) }
      }
    }

    (left, right) = cluster.parts else continue
    own = F64(cluster.positions.size) * (cluster.strength - parent_strength[place])
    inside = worth[left] + worth[right]
    is_chosen = own > inside and is_eligible(place)
    worth[place] = if is_chosen { own } else { inside }
    chosen[place] = if is_chosen { [place] } else { chosen[left] + chosen[right] }
  }

  chosen.pop() else []
}

spec fn are_separate_joins(places: [Int], clusters: [Cluster]) -> Bool {
  (every place in places {
    0 <= place < clusters.size and clusters[place].parts is not none
  })
    and every i in 0..places.size {
      every j in 0..places.size {
        i == j or are_apart(clusters[places[i]].positions, clusters[places[j]].positions)
      }
    }
}

// Says of each cluster whether the sample ties all of its positions together. That takes every join
// inside it, since one real link between two parts says nothing of the other positions in them. A
// sample shows nothing of a pinned position, or of a cluster that has one.
fn shown_by(sample: Sample, clusters: [Cluster], column_of: [Int?]) -> List<Bool> {
  var is_shown = List<Bool>()
  for cluster in clusters {
    is_shown.push(match cluster.parts {
      none => column_of[cluster.positions[0]] is not none
      some((left, right)) => is_shown[left]
        and is_shown[right]
        and is_beyond_chance(
          columns_of(clusters[left], column_of),
          columns_of(clusters[right], column_of),
          sample,
        )
    })
  }

  is_shown
}

fn columns_of(cluster: Cluster, column_of: [Int?]) -> List<Int> {
  cluster.positions.filter_map(position => column_of[position])
}

// Whether two sets of columns vary together by more than chance explains. The more pairs of columns
// there are, the more tries chance has had, so the more evidence it takes.
fn is_beyond_chance(left: [Int], right: [Int], sample: Sample) -> Bool {
  total = left.sum(one => right.sum(other => sample.evidence(one, other)))
  pairs = sample.column_count * (sample.column_count - 1) / 2
  total / F64(left.size * right.size) > (F64(pairs) * samples_per_false_alarm).ln()
}
