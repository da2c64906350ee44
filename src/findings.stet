// Works out what a search tells its caller about which positions belong together.
import ./dependence { Sample }
import ./rows { Row }
import ./tree { Cluster, are_apart }

// Among independent rows, chance passes for evidence in at most about one sample in this many.
const samples_per_false_alarm = 100.0

pub data Findings { tree: List<Cluster>, groups: List<List<Int>>, confirmed: List<List<Int>> }

// The members of the pyramid show a group soonest, but they have copied from each other, so some of
// what they share is only inherited. The peaks were each climbed from a random row, so they can
// tell a real dependency from that. The rows have the free positions, and the findings have them
// all.
pub fn Findings.new(members: [Row], peaks: [Row], free: [Int], width: Size) -> Findings {
  claim are_sound(result.tree, result.groups, result.confirmed, width)

  best = Sample.new(members, free.size).spread(free, width)
  independent = Sample.new(peaks, free.size).spread(free, width)

  // No row is a member twice, so the members of a small problem are too few to show anything, and
  // come to look like random rows as the search goes on. Its peaks repeat, and soon outnumber them.
  larger = if peaks.size > members.size { independent } else { best }
  positions = List.filled_by(width, position => position)
  clusters = tree.build(positions, (a, b) => larger.strength(a, b))

  is_suggested = shown_by(best, clusters)
  is_confirmed = shown_by(independent, clusters)
  places = distinct_clusters(clusters, place => is_suggested[place] or is_confirmed[place])
  confirmed = places.filter(place => is_confirmed[place])
  Findings {
    groups: places.map(place => clusters[place].positions).sorted(),
    confirmed: confirmed.map(place => clusters[place].positions).sorted(),
    tree: clusters,
  }
}

// The groups are joins of a tree over all the positions, and no position is in two of them.
pub spec fn are_sound(
  clusters: [Cluster],
  groups: [List<Int>],
  confirmed: [List<Int>],
  width: Int,
) -> Bool {
  opaque

  tree.is_tree(clusters, range_list(0, width))
    and groups.all(
      group => group.size >= 2
        and tree.is_ascending(group)
        and clusters.any(cluster => cluster.positions == group)
    )
    and (every i in 0..groups.size {
      every j in 0..groups.size { i == j or are_apart(groups[i], groups[j]) }
    })
    and confirmed.all(group => groups.has(group))
}

// Returns the places of the clusters that stand out most from the rest of the tree, none of which
// is inside another. A cluster is worth its size times how much stronger it is than its parent, and
// is chosen if that's more than the best choice of clusters inside it is worth.
fn distinct_clusters(clusters: [Cluster], is_eligible: fn(Int) -> Bool) -> List<Int> {
  proved require tree.is_nested(clusters)
  claim are_separate_joins(result, clusters)

  var parent_strength = List.filled(clusters.size, 0.0)
  for cluster in clusters {
    (left, right) = cluster.parts else continue
    parent_strength[left] = cluster.strength
    parent_strength[right] = cluster.strength
  }

  var worth = List.filled(clusters.size, 0.0), chosen = List.filled(clusters.size, List<Int>())
  for place, cluster in clusters {
    invariant every places in chosen { are_separate_joins(places, clusters) }
    invariant every outer, places in chosen {
      every inner in places {
        every position in clusters[inner].positions { clusters[outer].positions.has(position) }
      }
    }

    (left, right) = cluster.parts else continue
    own = F64(cluster.positions.size) * (cluster.strength - parent_strength[place])
    inside = worth[left] + worth[right]
    is_chosen = own > inside and is_eligible(place)
    worth[place] = if is_chosen { own } else { inside }
    chosen[place] = if is_chosen { [place] } else { chosen[left] + chosen[right] }
  }

  chosen.pop() else []
}

spec fn are_separate_joins(places: [Int], clusters: [Cluster]) -> Bool {
  (every place in places {
    0 <= place < clusters.size and clusters[place].parts is not none
  })
    and every i in 0..places.size {
      every j in 0..places.size {
        i == j or are_apart(clusters[places[i]].positions, clusters[places[j]].positions)
      }
    }
}

// Says of each cluster whether the sample ties all of its positions together. That takes every join
// inside it, since one real link between two parts says nothing of the other positions in them.
fn shown_by(sample: Sample, clusters: [Cluster]) -> List<Bool> {
  var is_shown = List.filled(clusters.size, true)
  for place, cluster in clusters {
    (left, right) = cluster.parts else continue
    is_shown[place] = is_shown[left]
      and is_shown[right]
      and is_beyond_chance(clusters[left].positions, clusters[right].positions, sample)
  }

  is_shown
}

// Whether two sets of positions vary together by more than chance explains. The more pairs of
// positions there are, the more tries chance has had, so the more evidence it takes. A pinned
// position gives chance no try.
fn is_beyond_chance(left: [Int], right: [Int], sample: Sample) -> Bool {
  total = left.sum(one => right.sum(other => sample.evidence(one, other)))
  pairs = sample.free_width * (sample.free_width - 1) / 2
  total / F64(left.size * right.size) > (F64(pairs) * samples_per_false_alarm).ln()
}
