// Clusters positions into a tree, by joining the two most strongly linked clusters until only one
// is left. The link between two clusters is the mean of the links between their positions (UPGMA).

// Positions are in ascending order. parts has the places in the tree of the two clusters that were
// joined, and strength is the link between those. A single position has no parts, and strength 0.
pub data Cluster { positions: List<Int>, parts: (Int, Int)? = none, strength: F64 = 0.0 }

// Returns the single positions, in the order given, and then each join, which comes after its
// parts. The order also settles ties.
pub fn build(order: [Int], strength: fn(Int, Int) -> F64) -> List<Cluster> {
  claim is_tree(result, order)

  var links = Links.new(order.size, (one, other) => strength(order[one], order[other]))
  join_all(order, edit links)
}

fn join_all(order: [Int], edit links: Links) -> List<Cluster> {
  claim terminates
  claim is_tree(result, order)

  var tree = order.map(position => Cluster { positions: [position] })

  // A cluster that's waiting to be joined has a slot in links, and a join reuses one of the two.
  var slots = List.filled_by(order.size, slot => slot), place_of = copy slots

  // Each slot in the chain is the nearest to the one before it. Two that are each other's nearest
  // can be joined at once, which makes the whole job quadratic instead of cubic.
  var chain = List<Int>()
  while slots.size > 1 {
    decreases (slots.size, slots.size - chain.size)
    invariant slots.all_distinct(slot => slot) and chain.all_distinct(slot => slot)
    invariant every slot in chain { slots.has(slot) }
    invariant chain.size <= slots.size
    invariant tree.size + slots.size == 2 * order.size and (slots.size > 0 or order.size == 0)
    invariant slots.size <= order.size and is_forest(tree, order)

    // The clusters that are waiting have each position once.
    invariant every slot in slots {
      0 <= slot < place_of.size and 0 <= place_of[slot] < tree.size
    }

    invariant every position in order {
      any slot in slots { tree[place_of[slot]].positions.has(position) }
    }

    invariant if order.all_distinct(position => position) {
      every one in slots {
        every other in slots {
          one == other or are_apart(tree[place_of[one]].positions, tree[place_of[other]].positions)
        }
      }
    }

    invariant slots.size == 0 or place_of[slots[slots.size - 1]] == tree.size - 1

    if chain.is_empty() { chain.push(slots[0]) }
    tip = chain[chain.size - 1]
    next = links.nearest(tip, slots, chain.get(chain.size - 2))

    // If next is in the chain, it's the one before the tip. Looking through all of it means that
    // the loop's ending doesn't rest on how the links were rounded.
    met = chain.find(next) else {
      chain.push(next)
      proof pigeonhole(chain, slot => slot, slots)
      continue
    }

    chain.truncate(met)
    left = tree[place_of[tip]].positions
    right = tree[place_of[next]].positions
    joined = Cluster {
      positions: (left + right).sorted(),
      parts: (place_of[tip], place_of[next]),
      strength: links.between(tip, next),
    }

    proof two_slots_leave(slots, tip, next)
    slots.retain(slot => slot != tip and slot != next)

    // The join shares no position with a cluster that's still waiting, since neither part did.
    prove if order.all_distinct(position => position) {
      every slot in slots {
        waiting = tree[place_of[slot]].positions
        are_apart(joined.positions, waiting) and are_apart(waiting, joined.positions)
      }
    }

    links.merge(tip, left.size, next, right.size, slots)
    place_of[tip] = tree.size
    tree.push(joined)

    // Going to the back keeps the tree balanced where links tie, and so keeps its clusters small.
    slots.push(tip)
  }

  tree
}

// The single positions are followed by the joins, and the last cluster has every position.
pub spec fn is_tree(clusters: [Cluster], order: [Int]) -> Bool {
  clusters.size == max(2 * order.size - 1, 0)
    and is_forest(clusters, order)
    and every position in order { clusters[clusters.size - 1].positions.has(position) }
}

spec fn is_forest(clusters: [Cluster], order: [Int]) -> Bool {
  clusters.size >= order.size
    and (every place, position in order {
      clusters[place].positions == [position] and clusters[place].parts is none
    })
    and (every place in order.size..clusters.size { clusters[place].parts is not none })
    and if order.all_distinct(position => position) { is_nested(clusters) }
}

// Each join has the positions of two earlier clusters, which have none in common.
pub spec fn is_nested(clusters: [Cluster]) -> Bool {
  every place, cluster in clusters {
    cluster.positions.size >= 1
      and if cluster.parts is some((left, right)) {
        0 <= left < place
          and 0 <= right < place
          and is_union(cluster.positions, clusters[left].positions, clusters[right].positions)
          and are_apart(clusters[left].positions, clusters[right].positions)
      }
  }
}

spec fn is_union(both: [Int], left: [Int], right: [Int]) -> Bool {
  both.size == left.size + right.size
    and is_ascending(both)
    and (every position in both { left.has(position) or right.has(position) })
    and (every position in left { both.has(position) })
    and (every position in right { both.has(position) })
}

pub spec fn is_ascending(positions: [Int]) -> Bool {
  every at in 1..positions.size { positions[at - 1] <= positions[at] }
}

pub spec fn are_apart(one: [Int], other: [Int]) -> Bool {
  every position in one { not other.has(position) }
}

proof fn two_slots_leave(slots: [Int], one: Int, other: Int) {
  require slots.all_distinct(slot => slot), one != other
  claim slots.count(slot => slot != one and slot != other)
    == slots.size - Int(slots.has(one)) - Int(slots.has(other))

  if slots.size > 0 { two_slots_leave(slots[..slots.size - 1], one, other) }
}

// The link between each two slots, as the lower half of a square table.
type Links { cells: List<F64> }

fn Links.new(slots: Size, strength: fn(Int, Int) -> F64) -> Links {
  var cells = List<F64>()
  cells.reserve(slots * (slots - 1) / 2)
  for high in 0..slots {
    for low in 0..high { cells.push(strength(high, low)) }
  }

  Links { cells }
}

fn cell_of(one: Int, other: Int) -> Int {
  high = max(one, other)
  high * (high - 1) / 2 + min(one, other)
}

fn Links.between(self, one: Int, other: Int) -> F64 { @cells[cell_of(one, other)] }

// The favorite wins a tie, or else a chain could go round in a circle.
fn Links.nearest(self, slot: Int, slots: [Int], favorite: Int?) -> Int {
  claim if slots.size > 1 and slots[0] != slots[1] and favorite != slot { result != slot }
  claim result == favorite or slots.has(result)

  var best = favorite else {
    if slots[0] == slot { slots[1] } else { slots[0] }
  }

  var strongest = @between(slot, best)
  for other in slots {
    if other != slot and @between(slot, other) > strongest {
      best = other
      strongest = @between(slot, other)
    }
  }

  best
}

// Gives the slot that's kept the links of the two clusters together.
fn Links.merge(edit self, kept: Int, kept_size: Int, gone: Int, gone_size: Int, others: [Int]) {
  for other in others {
    first = @between(kept, other)
    second = @between(gone, other)
    mean = (first * F64(kept_size) + second * F64(gone_size)) / F64(kept_size + gone_size)

    // Rounding could put the mean above both links, and then a chain could run into itself.
    @cells[cell_of(kept, other)] = min(mean, max(first, second))
  }
}
