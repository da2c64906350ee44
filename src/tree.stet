// Clusters positions into a tree, by joining the two most strongly linked clusters until only one
// is left. The link between two clusters is the mean of the links between their positions (UPGMA).

// Positions are in ascending order. parts has the places in the tree of the two clusters that were
// joined, and strength is the link between those. A single position has no parts, and strength 0.
pub data Cluster { positions: List<Int>, parts: (Int, Int)? = none, strength: F64 = 0.0 }

// Returns the single positions, in the order given, and then each join, which comes after its
// parts. The order also settles ties.
pub fn build(order: [Int], strength: fn(Int, Int) -> F64) -> List<Cluster> {
  var links = Links.new(order.size, (one, other) => strength(order[one], order[other]))
  join_all(order, edit links)
}

fn join_all(order: [Int], edit links: Links) -> List<Cluster> {
  claim terminates

  var tree = order.map(position => Cluster { positions: [position] })

  // A cluster that's waiting to be joined has a slot in links, and a join reuses one of the two.
  var slots = List.filled_by(order.size, slot => slot), place_of = copy slots

  // Each slot in the chain is the nearest to the one before it. Two that are each other's nearest
  // can be joined at once, which makes the whole job quadratic instead of cubic.
  var chain = List<Int>()
  while slots.size > 1 {
    decreases (slots.size, slots.size - chain.size)
    invariant slots.all_distinct(slot => slot) and chain.all_distinct(slot => slot)
    invariant every slot in chain { slots.has(slot) }
    invariant chain.size <= slots.size

    if chain.is_empty() { chain.push(slots[0]) }
    tip = chain[chain.size - 1]
    next = links.nearest(tip, slots, chain.get(chain.size - 2))

    // If next is in the chain, it's the one before the tip. Looking through all of it means that
    // the loop's ending doesn't rest on how the links were rounded.
    met = chain.find(next) else {
      chain.push(next)
      proof pigeonhole(chain, slot => slot, slots)
      continue
    }

    chain.truncate(met)
    left = tree[place_of[tip]].positions
    right = tree[place_of[next]].positions
    joined = Cluster {
      positions: (left + right).sorted(),
      parts: (place_of[tip], place_of[next]),
      strength: links.between(tip, next),
    }

    slots.retain(slot => slot != tip and slot != next)
    links.merge(tip, left.size, next, right.size, slots)
    place_of[tip] = tree.size
    tree.push(joined)

    // Going to the back keeps the tree balanced where links tie, and so keeps its clusters small.
    slots.push(tip)
    proof pigeonhole(chain, slot => slot, slots)
  }

  tree
}

// The link between each two slots, as the lower half of a square table.
type Links { cells: List<F64> }

fn Links.new(slots: Size, strength: fn(Int, Int) -> F64) -> Links {
  var cells = List<F64>()
  cells.reserve(slots * (slots - 1) / 2)
  for high in 0..slots {
    for low in 0..high { cells.push(strength(high, low)) }
  }

  Links { cells }
}

fn cell_of(one: Int, other: Int) -> Int {
  high = max(one, other)
  high * (high - 1) / 2 + min(one, other)
}

fn Links.between(self, one: Int, other: Int) -> F64 { @cells[cell_of(one, other)] }

// The favorite wins a tie, or else a chain could go round in a circle.
fn Links.nearest(self, slot: Int, slots: [Int], favorite: Int?) -> Int {
  claim if slots.size > 1 and slots[0] != slots[1] and favorite != slot { result != slot }
  claim result == favorite or slots.has(result)

  var best = favorite else {
    if slots[0] == slot { slots[1] } else { slots[0] }
  }

  var strongest = @between(slot, best)
  for other in slots {
    if other != slot and @between(slot, other) > strongest {
      best = other
      strongest = @between(slot, other)
    }
  }

  best
}

// Gives the slot that's kept the links of the two clusters together.
fn Links.merge(edit self, kept: Int, kept_size: Int, gone: Int, gone_size: Int, others: [Int]) {
  for other in others {
    first = @between(kept, other)
    second = @between(gone, other)
    mean = (first * F64(kept_size) + second * F64(gone_size)) / F64(kept_size + gone_size)

    // Rounding could put the mean above both links, and then a chain could run into itself.
    @cells[cell_of(kept, other)] = min(mean, max(first, second))
  }
}
