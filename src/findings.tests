import random

fn findings_of(members: [Row], peaks: [Row], width: Size) -> Findings {
  Findings.new(members, peaks, List.filled_by(width, position => position), width)
}

// Positions 0, 2 and 5 move together, and so do 1 and 4. Position 3 is on its own.
fn two_groups(count: Size) -> List<Row> {
  List.filled_by(
    count,
    n => [n % 2, n / 2 % 3, 1 - n % 2, n / 6 % 2, (n / 2 + 1) % 3, n % 2].list(),
  )
}

test "it reports the positions that move together, and leaves out the rest" {
  findings = findings_of(two_groups(24), two_groups(24), 6)
  expect findings.groups == [[0, 2, 5].list(), [1, 4].list()]
  expect findings.confirmed == findings.groups
}

test "pinned positions are in the tree, and keep the groups at their own positions" {
  findings = Findings.new(two_groups(24), two_groups(24), [1, 2, 4, 5, 6, 8], 10)
  expect findings.groups == [[1, 4, 8].list(), [2, 6].list()]
  expect findings.confirmed == findings.groups and findings.tree.size == 19
}

test "a group is only confirmed if the independent climbs show it too" {
  findings =
    findings_of(two_groups(24), two_groups(24).map(row => row[..4] + [0, row[5]].list()), 6)
  expect findings.groups.size == 2 and findings.confirmed == [[0, 2, 5].list()]
}

test "a few rows show nothing" {
  members = two_groups(each(0..5))
  expect findings_of(members, members, 6).groups.is_empty()
}

test "a weak link between two groups doesn't hide them" {
  members = [[0, 0, 0, 0], [1, 1, 1, 1], [0, 0, 0, 0], [1, 1, 1, 1], [0, 0, 1, 1], [1, 1, 0, 0]]
    .map(row => row.list())
    .repeat(100)
  expect findings_of(members, members, 4).groups == [[0, 1], [2, 3]]
}

test "chance seldom passes for a group" {
  (values, count) = each((2, 20), (2, 300), (3, 30), (12, 150))
  var rng = random.new(1), false_alarms = 0
  for _ in 0..100 {
    members = List.filled_by(count, _ => rows.draw(List.filled(5, values), edit rng))
    if not findings_of(members, members, 5).groups.is_empty() { false_alarms += 1 }
  }

  expect false_alarms <= 1
}

test "the tree is learned from the members, unless the peaks outnumber them" {
  members: List<Row> = [[0, 0, 0, 0], [0, 0, 1, 1], [1, 1, 0, 0], [1, 1, 1, 1]]
  peaks: List<Row> = [[0, 0, 0, 0], [0, 1, 0, 1], [1, 0, 1, 0], [1, 1, 1, 1]]
  findings = findings_of(members.repeat(10), peaks.repeat(10), 4)
  expect findings.tree[4..6].map(cluster => cluster.positions).sorted() == [[0, 1], [2, 3]]
  expect findings.groups == [[0, 1], [2, 3]] and findings.confirmed.is_empty()

  outnumbered = findings_of(members.repeat(10), peaks.repeat(10) + peaks[..1], 4)
  expect outnumbered.groups == [[0, 2], [1, 3]] and outnumbered.confirmed == outnumbered.groups
}

// n rows in which two switches agree give n ln 2 - 1 of evidence. That has to exceed ln 100 if they
// are the only pair, and ln 1000 if they're one pair of ten.
test "either sample can show a group, but only the peaks confirm it" {
  (width, enough) = each((2, 10), (5, 12))
  (members, peaks) = (each(enough - 2, enough), each(enough - 2, enough))
  two_rows = [0, 1].map(choice => [choice, choice].list() + List.filled(width - 2, 0))
  findings = findings_of(two_rows.repeat(members / 2), two_rows.repeat(peaks / 2), width)
  expect findings.groups.flatten() == if max(members, peaks) == enough { [0, 1].list() } else { [] }
  expect findings.confirmed.flatten() == if peaks == enough { [0, 1].list() } else { [] }
}

type Width = Int where 0 <= it <= 9

// The peaks have each way to switch three blocks on and off equally often, so no block says
// anything of another. The members have inherited links at random, and may suggest any group at
// all.
test "a group is confirmed just when the peaks tie all of it together" (width: Width, seed: u32) {
  var rng = random.new(seed)
  block_of = rows.draw(List.filled(width, 3), edit rng)
  peaks = List.filled_by(8, bits => block_of.map(block => (bits >> block) & 1))
  members = List.filled_by(8, _ => rows.draw(List.filled(width, 2), edit rng))
  findings = findings_of(members.repeat(50), peaks.repeat(50), width)
  expect findings.confirmed == findings.groups.filter(group => {
    group.all(position => block_of[position] == block_of[group[0]])
  })
}

// The slow way, which tries every set of joins that have no position in common.
test "no other choice of eligible clusters stands out more" (width: Width, seed: u32, barred: u8) {
  var rng = random.new(seed)
  clusters = tree.build(List.filled_by(width, position => position), (_, _) => rng.float())
  var choices: List<List<Int>> = [[]]
  for place in width..clusters.size {
    if (barred >> (place - width)) & 1 == 1 { continue }
    apart = choices.filter(choice => choice.all(other => {
      not clusters[other].positions.any(position => clusters[place].positions.has(position))
    }))

    choices += apart.map(choice => choice + [place])
  }

  expect distinct_clusters(clusters, place => (barred >> (place - width)) & 1 == 0).sorted()
    == choices.max_by(choice => choice.sum(place => plain_worth(clusters, place)))
}

fn plain_worth(clusters: [Cluster], place: Int) -> F64 {
  own = clusters[place]
  parent = clusters[place + 1..].first_where(later => later.positions.has(own.positions[0]))
  F64(own.positions.size) * (own.strength - (parent?.strength else 0.0))
}
