import random

// Positions 0, 2 and 5 move together, and so do 1 and 4. Position 3 is on its own.
fn two_groups(count: Size) -> List<Row> {
  List.filled_by(
    count,
    n => [n % 2, n / 2 % 3, 1 - n % 2, n / 6 % 2, (n / 2 + 1) % 3, n % 2].list(),
  )
}

test "it reports the positions that move together, and leaves out the rest" {
  findings = Findings.new(two_groups(24), two_groups(24), 6)
  expect findings.groups == [[0, 2, 5].list(), [1, 4].list()]
  expect findings.confirmed == findings.groups
}

test "a group is only confirmed if the independent climbs show it too" {
  findings =
    Findings.new(two_groups(24), two_groups(24).map(row => row[..4] + [0, row[5]].list()), 6)
  expect findings.groups.size == 2 and findings.confirmed == [[0, 2, 5].list()]
}

test "a few rows show nothing" {
  members = two_groups(each(0..5))
  expect Findings.new(members, members, 6).groups.is_empty()
}

test "a weak link between two groups doesn't hide them" {
  members = [[0, 0, 0, 0], [1, 1, 1, 1], [0, 0, 0, 0], [1, 1, 1, 1], [0, 0, 1, 1], [1, 1, 0, 0]]
    .map(row => row.list())
    .repeat(100)
  expect Findings.new(members, members, 4).groups == [[0, 1], [2, 3]]
}

test "chance seldom passes for a group" {
  (values, count) = each((2, 20), (2, 300), (3, 30), (12, 150))
  var rng = random.new(1), false_alarms = 0
  for _ in 0..100 {
    members = List.filled_by(count, _ => rows.draw(List.filled(5, values), edit rng))
    if not Findings.new(members, members, 5).groups.is_empty() { false_alarms += 1 }
  }

  expect false_alarms <= 1
}
