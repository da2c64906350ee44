type Choice = Int where 0 <= it < 4

test "columns that give each other away have strength 1, whatever their choices are called" {
  sample = Sample.new([[0, 7], [1, 2], [1, 2], [2, 0], [0, 7]], 2)
  expect sample.strength(0, 1) == 1.0
}

test "independent columns, and one that never varies, have strength 0" {
  sample = Sample.new([[0, 0, 5], [0, 1, 5], [1, 0, 5], [1, 1, 5]], 3)
  expect sample.strength(0, 1) < 1e-12
  expect sample.strength(0, 2) == 0.0 and sample.strength(2, 2) == 0.0
}

test "a column that gives away one of another's two bits has strength one half" {
  sample = Sample.new([[0, 0], [0, 1], [1, 2], [1, 3]], 2)
  expect (sample.strength(0, 1) - 0.5).abs() < 1e-12
}

// The textbook's definition, from each row's probabilities.
fn plain_strength(members: [Row]) -> F64 {
  var mutual = 0.0, joint = 0.0
  total = F64(members.size)
  for row in members {
    both = F64(members.count(other => other == row)) / total
    left = F64(members.count(other => other[0] == row[0])) / total
    right = F64(members.count(other => other[1] == row[1])) / total
    mutual += (both / (left * right)).ln()
    joint -= both.ln()
  }

  if joint == 0.0 { 0.0 } else { mutual / joint }
}

// The repeats take the sample past the 64 rows that one word of a set holds.
test "strength matches its definition" (pairs: List<(Choice, Choice)>) {
  members: List<Row> =
    pairs.map(((left, right)) => [Int(left), Int(right)].list()).repeat(each(1, 9))
  sample = Sample.new(members, 2)
  expect (sample.strength(0, 1) - plain_strength(members)).abs() < 1e-9
  expect (sample.strength(1, 0) - plain_strength(members)).abs() < 1e-9
}

test "evidence is the sample's mutual information, less the degrees of freedom" {
  sample = Sample.new([[0, 0, 5], [1, 1, 5], [2, 2, 5]].map(row => row.list()).repeat(10), 3)
  expect (sample.evidence(0, 1) - (30.0 * 3.0.ln() - 4.0)).abs() < 1e-9
  expect sample.evidence(0, 2).abs() < 1e-9
}
