import random

type SmallSize = Int where 1 <= it <= 4

test "the ranks give every row once" (few: [SmallSize; 4]) {
  sizes = few.map(size => Int(size))
  all = List.filled_by(count(sizes), rank => at_rank(sizes, rank))
  expect all.size == few[0] * few[1] * few[2] * few[3]
  expect Set.of(all).size == all.size
  expect all.all(row => every at in 0..4 { 0 <= row[at] < sizes[at] })
}

expect count([]) == 1
expect count(List.filled(62, 2)) == 1 << 62
expect count(List.filled(63, 2)) == Int.max_value()

test "draws reach every row, and nothing else" {
  var rng = random.new(1)
  drawn = Set.of(List.filled_by(200, _ => draw([2, 1, 2], edit rng)))
  expect drawn.keys().sorted() == [[0, 0, 0], [0, 0, 1], [1, 0, 0], [1, 0, 1]]
}

// Reads a key back from its end, by division.
fn unpack(key: [Int], sizes: [Int]) -> Row {
  var begins_word = List<Bool>(), span: i128 = 1
  for size in sizes {
    span *= size
    begins_word.push(span > Int.max_value())
    if span > Int.max_value() { span = size }
  }

  var words = copy key, row = Row()
  for position, size in reverse sizes {
    row.push(words[words.size - 1] % size)
    words[words.size - 1] /= size
    if begins_word[position] { _ = words.pop() }
  }

  row.reversed()
}

test "a key loses nothing of its row" (largest_choices: List<u32>, seed: u8) {
  sizes = largest_choices.map(choice => Int(choice) + 1)
  var rng = random.new(seed)
  for row in [draw(sizes, edit rng), largest_choices.map(Int)] {
    expect unpack(pack(row, sizes), sizes) == row
  }
}

test "a choice between two values takes one bit" {
  expect pack(List.filled(620, 1), List.filled(620, 2)) == List.filled(10, (1 << 62) - 1)
}
