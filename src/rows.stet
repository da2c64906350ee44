// Rows, and the ways to make and store them. A row holds, for each position, the index of one of
// the values that are allowed there. In this module, sizes says how many each position has.
import random { Rng }

pub type Row = List<Int>

pub spec fn fits(row: [Int], sizes: [Int]) -> Bool {
  row.size == sizes.size and every position, choice in row { 0 <= choice < sizes[position] }
}

// Returns how many rows there are, or the largest Int if there are more, which no search gets near.
pub fn count(sizes: [Int]) -> Int {
  var product = 1
  for size in sizes {
    product = product.checked_mul(size) else return Int.max_value()
  }

  product
}

// Each rank from 0 up to count(sizes) gives a different row.
pub fn at_rank(sizes: [Int], rank: Int) -> Row {
  proved require rank >= 0 and every size in sizes { size >= 1 }
  claim fits(result, sizes)

  var row = Row(), rest = rank
  for position, size in sizes {
    invariant rest >= 0 and fits(row, sizes[..position])

    row.push(rest % size)
    rest /= size
  }

  row
}

pub fn draw(sizes: [Int], edit rng: Rng) -> Row {
  claim fits(result, sizes)

  sizes.map(size => rng.below(size))
}

// Returns a short key that no other row has. A search remembers every row that it has scored, so
// this decides how much memory it needs. The choices become the digits of a number, and a new
// number is begun whenever the next digit might not fit.
pub fn pack(row: [Int], sizes: [Int]) -> List<Int> {
  claim result == words_of(row, sizes)
  claim result == key_of(row, sizes)

  var words = List<Int>(), word = 0, span = 1
  for position, choice in row {
    invariant packing(row[..position], sizes) == Packing { words, word, span }

    size = sizes[position]
    if span.checked_mul(size) is some(wider) {
      word = word * size + choice
      span = wider
    } else {
      words.push(word)
      word = choice
      span = size
    }
  }

  words.push(word)
  words
}

// What pack returns. A proof's lists and numbers have no limits, but a Map's key does.
pub spec fn key_of(row: [Int], sizes: [Int]) -> [Int] {
  opaque

  claim is_storable(result)

  if is_storable(words_of(row, sizes)) { words_of(row, sizes) } else { [] }
}

pub spec fn is_storable(words: [Int]) -> Bool {
  words.size <= 1 << 48 and every word in words { Int.min_value() <= word <= Int.max_value() }
}

pub spec fn words_of(row: [Int], sizes: [Int]) -> [Int] {
  opaque
  packed = packing(row, sizes)
  packed.words + [packed.word]
}

spec data Packing { words: List<Int>, word: Int, span: Int }

spec fn packing(row: [Int], sizes: [Int]) -> Packing {
  choice = row.last() else return Packing { words: [], word: 0, span: 1 }
  size = sizes.get(row.size - 1) else 1
  before = packing(row[..row.size - 1], sizes)
  if Int.min_value() <= before.span * size <= Int.max_value() {
    Packing { words: before.words, word: before.word * size + choice, span: before.span * size }
  } else {
    Packing { words: before.words + [before.word], word: choice, span: size }
  }
}

// A row is never given another row's score from memory.
pub proof fn keys_differ(one: [Int], other: [Int], sizes: [Int]) {
  require fits(one, sizes), fits(other, sizes)
  claim if words_of(one, sizes) == words_of(other, sizes) { one == other }

  packings_differ(one, other, sizes)
}

proof fn packings_differ(one: [Int], other: [Int], sizes: [Int]) {
  require one.size == other.size, one.size <= sizes.size
  require every at in 0..one.size { 0 <= one[at] < sizes[at] and 0 <= other[at] < sizes[at] }
  claim packing(one, sizes).span == packing(other, sizes).span
  claim if packing(one, sizes) == packing(other, sizes) { one == other }

  if one.size > 0 {
    packings_differ(one[..one.size - 1], other[..one.size - 1], sizes)
  }
}

pub fn shuffled_indexes(size: Int, edit rng: Rng) -> List<Int> {
  claim every index in result { 0 <= index < size }

  var indexes = List.filled_by(size, index => index)
  rng.shuffle(edit indexes)
  indexes
}
