// Rows, and the ways to make and store them. A row holds, for each free position, the index of one
// of the values that are allowed there. In this module, sizes says how many each position has.
import random { Rng }

part proofs/rows

pub type Row = List<Int>

pub spec fn fits(row: [Int], sizes: [Int]) -> Bool {
  row.size == sizes.size and every position, choice in row { 0 <= choice < sizes[position] }
}

// Returns how many rows there are, or the largest Int if there are more, which no search gets near.
pub fn count(sizes: [Int]) -> Int {
  claim if are_sizes(sizes) { result == min(product_of(sizes), Int.max_value()) }

  var product = 1
  for position, size in sizes {
    invariant if are_sizes(sizes) {
      product >= 1 and product * product_of(sizes[position..]) == product_of(sizes)
    }

    product = product.checked_mul(size) else return Int.max_value()
  }

  product
}

// Each rank from 0 up to count(sizes) gives a different row.
pub fn at_rank(sizes: [Int], rank: Int) -> Row {
  proved require rank >= 0 and every size in sizes { size >= 1 }
  claim fits(result, sizes)
  claim result == row_at(sizes, rank)

  var row = Row(), rest = rank
  for position, size in sizes {
    invariant rest >= 0 and fits(row, sizes[..position])

    row.push(rest % size)
    rest /= size
  }

  row
}

pub fn draw(sizes: [Int], edit rng: Rng) -> Row {
  claim fits(result, sizes)

  sizes.map(size => rng.below(size))
}

// Returns a short key that no other row has. A search remembers every row that it has scored, so
// this decides how much memory it needs. The choices become the digits of a number, and a new
// number is begun whenever the next digit might not fit.
pub fn pack(row: [Int], sizes: [Int]) -> List<Int> {
  claim result == words_of(row, sizes)
  claim result == key_of(row, sizes)

  var words = List<Int>(), word = 0, span = 1
  for position, choice in row {
    invariant packing(row[..position], sizes) == Packing { words, word, span }

    size = sizes[position]
    if span.checked_mul(size) is some(wider) {
      word = word * size + choice
      span = wider
    } else {
      words.push(word)
      word = choice
      span = size
    }
  }

  words.push(word)
  words
}

// What pack returns. A proof's lists and numbers have no limits, but a Map's key does.
pub spec fn key_of(row: [Int], sizes: [Int]) -> [Int] {
  opaque

  claim is_storable(result)

  if is_storable(words_of(row, sizes)) { words_of(row, sizes) } else { [] }
}

pub spec fn is_storable(words: [Int]) -> Bool {
  words.size <= 1 << 48 and every word in words { Int.min_value() <= word <= Int.max_value() }
}

pub spec fn words_of(row: [Int], sizes: [Int]) -> [Int] {
  opaque
  packed = packing(row, sizes)
  packed.words + [packed.word]
}

spec data Packing { words: List<Int>, word: Int, span: Int }

spec fn packing(row: [Int], sizes: [Int]) -> Packing {
  choice = row.last() else return Packing { words: [], word: 0, span: 1 }
  size = sizes.get(row.size - 1) else 1
  before = packing(row[..row.size - 1], sizes)
  if Int.min_value() <= before.span * size <= Int.max_value() {
    Packing { words: before.words, word: before.word * size + choice, span: before.span * size }
  } else {
    Packing { words: before.words + [before.word], word: choice, span: size }
  }
}

// The key of each row, in order of rank.
pub spec fn all_keys(sizes: [Int]) -> [[Int]] {
  opaque

  claim result.size == product_of(sizes)

  range_list(0, product_of(sizes)).map(rank => key_of(row_at(sizes, rank), sizes))
}

// Whether each position has a choice, and no more of them than a list can hold.
pub spec fn are_sizes(sizes: [Int]) -> Bool {
  sizes.size <= 1 << 48 and every size in sizes { 1 <= size <= Int.max_value() }
}

pub spec fn product_of(sizes: [Int]) -> Int {
  claim result >= 1

  first = sizes.first() else return 1
  max(first, 1) * product_of(sizes[1..])
}

pub spec fn row_at(sizes: [Int], rank: Int) -> [Int] {
  first = sizes.first() else return []
  [rank % max(first, 1)] + row_at(sizes[1..], rank / max(first, 1))
}

pub fn shuffled_indexes(size: Int, edit rng: Rng) -> List<Int> {
  claim every index in result { 0 <= index < size }

  var indexes = List.filled_by(size, index => index)
  rng.shuffle(edit indexes)
  indexes
}
