// Rows, and the ways to make and store them. A row holds, for each position, the index of one of
// the values that are allowed there. In this module, sizes says how many each position has.
import random { Rng }

pub type Row = List<Int>

pub spec fn fits(row: [Int], sizes: [Int]) -> Bool {
  row.size == sizes.size and every position, choice in row { 0 <= choice < sizes[position] }
}

// Returns how many rows there are, or the largest Int if there are more, which no search gets near.
pub fn count(sizes: [Int]) -> Int {
  var product = 1
  for size in sizes {
    product = product.checked_mul(size) else return Int.max_value()
  }

  product
}

// Each rank from 0 up to count(sizes) gives a different row.
pub fn at_rank(sizes: [Int], rank: Int) -> Row {
  var row = Row(), rest = rank
  for size in sizes {
    row.push(rest % size)
    rest /= size
  }

  row
}

pub fn draw(sizes: [Int], edit rng: Rng) -> Row { sizes.map(size => rng.below(size)) }

// Returns a short key that no other row has. A search remembers every row that it has scored, so
// this decides how much memory it needs. The choices become the digits of a number, and a new
// number is begun whenever the next digit might not fit.
pub fn pack(row: [Int], sizes: [Int]) -> List<Int> {
  var words = List<Int>(), word = 0, span = 1
  for position, choice in row {
    size = sizes[position]
    if span.checked_mul(size) is some(wider) {
      word = word * size + choice
      span = wider
    } else {
      words.push(word)
      word = choice
      span = size
    }
  }

  words.push(word)
  words
}

pub fn shuffled_indexes(size: Int, edit rng: Rng) -> List<Int> {
  var indexes = List.filled_by(size, index => index)
  rng.shuffle(edit indexes)
  indexes
}
