// Rows, their ranks and their keys match one to one.
part of rows

// A row is never given another row's score from memory.
pub proof fn keys_differ(one: [Int], other: [Int], sizes: [Int]) {
  require fits(one, sizes), fits(other, sizes)
  claim if words_of(one, sizes) == words_of(other, sizes) { one == other }

  packings_differ(one, other, sizes)
}

proof fn packings_differ(one: [Int], other: [Int], sizes: [Int]) {
  require one.size == other.size, one.size <= sizes.size
  require every at in 0..one.size { 0 <= one[at] < sizes[at] and 0 <= other[at] < sizes[at] }
  claim packing(one, sizes).span == packing(other, sizes).span
  claim if packing(one, sizes) == packing(other, sizes) { one == other }

  if one.size > 0 {
    packings_differ(one[..one.size - 1], other[..one.size - 1], sizes)
  }
}

pub proof fn a_key_has_one_row(one: [Int], other: [Int], sizes: [Int]) {
  require are_sizes(sizes), fits(one, sizes), fits(other, sizes)
  claim if key_of(one, sizes) == key_of(other, sizes) { one == other }

  words_are_in_range(one, sizes)
  keys_differ(one, other, sizes)
}

proof fn words_are_in_range(row: [Int], sizes: [Int]) {
  require are_sizes(sizes), row.size <= sizes.size
  require every at in 0..row.size { 0 <= row[at] < sizes[at] }
  claim 0 <= packing(row, sizes).word < packing(row, sizes).span <= Int.max_value()
  claim packing(row, sizes).words.size < max(row.size, 1)
  claim every word in packing(row, sizes).words { 0 <= word <= Int.max_value() }

  if row.size > 0 { words_are_in_range(row[..row.size - 1], sizes) }
}

pub proof fn all_keys_has_each_row(row: [Int], sizes: [Int]) {
  require fits(row, sizes)
  claim all_keys(sizes).has(key_of(row, sizes))

  each_row_has_a_rank(row, sizes)
  prove all_keys(sizes)[rank_of(row, sizes)] == key_of(row, sizes)
}

pub proof fn all_keys_has_no_repeats(sizes: [Int]) {
  require are_sizes(sizes)
  claim all_keys(sizes).all_distinct(key => key)

  prove every i in 0..product_of(sizes) {
    every j in 0..i { all_keys(sizes)[i] != all_keys(sizes)[j] }
  } by {
    each_rank_has_a_row(i, sizes)
    each_rank_has_a_row(j, sizes)
    a_key_has_one_row(row_at(sizes, i), row_at(sizes, j), sizes)
  }
}

spec fn rank_of(row: [Int], sizes: [Int]) -> Int {
  if row.is_empty() or sizes.is_empty() { return 0 }
  row[0] + sizes[0] * rank_of(row[1..], sizes[1..])
}

proof fn each_row_has_a_rank(row: [Int], sizes: [Int]) {
  require fits(row, sizes)
  claim 0 <= rank_of(row, sizes) < product_of(sizes)
  claim row_at(sizes, rank_of(row, sizes)) == row

  if row.size > 0 { each_row_has_a_rank(row[1..], sizes[1..]) }
}

proof fn each_rank_has_a_row(rank: Int, sizes: [Int]) {
  require are_sizes(sizes), 0 <= rank < product_of(sizes)
  claim fits(row_at(sizes, rank), sizes)
  claim rank_of(row_at(sizes, rank), sizes) == rank

  if sizes.size > 0 { each_rank_has_a_row(rank / sizes[0], sizes[1..]) }
}
