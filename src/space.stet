// The candidates that a search may try. The search works on rows of indexes, and this module turns
// those into the caller's values.
import ./rows { Row }

pub type InvalidChoices = no_values(Int) | not_a_number(Int)

InvalidChoices is Shown {
  fn text(self) -> Text {
    match self {
      :no_values(position) => "no value is allowed at position {position}"
      :not_a_number(position) => "a value at position {position} is NaN"
    }
  }
}

// Each position has at least one value, and has none twice, so different rows stand for different
// candidates. A position with just one is pinned, and is left out of the rows, so that the search
// spends no time on it. free has the other positions, and sizes says how many values each has.
pub type Space<Value: Owned + Equal + Copy> {
  pub readonly values: List<List<Value>>,
  pub readonly free: List<Int>,
  pub readonly sizes: List<Int>,
}
  claim @sizes.size == @free.size and @free.all_distinct(position => position)
  claim every at, position in @free {
    0 <= position < @values.size and @sizes[at] == @values[position].size and @sizes[at] >= 2
  }
  claim every position, listed in @values { listed.size == 1 or @free.has(position) }
  claim every listed in @values { has_no_repeats(listed) }
  // None is NaN.
  claim every listed in @values {
    every value in listed { value == value }
  }

pub fn Space.new<Value: Owned + Equal + Copy>(allowed: [List<Value>]) -> Space<Value> {
  claim fails == allowed.any(listed => listed.is_empty() or listed.any(value => value != value))
  claim if succeeds { result.is_made_from(allowed) }

  var values = List<List<Value>>()
  for position, listed in allowed {
    if listed.is_empty() { fail InvalidChoices.no_values(position) }

    // NaN isn't equal to itself, so a repeat of it would pass for a new value.
    if listed.any(value => value != value) { fail InvalidChoices.not_a_number(position) }
    values.push(without_repeats(listed))
  }

  free =
    List.filled_by(values.size, position => position).filter(position => values[position].size > 1)
  sizes = free.map(position => values[position].size)
  Space { values, free, sizes }
}

fn without_repeats<Value: Owned + Equal + Copy>(listed: [Value]) -> List<Value> {
  proved require every value in listed { value == value }
  claim has_no_repeats(result)
  claim every value in result { listed.has(value) }
  claim every value in listed { result.has(value) }

  var distinct = List<Value>()
  for value in listed { distinct.push_unique(value) }
  distinct
}

// Returns the values that a row stands for.
pub fn Space.candidate(self, row: [Int]) -> List<Value> {
  proved require rows.fits(row, @sizes)
  claim allows(@values, result) and @row_of(result) == row

  // No other candidate has this row.
  claim every other: List<Value> {
    if allows(@values, other) and @row_of(other) == row { other == result }
  }

  var candidate = @values.map(listed => listed[0])
  for at, position in @free { candidate[position] = @values[position][row[at]] }
  candidate
}

// Returns the row that stands for a candidate, or none if it isn't allowed. Values can only be
// found by comparing them in turn, so this first tries those of a row that's likely to be much the
// same.
pub fn Space.find_row(self, candidate: [Value], likely: [Int]) -> Row? {
  proved require candidate.size == @values.size and rows.fits(likely, @sizes)
  claim (result is not none) == allows(@values, candidate)
  claim if result is some(row) { rows.fits(row, @sizes) and row == @row_of(candidate) }

  for position, listed in @values {
    if listed.size == 1 and listed[0] != candidate[position] { return none }
  }

  var row = copy likely
  for at, position in @free {
    listed = @values[position]
    if listed[row[at]] != candidate[position] { row[at] = try listed.find(candidate[position]) }
  }

  row
}

// Whether each position has just the values that are listed for it.
pub spec fn Space.is_made_from(self, allowed: [List<Value>]) -> Bool {
  @values.size == allowed.size and every position, listed in allowed {
    (every value in @values[position] { listed.has(value) })
      and every value in listed { @values[position].has(value) }
  }
}

// Whether each of a candidate's values is among those that are allowed at its position.
pub spec fn allows<Value: Exact + Equal>(allowed: [List<Value>], candidate: [Value]) -> Bool {
  candidate.size == allowed.size
    and every position, value in candidate { allowed[position].has(value) }
}

// The row that stands for a candidate, with -1 for a value that isn't allowed.
pub spec fn Space.row_of(self, candidate: [Value]) -> [Int] {
  opaque

  if candidate.size != @values.size { return [] }
  @free.map(position => @values[position].find(candidate[position]) else -1)
}

pub proof fn equal_candidates_share_a_row<Value: Owned + Equal + Copy>(
  space: Space<Value>,
  one: [Value],
  other: [Value],
) {
  about space.row_of(one), space.row_of(other)
  claim if one == other { space.row_of(one) == space.row_of(other) }
}

// A row leaves out the pinned positions, but allowed candidates can't differ there.
pub proof fn a_row_has_one_candidate<Value: Owned + Equal + Copy>(
  space: Space<Value>,
  one: [Value],
  other: [Value],
) {
  require allows(space.values, one), allows(space.values, other)
  claim if space.row_of(one) == space.row_of(other) { one == other }
}

spec fn has_no_repeats<Value: Exact + Equal>(values: [Value]) -> Bool {
  every i in 0..values.size {
    every j in 0..i { values[i] != values[j] }
  }
}
