// The candidates that a search may try. The search works on rows of indexes, and this module turns
// those into the caller's values.

pub type InvalidChoices = no_values(Int) | not_a_number(Int)

InvalidChoices is Shown {
  fn text(self) -> Text {
    match self {
      :no_values(position) => "no value is allowed at position {position}"
      :not_a_number(position) => "a value at position {position} is NaN"
    }
  }
}

// Each position has at least one value, and has none twice, so different rows stand for different
// candidates.
pub type Space<Value: Owned> { values: List<List<Value>>, pub readonly sizes: List<Int> }

pub fn Space.new<Value: Owned + Equal + Copy>(allowed: [List<Value>]) -> Space<Value> {
  var values = List<List<Value>>()
  for position, listed in allowed {
    if listed.is_empty() { fail InvalidChoices.no_values(position) }

    // NaN isn't equal to itself, so a repeat of it would pass for a new value.
    if listed.any(value => value != value) { fail InvalidChoices.not_a_number(position) }
    values.push(without_repeats(listed))
  }

  sizes = values.map(distinct => distinct.size)
  Space { values, sizes }
}

fn without_repeats<Value: Owned + Equal + Copy>(listed: [Value]) -> List<Value> {
  var distinct = List<Value>()
  for value in listed { distinct.push_unique(value) }
  distinct
}

// Returns the values that a row stands for.
pub fn Space.candidate<Value: Owned + Copy>(self, row: [Int]) -> List<Value> {
  List.filled_by(row.size, position => @values[position][row[position]])
}
