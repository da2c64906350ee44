// The earlier work that a caller hands to a search, and the record that it gets back.
import ./rows { Row }
import ./space { Space }

pub data Entry<Value: Owned, Score: Owned> { candidate: List<Value>, score: Score }

pub data Record<Value: Owned, Score: Owned> {
  entries: List<Entry<Value, Score>> = [],
  best: Entry<Value, Score>? = none,
}

// Each case holds the entry's index in its list.
pub type InvalidEntry =
  | earlier_has_wrong_length(Int)
  | earlier_score_is_nan(Int)
  | start_has_wrong_length(Int)
  | start_is_not_allowed(Int)

InvalidEntry is Shown {
  fn text(self) -> Text {
    match self {
      :earlier_has_wrong_length(index) => "the earlier result at index {index} has the wrong length"
      :earlier_score_is_nan(index) => "the earlier result at index {index} has a score that is NaN"
      :start_has_wrong_length(index) => "the start at index {index} has the wrong length"
      :start_is_not_allowed(index) => "the start at index {index} has a value that isn't allowed"
    }
  }
}

pub fn check<Value: Owned + Equal + Copy, Score: Owned + Ordered + Copy>(
  allowed: [List<Value>],
  earlier: [Entry<Value, Score>],
  starts: [List<Value>],
) fails InvalidEntry {
  claim succeeds == are_valid(allowed, earlier, starts)

  for index, entry in earlier {
    if entry.candidate.size != allowed.size { fail :earlier_has_wrong_length(index) }
    if entry.score != entry.score { fail :earlier_score_is_nan(index) }
  }

  for index, start in starts {
    if start.size != allowed.size { fail :start_has_wrong_length(index) }
    for position, value in start {
      if not allowed[position].has(value) { fail :start_is_not_allowed(index) }
    }
  }
}

// Returns the row of each start in order, without repeats.
pub fn rows_of<Value: Owned + Equal + Copy>(
  starts: [List<Value>],
  choices: Space<Value>,
) -> List<Row> {
  proved require every start in starts { space.allows(choices.values, start) }
  claim every row in result { rows.fits(row, choices.sizes) }

  var distinct = List<Row>(), seen = Set<Row>(), row = List.filled(choices.sizes.size, 0)
  for start in starts {
    // An importer's proof may not find this for itself.
    invariant rows.fits(row, choices.sizes)
      and every kept in distinct { rows.fits(kept, choices.sizes) }

    row = choices.find_row(start, row) else panic("the starts have been checked")
    if seen.add(row) { distinct.push(row) }
  }

  distinct
}

pub spec fn are_well_formed<Value: Owned, Score: Owned + Ordered>(
  earlier: [Entry<Value, Score>],
  width: Int,
) -> Bool {
  every entry in earlier { entry.candidate.size == width and entry.score == entry.score }
}

pub spec fn are_valid<Value: Owned + Equal + Copy, Score: Owned + Ordered>(
  allowed: [List<Value>],
  earlier: [Entry<Value, Score>],
  starts: [List<Value>],
) -> Bool {
  are_well_formed(earlier, allowed.size) and every start in starts { space.allows(allowed, start) }
}

// Whether an earlier result is allowed, and is the first for its candidate.
pub spec fn counts<Value: Owned + Equal + Copy, Score: Owned>(
  allowed: [List<Value>],
  earlier: [Entry<Value, Score>],
  index: Int,
) -> Bool {
  0 <= index < earlier.size
    and space.allows(allowed, earlier[index].candidate)
    and every before in 0..index { earlier[before].candidate != earlier[index].candidate }
}
