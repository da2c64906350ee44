// The earlier work that a caller hands to a search.

pub data Entry<Value: Owned, Score: Owned> { candidate: List<Value>, score: Score }

// Each case holds the entry's index in its list.
pub type InvalidEntry = earlier_has_wrong_length(Int) | earlier_score_is_nan(Int)

InvalidEntry is Shown {
  fn text(self) -> Text {
    match self {
      :earlier_has_wrong_length(index) => "the earlier result at index {index} has the wrong length"
      :earlier_score_is_nan(index) => "the earlier result at index {index} has a score that is NaN"
    }
  }
}

pub fn check<Value: Owned + Equal + Copy, Score: Owned + Ordered + Copy>(
  allowed: [List<Value>],
  earlier: [Entry<Value, Score>],
) fails InvalidEntry {
  claim succeeds == are_well_formed(earlier, allowed.size)

  for index, entry in earlier {
    if entry.candidate.size != allowed.size { fail :earlier_has_wrong_length(index) }
    if entry.score != entry.score { fail :earlier_score_is_nan(index) }
  }
}

pub spec fn are_well_formed<Value: Owned, Score: Owned + Ordered>(
  earlier: [Entry<Value, Score>],
  width: Int,
) -> Bool {
  every entry in earlier { entry.candidate.size == width and entry.score == entry.score }
}
