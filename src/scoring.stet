// The call of the caller's scoring function, and the words that claims use for its calls.
//
// That function may run a search of its own. A claim's `except [score]` keeps that search's calls
// out of the count.

// A claim can't name the calls of a function parameter, so it names this function's instead. Never
// call the scoring function in any other way.
pub fn evaluate<Value, Score, E>(candidate: [Value], score: fn([Value]) -> Score fails E) -> Score
    fails E {
  score(candidate)
}

// NaN is neither better nor worse than any score, so a search couldn't tell which to keep.
pub data ScoreIsNan { evaluation: Int }

ScoreIsNan is Shown {
  fn text(self) -> Text { "evaluation {@evaluation} gave a score that is NaN" }
}

// Whether the scoring function has failed or returned NaN.
pub spec fn has_scoring_failed<Value: Owned, Score: Owned + Ordered>() -> Bool {
  evaluate failed or any evaluate<Value, Score>(_) returned found { found != found }
}

// The scores that the calls have given, in order.
pub spec fn new_scores<Value: Owned, Score: Owned + Copy>() -> [Score] {
  evaluate<Value, Score>.calls.filter_map(call => call.result)
}
