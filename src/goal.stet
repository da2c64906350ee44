// Which way a search is trying to take the score.

pub type Goal = highest | lowest

pub fn Goal.prefers<Score: Ordered>(self, one: Score, other: Score) -> Bool {
  match self {
    :highest => one > other
    :lowest => one < other
  }
}
