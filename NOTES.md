# Notes

## Rules that must always hold
1. **Budget.** My scoring function is never called more often than my budget allows.
2. **No repeats.** It's never asked about the same candidate twice, or about one of my earlier
   results.
3. **Allowed values.** Every candidate that it's asked about, and the one that I get back, has one
   of my allowed values at each position.
4. **Copying.** A group is copied whole, and the copy is kept only if the score doesn't get worse.
5. **The best.** The candidate that I get back is the best one that was scored or is an allowed
   earlier result, and comes with its own score. If an earlier result is listed twice, its first
   score stands.
6. **Stopping.** The search always ends, and leaves budget unspent only if it has reached my target,
   every candidate has a score, or it has stalled. Earlier results count for the first two.
   - It stalls just when my patience runs out, and scores nothing after that. Until then, it scores
     the same candidates in the same order as it would without a patience. With any larger budget,
     it would stall at the same place, whatever its earlier results and starts.
   - The patience runs out when that many scores in a row have been no better than the best before
     them. A tie is no better, and the very first score is better. A start's score counts like any
     other, and coming back to a candidate doesn't count it again.
   - My best earlier result is the score to beat. Each one listed after it counts when the search
     first comes to it and no sooner, however many there are, and the others never do. Once a new
     score is the best, none of them counts.
7. **Failing.** The search fails only if my arguments are bad, or my scoring function fails or gives
   NaN.
8. **Groups.** The tree has every position. Each group that I get back is one of its clusters, and
   no position is in two groups.
9. **The record.** If I ask for one, it has my earlier results as I gave them, and then each new
   score in order. No score that I've paid for is missing from it, even after a failure.
10. **Carrying on.** A search done in parts, each with the same seed, choices, starts, target and
    patience, and the previous part's record, is the same as one search whose budget is the earlier
    parts' results plus the last part's budget. It scores the same candidates in the same order,
    with the same best, and the same groups and tree if the last part scores anything.
11. **Starts.** My starts are scored first, in order, and each is climbed from and mixed before a
    random candidate is drawn. Their climbs are never evidence for a confirmed group. Starts after
    one that can't be afforded count for nothing. Once every candidate has a score, from a call or
    an earlier result, the starts that are left aren't climbed from.
12. **Pinned positions** change neither what's tried, nor which groups are listed and confirmed.

## Other rules that a user would notice
- A value that's listed twice at a position counts once. So do 0.0 and -0.0, since they're equal.
- A row with no positions has one candidate, the empty one, which is scored once.
- Of several bad arguments, the first is named. They're checked in this order: each earlier result,
  each start, the budget, the target, the patience and each position's values.
- A bad argument is refused even if the search would never have used it. That goes for a start that
  it would have stopped before, a patience below 1 with nothing left to score, and the NaN score of
  an earlier result that's a repeat or is no longer allowed.
- NaN is never an allowed value, so an earlier result that has it is ignored, and a start that has
  it is refused.
- `ScoreIsNan` numbers the evaluations of its own call, and leaves out earlier results.
- A noisy score's first value stands, since a candidate is never scored twice.
- A patience that's smaller than an earlier part's only looks at the scores since the record's best.
  A longer wait before that best doesn't stall the search.
- A search inside the scoring function has its own budget and its own memory of scores.
