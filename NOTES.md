# Notes

## Open questions about the spec
None.

## Rules that must always hold
1. My scoring function is never called more often than my budget allows.
2. It's never asked about the same candidate twice, or about one of my earlier results.
3. Every candidate that it's asked about, and the one that I get back, has one of my allowed values
   at each position.
4. A group is copied whole, and the copy is kept only if the score doesn't get worse.
5. The candidate that I get back is the best one that was scored or is an allowed earlier result,
   and comes with its own score. So it's never worse than a start that was scored. If an earlier
   result is listed twice, its first score stands.
6. The search always ends, and leaves budget unspent only if it has reached my target, every
   candidate has a score, or it has stalled. Earlier results count for the first two, and rule 16
   says how they count for the third.
7. The search fails only if my arguments are bad, or my scoring function fails or gives NaN.
8. Each group that I get back is a cluster of the tree, and no position is in two of them.
9. If I ask for a record, it has my earlier results as I gave them, and then each new score in
   order. No score that I've paid for is missing from it, even after a failure.
10. A search done in parts, each with the same seed, choices, starts, target and patience, and the
    previous part's record, is the same as one search whose budget is the earlier parts' results
    plus the last part's budget. It scores the same candidates in the same order, with the same
    best, and the same groups and tree if the last part scores anything.
11. My starts are scored first, in order, and each is climbed from and mixed before a random
    candidate is drawn. Their climbs are never evidence for a confirmed group. Starts after one that
    can't be afforded count for nothing. Once every candidate has a score, from a call or an earlier
    result, the starts that are left aren't climbed from.
12. A patience only changes where a search stops. Until then, it scores the same candidates in the
    same order as it would without one.
13. A search never stalls before my patience has run out, and scores nothing after it has. It runs
    out when that many scores in a row have been no better than the best before them. A tie is no
    better, and the very first score is better. A start's score counts like any other, and coming
    back to a candidate doesn't count it again.
14. A search that says it has stalled would stall at the same place with any larger budget, whatever
    its earlier results and starts.
15. Pinned positions change neither what's tried, nor which groups are listed and confirmed. The
    tree still has every position.
16. With a patience, my best earlier result is the score to beat. Each one listed after it counts
    when the search first comes to it, and the others never do. Once a new score is the best, none
    of them counts.

## Other rules that a user would notice
- A value that's listed twice at a position counts once. So do 0.0 and -0.0, since they're equal.
- The tree is learned from the rows in the pyramid, or from the independent climbs if there are more
  of those, as there soon are in a small problem.
- A change that leaves the score the same is kept, but of candidates that tie for best, the first
  one that was scored is returned.
- A row with no positions has one candidate, the empty one, which is scored once.
- Bad arguments are refused before anything is scored, and leave the record as it was. Of several
  bad entries, the first is named, and earlier results come before starts. Entries are checked
  before the budget, the target, the patience and the choices, in that order.
- An earlier result with a NaN score is refused even if it's a repeat or is no longer allowed. NaN
  as a value is never allowed, so such an earlier result is ignored, and such a start is refused.
- A bad start is refused even if the search would have stopped before it.
- `ScoreIsNan` numbers the evaluations of its own call, and leaves out earlier results.
- A noisy score's first value stands, since a candidate is never scored twice.
- If several endings apply at once, the order is `:target_reached`, `:all_scored`, `:stalled`,
  `:budget_spent`.
- A patience below 1 is refused, even if the earlier results leave nothing to score.
- A patience that's smaller than an earlier part's only looks at the scores since the record's best.
  A longer wait before that best doesn't stall the search.
- A search inside the scoring function has its own budget and its own memory of scores. If it fails,
  so does the outer one.
- Without a target, the search goes on after it has found the best candidate, since it can't know.
  With a patience, it may stall before it has found it.
