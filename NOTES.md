# Notes

## Open questions about the spec
- **Which are "the groups it discovered"?** Clustering always ends in one tree, even when the
  positions have nothing to do with each other. So the answer has the whole tree, the groups that
  stand out in it, and those of the groups that independent climbs confirm.
- **Is a higher score better?** The spec doesn't say, so there's `maximize` and `minimize`.
- **What if the scoring function is noisy?** A candidate is never scored twice, so its first score
  stands.

## Rules that must always hold
1. My scoring function is never called more often than my budget allows.
2. It's never asked about the same candidate twice.
3. Every candidate that it's asked about, and the one that I get back, has one of my allowed values
   at each position.
4. A group is copied whole, and the copy is kept only if the score doesn't get worse.
5. The candidate that I get back is the best one that was scored, and comes with its own score.
6. The search always ends, and leaves budget unspent only if it has reached my target or scored
   every candidate.
7. The search fails only if my arguments are bad, or my scoring function fails or gives NaN.
8. Each group that I get back is a cluster of the tree, and no position is in two of them.

## Other rules that a user would notice
- A value that's listed twice at a position counts once. So do 0.0 and -0.0, since they're equal.
- A change that leaves the score the same is kept, but of candidates that tie for best, the first
  one that was scored is returned.
- A row with no positions has one candidate, the empty one, which is scored once.
- Bad arguments are refused before anything is scored.
- If the last of the budget scores the last candidate, the ending is `:all_scored`. A target that's
  met comes before either.
- A search inside the scoring function has its own budget and its own memory of scores. If it fails,
  so does the outer one.
- Without a target, the search goes on after it has found the best candidate, since it can't know.
