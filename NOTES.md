# Notes

## Open questions about the spec
- **Which are "the groups it discovered"?** Clustering always ends in one tree, even when the
  positions have nothing to do with each other. So the answer has the whole tree, the groups that
  stand out in it, and those of the groups that independent climbs confirm.
- **Should `groups` hold only what's confirmed?** Today it also has guesses, and some are wrong.
  Positions with many values that the score ignores are often listed as a group. But blocks that are
  worth nothing until complete can all be in `groups` while almost none is confirmed. Keeping only
  the confirmed would lose those too.
- **Should some of the budget go to testing groups directly?** Today they're only read from what the
  search meets, two positions at a time. So a parity isn't found, and one trap of four switches gives
  no group even when all 16 candidates are scored.
- **How wide may a problem be?** There's no limit. The reported tree needs 1.6 GB at 20,000 positions
  and would need 40 GB at 100,000, after the budget has been spent. It could be made optional. A
  million values at one position take a minute or two to check for repeats, which is only avoidable
  if values have to be usable as keys, or the caller vouches for them.
- **Should a failed scoring call lose the search?** Today it does, with the best candidate so far.
  The failure could carry that outcome instead.
- **Is a higher score better?** The spec doesn't say, so there's `maximize` and `minimize`.
- **What if the scoring function is noisy?** A candidate is never scored twice, so its first score
  stands.

## Rules that must always hold
1. My scoring function is never called more often than my budget allows.
2. It's never asked about the same candidate twice.
3. Every candidate that it's asked about, and the one that I get back, has one of my allowed values
   at each position.
4. A group is copied whole, and the copy is kept only if the score doesn't get worse.
5. The candidate that I get back is the best one that was scored, and comes with its own score.
6. The search always ends, and leaves budget unspent only if it has reached my target or scored
   every candidate.
7. The search fails only if my arguments are bad, or my scoring function fails or gives NaN.
8. Each group that I get back is a cluster of the tree, and no position is in two of them.

## Other rules that a user would notice
- A value that's listed twice at a position counts once. So do 0.0 and -0.0, since they're equal.
- The tree is learned from the rows in the pyramid, or from the independent climbs if there are more
  of those, as there soon are in a small problem.
- A change that leaves the score the same is kept, but of candidates that tie for best, the first
  one that was scored is returned.
- A row with no positions has one candidate, the empty one, which is scored once.
- Bad arguments are refused before anything is scored.
- If the last of the budget scores the last candidate, the ending is `:all_scored`. A target that's
  met comes before either.
- A search inside the scoring function has its own budget and its own memory of scores. If it fails,
  so does the outer one.
- Without a target, the search goes on after it has found the best candidate, since it can't know.
