# Notes

## Open questions about the spec
- **Which are "the groups it discovered"?** Clustering always ends in one tree, even when the
  positions have nothing to do with each other. So the answer has the whole tree, the groups that
  stand out in it, and those of the groups that independent climbs confirm.
- **Is a higher score better?** The spec doesn't say, so there's `maximize` and `minimize`.
- **What if the scoring function is noisy?** A candidate is never scored twice, so its first score
  stands.

## Rules that must always hold
1. My scoring function is never called more often than my budget allows.
2. It's never asked about the same candidate twice.
3. Every candidate that it's asked about, and the one that I get back, has one of my allowed values
   at each position.
4. A group is copied whole, and the copy is kept only if the score doesn't get worse.
5. The candidate that I get back is the best one that was scored, and comes with its own score.
6. The search always ends, and leaves budget unspent only if it has reached my target or scored
   every candidate.
