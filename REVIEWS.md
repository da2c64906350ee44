# Reviews

## 2027-01-08, after the patience was added

Two bugs, both where a patience meets earlier results and starts. None was found in a search with no
earlier results, or in one that's carried on from its own record with the same seed and starts.
Below, 1 is on and 0 is off, and traps are those of TICKET.md.

### Bugs

**1. A search that only ran out of budget says that it has stalled, with a start still unscored.**
- Input: `maximize_recorded` on three switches worth 1 each, with seed 1, a budget of 1 and a
  patience of 2. The record has [1, 1, 0] with 2, and then [0, 0, 0] with 0. The starts are
  [1, 0, 0], [1, 1, 1] and [0, 0, 0].
- Right answer: `:budget_spent`. Starts are taken in order, and the budget runs out after the first,
  so just one score has been no better. A search never stalls before its patience has run out
  (NOTES.md, rule 13), and "a stalled search scores nothing more with the same patience"
  (README.md).
- It gave `:stalled`, after 1 evaluation, with 2. The same call again, with that record and the same
  patience, scores [1, 1, 1] and returns 3. So does one call with a budget of 2. A caller who
  carries on only after `:budget_spent` stops here, and never tries their best start.
  `minimize_from` stalls in the same way with the scores negated.

**2. With the same start, results from another seed can use up the whole patience of a large
problem.** This one is minor, and it may be README.md that should change.
- Input: forty traps (200 switches), and one start with all of them off. Run `maximize_recorded`
  with seed 1 and a budget of 300. Run it again with that record and start, seed 2, a budget of
  20,000 and a patience of 200.
- Right answer: about 200 evaluations or more. README.md says that results from elsewhere "use up
  little or none" of a patience unless the problem is small, and that with another seed they "only
  save calls and compete for best". With no start in either run, there are 200.
- It gave `:stalled` with 0 evaluations. With a patience of 100, so did each of 20 pairs of seeds.

### For the owner to decide

The first two follow from the open question in NOTES.md, and look deliberate.
- **Should earlier results be able to make the answer worse?** Their best is the score to beat, so a
  search with a new seed may stall while it's still improving on its own scores. On ten traps with a
  patience of 2,000, 19 of 20 seeds found the best with no earlier results. Given 2,000 results from
  another seed, 13 did, and 6 ended with a worse score than they had without them.
- **Should the order of earlier results decide when a search stalls?** On ten traps, seed 1 stalls
  at 47 with a patience of 500. Carried on from that record with a patience of 1,000, it scores
  1,297 more and reaches 49. Given the same results sorted best first, it scores nothing and stays
  at 47.
- **Should a part that scores nothing report the record's groups?** On ten traps, seed 1 and a
  budget of 20,000 give 10 groups, all confirmed. Carried on with a patience of 500, it stalls at
  once and gives 9, with 5 confirmed. Rule 10 allows that, but a caller who keeps only the last
  outcome loses groups.

### What was tried

All through callers that aren't committed.
- 200,000 generated problems of up to 15 positions, in both directions, with ties, pinned and
  repeated values, starts and targets. Their earlier results came from another seed, from wider
  choices or from nowhere. Each was run in up to six parts, and compared with one search and with a
  search without a patience. Those with no earlier results were compared with a plain count of the
  patience too. All agreed.
- A scoring function that fails at every 138th call. After 34 parts, the record and the tree were
  those of one search.
- No positions, the largest Int as the budget and the patience, scores that are all minus infinity,
  0.0 against -0.0, and NaN inside a tuple. All were right.
- Ten shuffled traps among ten switches that the score ignores, with 50 seeds and three patiences.
  No confirmed group was wrong. A patience of 20,000 listed all 500 traps, and 5 wrong guesses.
  Parities of three were solved but gave no groups, as README.md says.
- Flat, additive and random scores with up to 2 million evaluations, 3,000 switches, 10,000 values
  at a position or 200,000 starts, and scoring every candidate of 20 switches. The slowest took 19 s
  in a development build.
- bench/main.stet still gives the evaluations and the seeds solved that are in README.md's tables.
