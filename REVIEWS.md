# Reviews

## 2027-01-08, after the patience was added

Two bugs, both where a patience meets earlier results and starts. None was found in a search with no
earlier results, or in one that's carried on from its own record with the same seed and starts.
Below, 1 is on and 0 is off, and traps are those of TICKET.md.

### Bugs

**1. A search that only ran out of budget says that it has stalled, with a start still unscored.**
- Input: `maximize_recorded` on three switches worth 1 each, with seed 1, a budget of 1 and a
  patience of 2. The record has [1, 1, 0] with 2, and then [0, 0, 0] with 0. The starts are
  [1, 0, 0], [1, 1, 1] and [0, 0, 0].
- Right answer: `:budget_spent`. Starts are taken in order, and the budget runs out after the first,
  so just one score has been no better. A search never stalls before its patience has run out
  (NOTES.md, rule 13), and "a stalled search scores nothing more with the same patience"
  (README.md).
- It gave `:stalled`, after 1 evaluation, with 2. The same call again, with that record and the same
  patience, scores [1, 1, 1] and returns 3. So does one call with a budget of 2. A caller who
  carries on only after `:budget_spent` stops here, and never tries their best start.
  `minimize_from` stalls in the same way with the scores negated.

**2. With the same start, results from another seed can use up the whole patience of a large
problem.** This one is minor, and it may be README.md that should change.
- Input: forty traps (200 switches), and one start with all of them off. Run `maximize_recorded`
  with seed 1 and a budget of 300. Run it again with that record and start, seed 2, a budget of
  20,000 and a patience of 200.
- Right answer: about 200 evaluations or more. README.md says that results from elsewhere "use up
  little or none" of a patience unless the problem is small, and that with another seed they "only
  save calls and compete for best". With no start in either run, there are 200.
- It gave `:stalled` with 0 evaluations. With a patience of 100, so did each of 20 pairs of seeds.

### For the owner to decide

The first two follow from the open question in NOTES.md, and look deliberate.
- **Should earlier results be able to make the answer worse?** Their best is the score to beat, so a
  search with a new seed may stall while it's still improving on its own scores. On ten traps with a
  patience of 2,000, 19 of 20 seeds found the best with no earlier results. Given 2,000 results from
  another seed, 13 did, and 6 ended with a worse score than they had without them.
- **Should the order of earlier results decide when a search stalls?** On ten traps, seed 1 stalls
  at 47 with a patience of 500. Carried on from that record with a patience of 1,000, it scores
  1,297 more and reaches 49. Given the same results sorted best first, it scores nothing and stays
  at 47.
- **Should a part that scores nothing report the record's groups?** On ten traps, seed 1 and a
  budget of 20,000 give 10 groups, all confirmed. Carried on with a patience of 500, it stalls at
  once and gives 9, with 5 confirmed. Rule 10 allows that, but a caller who keeps only the last
  outcome loses groups.

### What was tried

All through callers that aren't committed.
- 200,000 generated problems of up to 15 positions, in both directions, with ties, pinned and
  repeated values, starts and targets. Their earlier results came from another seed, from wider
  choices or from nowhere. Each was run in up to six parts, and compared with one search and with a
  search without a patience. Those with no earlier results were compared with a plain count of the
  patience too. All agreed.
- A scoring function that fails at every 138th call. After 34 parts, the record and the tree were
  those of one search.
- No positions, the largest Int as the budget and the patience, scores that are all minus infinity,
  0.0 against -0.0, and NaN inside a tuple. All were right.
- Ten shuffled traps among ten switches that the score ignores, with 50 seeds and three patiences.
  No confirmed group was wrong. A patience of 20,000 listed all 500 traps, and 5 wrong guesses.
  Parities of three were solved but gave no groups, as README.md says.
- Flat, additive and random scores with up to 2 million evaluations, 3,000 switches, 10,000 values
  at a position or 200,000 starts, and scoring every candidate of 20 switches. The slowest took 19 s
  in a development build.
- bench/main.stet still gives the evaluations and the seeds solved that are in README.md's tables.

## 2027-01-08, a second look

The code is the same, so the two bugs above are still open. This review looked at the groups, at how
good the answer is, and at callers' own types. It found two more bugs. Neither gives a wrong
candidate or loses a score.

### Bugs

**3. Pinned positions make a search report fewer of the groups that it found, or none.**
- Input: `maximize` on ten traps, with seed 1 and a budget of 2,000. Then the same, with 2,000 more
  positions at the end that each allow only 0, and that the score ignores.
- Right answer: as many groups both times. The two searches try the same candidates, and a position
  that can't vary says nothing about those that do. SPEC.md promises "the groups it discovered".
  README.md says that the search leaves a pinned position alone, and doesn't warn that it costs
  groups.
- It gave 9 groups without the pinned positions, and none with them. The table has the totals for
  seeds 1 to 20, which have 200 traps in all. The scores were the same with and without pins. With a
  budget of 20,000, all 200 were listed and confirmed either way.

| Budget | Pinned | Traps listed | Groups confirmed |
|-:|-:|-:|-:|
| 2,000 | 0 | 157 | 19 |
| 2,000 | 100 | 137 | 4 |
| 2,000 | 2,000 | 25 | 0 |
| 3,000 | 0 | 180 | 89 |
| 3,000 | 100 | 173 | 51 |
| 3,000 | 2,000 | 136 | 12 |

**4. With many starts, a search can work for minutes after it has scored every candidate.** This one
is minor, since it takes thousands of starts and thousands of values at a position.
- Input: `maximize_from` on one position with the values 0 to 99,999, each its own score, with seed
  1, a budget of 200,000 and 5,000 random starts.
- Right answer: `:all_scored` in about a second. With no starts, it makes the same 100,000 calls in
  0.8 s. After the last of them, there's nothing left to find.
- It gave that answer after 195 s, and 194 s of those came after the last call. Two positions of
  1,000 values, with a flat score and 20,000 starts, went on for 12 s after the last call.

### For the owner to decide

Both follow from what README.md says, and look deliberate.
- **Should the search go on climbing from its best candidate?** A climb tries each position once, so
  the answer can be one that a single change improves, even after a large budget. Take 100 switches,
  worth the number that are on before the first that's off. With a budget of 100,000, seeds 1 to 5
  gave 62, 85, 94, 93 and 78, where turning on the next switch is better. Repeating one climb would
  reach 100 within about 10,000 evaluations. On a smooth valley of 10 positions with 100 values
  each, one change improved 4 of 5 answers at the same budget.
- **Should the tree be optional, or cheaper for pinned positions?** Twenty switches beside 30,000
  pinned positions, with a budget of 100, took 23 s and 3.4 GB, nearly all after the last call. That
  grows by the square, so 100,000 would need about 40 GB, which wasn't tried. A caller can't decline
  the tree, and gets neither the outcome nor the record until it's built.

### What was tried

All through callers that aren't committed.
- Problems built from known groups, with 2 to 10 values a position and budgets of up to 3 million:
  traps, blocks that are worth nothing until complete, blocks that have to match, and plain sums. No
  confirmed group reached across two blocks, and every block was listed at a budget of a million.
- 100,000 generated problems in six parts, with a growing patience and a new target in each part.
  The parts scored what one search does. Giving the record twice over changed no outcome.
- Nine importing projects, which each ran and passed `stet prove`. Their values included optionals,
  lists, sets and a record with its own `==`. Their scores included Duration, Decimal, F32, Bool,
  Text, lists and an ordered record.
- README.md's two programs print what it says, and a project that has them passes `stet release`.
- NaN inside a list, a record, a Map or a Frozen was refused. The smallest and largest Int worked as
  scores, and so did rows of 62 to 64, 126 and 127 switches.
- A record of a million entries came back the same from its bytes, and was refused when cut short.
- Up to 10,000 switches, 1,000 positions of 20 values, and every candidate of two positions with
  2,000 values. The slowest took 23 s.
