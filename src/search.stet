// The search's main loop, which follows Goldman and Punch's parameter-less population pyramid.
//
// Each round climbs from a random row, and then mixes it with each level of the pyramid in turn.
// Whenever a level improves the row, it joins the level above, so higher levels hold better rows.
// The pyramid grows for as long as the search runs, so nobody has to choose a population's size.
//
// Each step that scores anything makes the two claims that ledger/steps.stet explains.
import random { Rng }
import ./findings { Findings }
import ./ledger { Ledger, each_rank_takes_a_score }
import ./level { Level }
import ./memory { Scored }
import ./moves
import ./rows { Row }
import ./scoring { ScoreIsNan, evaluate }

// Searches until the ledger closes, or every row has been scored.
pub fn run<Value: Owned + Equal + Copy, Score: Owned + Ordered + Copy, E>(
  edit ledger: Ledger<Value, Score>,
  starts: [Row],
  edit rng: Rng,
  score: fn([Value]) -> Score fails E,
) -> Findings fails E | ScoreIsNan {
  proved require every start in starts { rows.fits(start, ledger.space.sizes) }
  claim terminates
  claim if succeeds {
    findings.are_sound(result.tree, result.groups, result.confirmed, ledger.space.values.size)
  }

  claim before evaluate<Value, Score>(candidate) { (old ledger).may_ask(candidate) } except [score]
  claim ledger.accounts_for_step(old ledger, fails) except [score]
  claim if succeeds {
    ledger.is_closed() or ledger.has_scored_first(rows.product_of(ledger.space.sizes))
  }

  var pyramid = Pyramid {}, peaks = List<Row>(), rank = 0
  pyramid.begin_with(starts, edit ledger, edit rng, score)
  while not ledger.is_closed() {
    // Every round spends some budget, or comes to an earlier result.
    decreases ledger.steps_left()
    invariant ledger.accounts_for_calls_since(old ledger)

    // next_unmet never has to look below rank again.
    invariant ledger.has_scored_first(rank) and pyramid.fits(ledger.space.sizes)

    spec steps_left = ledger.steps_left()
    start = begin_round(edit ledger, edit rank, edit rng, score) else break

    // The next step's account is joined to this one.
    prove ledger.accounts_for_calls_since(old ledger)

    // By now the round has met something new, and what follows can only add to that.
    prove ledger.steps_left() < steps_left
    peak = pyramid.improve(start, edit ledger, edit rng, score) else break
    peaks.push(peak)

    // The loop's measure has fallen.
    prove 0 <= ledger.steps_left() < steps_left
  }

  Findings.new(pyramid.members(), peaks, ledger.space.free, ledger.space.values.size)
}

// Draws the row that a round climbs from, and scores it. Returns none if the search is over.
fn begin_round<Value: Owned + Equal + Copy, Score: Owned + Ordered + Copy, E>(
  edit ledger: Ledger<Value, Score>,
  edit rank: Int,
  edit rng: Rng,
  score: fn([Value]) -> Score fails E,
) -> Scored<Score>? fails E | ScoreIsNan {
  proved require not ledger.is_closed() and ledger.has_scored_first(rank)
  claim terminates
  claim before evaluate<Value, Score>(candidate) { (old ledger).may_ask(candidate) } except [score]
  claim ledger.accounts_for_step(old ledger, fails) except [score]
  claim if succeeds and result is some(start) {
    ledger.vouches_for(start)
      and ledger.has_scored_first(rank)
      and ledger.steps_left() < (old ledger).steps_left()
  }

  claim if succeeds and result is none {
    ledger.is_closed() or ledger.has_scored_first(rows.product_of(ledger.space.sizes))
  }

  // This is drawn even if nothing is left to score. A caller can see how many numbers a search
  // takes from its rng, so drawing later would change what a seed gives them next.
  row = rows.draw(ledger.space.sizes, edit rng)

  // If earlier results cover the rest, there's no need to come to each of them.
  if ledger.has_scored_all() { return none }

  // A remembered score costs no budget, so the search would never end if it kept meeting those.
  // This makes every round meet something new.
  if ledger.has_met(row) {
    unmet = try next_unmet(ledger, edit rank)
    _ = ledger.score_of(unmet, score)
  }

  // The next step's account is joined to this one.
  prove ledger.accounts_for_calls_since(old ledger)
  found = try ledger.score_of(row, score)
  Scored { row, score: found }
}

// No row is in it twice, so that one common row can't crowd out the rest. keys has each one's key.
type Pyramid { levels: List<Level> = [], keys: Set<List<Int>> = Set() }

fn Pyramid.members(self) -> List<Row> { @levels.flat_map(level => level.members) }

spec fn Pyramid.fits(self, sizes: [Int]) -> Bool {
  every level in @levels { level.fits(sizes) }
}

// Scores the starts in order, as far as the first that can't be afforded.
fn score_starts<Value: Owned + Equal + Copy, Score: Owned + Ordered + Copy, E>(
  starts: [Row],
  edit ledger: Ledger<Value, Score>,
  score: fn([Value]) -> Score fails E,
) fails E | ScoreIsNan {
  proved require every start in starts { rows.fits(start, ledger.space.sizes) }
  claim before evaluate<Value, Score>(candidate) { (old ledger).may_ask(candidate) } except [score]
  claim ledger.accounts_for_step(old ledger, fails) except [score]

  for row in starts {
    invariant ledger.accounts_for_calls_since(old ledger)

    // A later start may be an earlier result, and coming to it would use up patience out of turn.
    _ = ledger.score_of(row, score) else break
  }
}

// Scores all the starts, and then climbs from each and mixes it, while there's a row left to score.
// They may resemble each other, so their climbs aren't among the peaks, which have to be
// independent to confirm a group.
fn Pyramid.begin_with<Value: Owned + Equal + Copy, Score: Owned + Ordered + Copy, E>(
  edit self,
  starts: [Row],
  edit ledger: Ledger<Value, Score>,
  edit rng: Rng,
  score: fn([Value]) -> Score fails E,
) fails E | ScoreIsNan {
  proved require @fits(ledger.space.sizes)
  proved require every start in starts { rows.fits(start, ledger.space.sizes) }
  claim terminates
  claim before evaluate<Value, Score>(candidate) { (old ledger).may_ask(candidate) } except [score]
  claim ledger.accounts_for_step(old ledger, fails) except [score]
  claim if succeeds { @fits(ledger.space.sizes) }

  score_starts(starts, edit ledger, score)
  for row in starts {
    invariant ledger.accounts_for_calls_since(old ledger) and @fits(ledger.space.sizes)

    if ledger.has_scored_all() { return }

    // The first start that couldn't be afforded has no score.
    found = ledger.remembered(row) else return
    _ = @improve(Scored { row, score: found }, edit ledger, edit rng, score) else return
  }
}

// Climbs from a row, and mixes it with the pyramid. Returns the peak that the climb reached, or
// none if the ledger has closed by then.
fn Pyramid.improve<Value: Owned + Equal + Copy, Score: Owned + Ordered + Copy, E>(
  edit self,
  take start: Scored<Score>,
  edit ledger: Ledger<Value, Score>,
  edit rng: Rng,
  score: fn([Value]) -> Score fails E,
) -> Row? fails E | ScoreIsNan {
  proved require ledger.vouches_for(start) and @fits(ledger.space.sizes)
  claim terminates
  claim before evaluate<Value, Score>(candidate) { (old ledger).may_ask(candidate) } except [score]
  claim ledger.accounts_for_step(old ledger, fails) except [score]
  claim if succeeds { @fits(ledger.space.sizes) }
  claim if succeeds and result is none { ledger.is_closed() }

  var current = start
  moves.climb(edit current, edit ledger, edit rng, score)
  if ledger.is_closed() { return none }
  @ascend(current, edit ledger, edit rng, score)
  current.row
}

fn Pyramid.ascend<Value: Owned + Equal + Copy, Score: Owned + Ordered + Copy, E>(
  edit self,
  take start: Scored<Score>,
  edit ledger: Ledger<Value, Score>,
  edit rng: Rng,
  score: fn([Value]) -> Score fails E,
) fails E | ScoreIsNan {
  proved require ledger.vouches_for(start) and @fits(ledger.space.sizes)
  claim terminates
  claim before evaluate<Value, Score>(candidate) { (old ledger).may_ask(candidate) } except [score]
  claim ledger.accounts_for_step(old ledger, fails) except [score]
  claim if succeeds { @fits(ledger.space.sizes) }

  // A row is offered to a higher level when the one below has improved it, and at no other time.
  claim before Pyramid.admit(_, height, _, _, _) {
    height == moves.mix.calls.size and (height == 0 or last moves.mix returned true)
  } except [score]

  claim if succeeds {
    Pyramid.admit.calls.size == 1 + moves.mix.calls.count(call => call.result == true)
  } except [score]

  var current = start, height = 0
  @admit(0, current.row, ledger.space.sizes, edit rng)
  spec top = @levels.size
  while height < @levels.size and not ledger.is_closed() {
    // A new top level holds only this row, and so can't improve it.
    decreases top + 1 - height
    invariant 0 <= height <= @levels.size <= top + 1
    invariant height == moves.mix.calls.size
    invariant @levels.size == top
      or height > top
      or (height == top and @levels[top].members == [current.row])
    invariant ledger.accounts_for_calls_since(old ledger) and ledger.vouches_for(current)
    invariant @fits(ledger.space.sizes)

    has_improved = moves.mix(edit current, @levels[height], edit ledger, edit rng, score)
    height += 1
    if has_improved { @admit(height, current.row, ledger.space.sizes, edit rng) }
  }
}

fn Pyramid.admit(edit self, height: Int, row: [Int], sizes: [Int], edit rng: Rng) {
  proved require @fits(sizes) and rows.fits(row, sizes)
  claim @fits(sizes)
  claim @levels.size == old @levels.size
    or (height == old @levels.size
      and @levels.size == height + 1
      and @levels[height].members == [row])

  if not @keys.add(rows.pack(row, sizes)) { return }
  if height == @levels.size { @levels.push(Level.new()) }
  @levels[height].add(row, edit rng)
}

// Moves rank on to the first row that hasn't been met. A whole search passes each row only once.
fn next_unmet<Value: Owned + Equal + Copy, Score: Owned + Ordered + Copy>(
  ledger: Ledger<Value, Score>,
  edit rank: Int,
) -> Row? {
  proved require rank >= 0
  claim rank >= 0
  claim if ledger.has_scored_first(old rank) {
    ledger.has_scored_first(rank)
      and (result is not none or rank == rows.product_of(ledger.space.sizes))
  }

  claim if result is some(row) {
    rows.fits(row, ledger.space.sizes) and not ledger.is_met(row)
  }

  while rank < rows.count(ledger.space.sizes) {
    row = rows.at_rank(ledger.space.sizes, rank)
    if not ledger.has_met(row) { return row }
    rank += 1
  }

  proof if ledger.has_scored_first(rank) { each_rank_takes_a_score(ledger, rank) }

  none
}
