// Carries out a request. It opens a ledger, runs the search on it, and makes the outcome.
//
// The public calls check the earlier results and the starts, so that maximize and minimize, which
// have none, can't fail with InvalidEntry.
import random { Rng }
import ../linkage { Ending, InvalidLimit, Outcome }
import ./entries { Record }
import ./goal { Goal }
import ./ledger {
  Ledger, a_full_ledger_has_each_candidate, waiting_tells_if_it_has_improved_lately,
}
import ./promises { Request }
import ./scoring { ScoreIsNan, evaluate }
import ./search
import ./space { InvalidChoices, Space }

pub fn optimize<Value: Owned + Equal + Copy, Score: Owned + Ordered + Copy, E>(
  request: Request<Value, Score>,
  edit rng: Rng,
  score: fn([Value]) -> Score fails E,
) -> Outcome<Value, Score> fails E | InvalidChoices | InvalidLimit | ScoreIsNan {
  proved require entries.are_valid(request.allowed, request.earlier, request.starts)
  claim terminates
  claim before evaluate<Value, Score>(candidate) { request.may_score(candidate) } except [score]
  claim fails == request.must_fail() except [score]
  claim if succeeds { request.is_answered_by(result) } except [score]

  var ledger = open_ledger(request, is_recording: false)
  answer(request, edit ledger, edit rng, score)
}

// The record's entries are the earlier results.
pub fn optimize_recorded<Value: Owned + Equal + Copy, Score: Owned + Ordered + Copy, E>(
  goal: Goal,
  allowed: [List<Value>],
  budget: Int,
  edit rng: Rng,
  score: fn([Value]) -> Score fails E,
  edit record: Record<Value, Score>,
  target: Score?,
  starts: [List<Value>],
  patience: Int?,
) -> Outcome<Value, Score> fails E | InvalidChoices | InvalidLimit | ScoreIsNan {
  spec request = Request(goal, allowed, budget, target, patience, old record.entries, starts)

  proved require entries.are_valid(allowed, record.entries, starts)
  claim terminates
  claim before evaluate<Value, Score>(candidate) { request.may_score(candidate) } except [score]
  claim fails == request.must_fail() except [score]
  claim if succeeds { request.is_answered_by(result) } except [score]
  claim request.is_recorded_in(record, old record) except [score]

  given = Request(goal, allowed, budget, target, patience, record.entries, starts)
  var ledger = open_ledger(given, is_recording: true)
  outcome = answer(given, edit ledger, edit rng, score) catch problem {
    ledger.write_to(edit record)
    fail problem
  }

  ledger.write_to(edit record)
  outcome
}

// Refuses bad limits or choices, and otherwise makes a ledger that has the earlier results.
fn open_ledger<Value: Owned + Equal + Copy, Score: Owned + Ordered + Copy>(
  request: Request<Value, Score>,
  is_recording: Bool,
) -> Ledger<Value, Score> fails InvalidChoices | InvalidLimit {
  proved require entries.are_valid(request.allowed, request.earlier, request.starts)
  claim succeeds == request.is_valid()
  claim if succeeds {
    is_opened_for(result, request) and result.is_recording == is_recording
  }

  if request.budget < 1 { fail InvalidLimit.budget_below_one }
  if request.target != request.target { fail InvalidLimit.target_is_nan }
  if request.patience is some(few) and few < 1 { fail InvalidLimit.patience_below_one }

  choices = Space.new(request.allowed)
  var ledger = Ledger.new(
    choices, request.goal, request.budget, request.target, request.patience, is_recording,
  )
  ledger.inherit(request.earlier)
  ledger
}

// Whether the ledger has the request's limits, choices and earlier results, and has made no call
// and used no patience.
spec fn is_opened_for<Value: Owned + Equal + Copy, Score: Owned + Ordered + Copy>(
  ledger: Ledger<Value, Score>,
  request: Request<Value, Score>,
) -> Bool {
  ledger.memory.goal == request.goal
    and ledger.budget == request.budget
    and identical(ledger.target, request.target)
    and ledger.patience.limit == request.patience
    and ledger.space.is_made_from(request.allowed)
    and ledger.holds_just(request.earlier, request.earlier.size)
    and ledger.stands_for(request.allowed, request.earlier)
    and ledger.memory.history().size <= request.earlier.size
    and ledger.evaluations() == 0
    and ledger.patience.waited == 0
    and not ledger.patience.has_run_out()
}

// Runs the search, and makes its outcome.
fn answer<Value: Owned + Equal + Copy, Score: Owned + Ordered + Copy, E>(
  request: Request<Value, Score>,
  edit ledger: Ledger<Value, Score>,
  edit rng: Rng,
  score: fn([Value]) -> Score fails E,
) -> Outcome<Value, Score> fails E | ScoreIsNan {
  proved require request.is_valid() and is_opened_for(ledger, request)
  claim terminates
  claim before evaluate<Value, Score>(candidate) { request.may_score(candidate) } except [score]
  claim fails == request.must_fail() except [score]
  claim if succeeds { request.is_answered_by(result) } except [score]

  // A record is written from the ledger, even after a failure.
  claim ledger.accounts_for_step(old ledger, fails) except [score]
  claim if ledger.memory.best is some(best) { request.is_unbeaten(best.score) } except [score] by {
    no_earlier_result_beats_the_best(request, old ledger, ledger)
  }

  starts = entries.rows_of(request.starts, ledger.space)
  findings = search.run(edit ledger, starts, edit rng, score)
  proof no_earlier_result_beats_the_best(request, old ledger, ledger)
  best = ledger.memory.best else panic("a search scores at least one row")
  candidate = ledger.space.candidate(best.row)

  // The best row came from a call or an earlier result, and so did each row of a ledger that has
  // them all.
  prove request.is_genuine(candidate, best.score)

  prove every other: List<Value> {
    if ledger.has_scored_all() and space.allows(ledger.space.values, other) {
      request.has_score(other)
    }
  } by {
    a_full_ledger_has_each_candidate(ledger, other)
  }

  proof waiting_tells_if_it_has_improved_lately(ledger)
  Outcome {
    best: candidate,
    score: best.score,
    evaluations: ledger.evaluations(),
    ending: ending_of(ledger),
    groups: findings.groups,
    confirmed_groups: findings.confirmed,
    tree: findings.tree,
  }
}

fn ending_of<Value: Owned + Equal + Copy, Score: Owned + Ordered + Copy>(
  ledger: Ledger<Value, Score>,
) -> Ending {
  if ledger.has_reached_target() { return :target_reached }
  if ledger.has_scored_all() { return :all_scored }
  if ledger.patience.has_run_out() { :stalled } else { :budget_spent }
}

// The ledger still has the score of each earlier result that counts, and none of them is NaN.
proof fn no_earlier_result_beats_the_best<Value: Owned + Equal + Copy, Score: Owned + Ordered + Copy>(
  request: Request<Value, Score>,
  opened: Ledger<Value, Score>,
  ledger: Ledger<Value, Score>,
) {
  require is_opened_for(opened, request),
    ledger.has_settings_of(opened),
    ledger.memory.has_scores_of(opened.memory)
  claim if ledger.memory.best is some(best) { request.is_unbeaten_by_earlier(best.score) }
}
