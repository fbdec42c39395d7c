// Runs in fresh folders, and the only way to get a failure that may be reported.
import ./judge { Failure }
import ./run { Plan, Run }
import ./trouble { Trouble, interrupted }

pub port Trials {
  // Plays the plan with new copies, in a new folder.
  run(plan: Plan) within forever -> ran(Run) | out_of_time | trouble(Trouble)
}

// The time limit came before a run had ended.
pub data OutOfTime {}

pub fn fresh(plan: Plan) -> Run {
  claim Trials.run.calls.size == 1
  claim if succeeds {
    last Trials.run(plan) returned :ran(run) and identical(run, result)
  }

  match take Trials.run(plan) {
    :ran(run) => run
    :out_of_time => fail OutOfTime {}
    :trouble(trouble) => fail trouble
    :timed_out | :canceled | :malformed => fail interrupted()
  }
}

// A run that repeated an earlier one's failure. No other module can make one.
pub type Reproduced { pub readonly run: Run, pub readonly failure: Failure }
  claim @run.outcome == :broken(@failure)

pub fn reproduce(first: Run) -> Reproduced? {
  claim if succeeds and result is some(again) {
    last Trials.run(plan) returned :ran(run)
      and identical(run, again.run)
      and not plan.is_draft
      and plan.cast == first.cast
      and plan.steps == first.turns.map(turn => turn.step)
  }

  claim if succeeds and result is some(again) {
    again.run.turns.map(turn => turn.step) == first.turns.map(turn => turn.step)
      and first.outcome is :broken(failure)
      and again.failure.is_like(failure)
  }

  :broken(expected) = first.outcome else return none
  run = fresh(first.plan())
  :broken(failure) = run.outcome else return none
  if run.steps() == first.steps() and failure.is_like(expected) {
    Reproduced { run, failure }
  } else {
    none
  }
}
