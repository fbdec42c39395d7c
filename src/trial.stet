// Plays one schedule to its end, and says how it came out.
import io
import ./board { Board, Report, Status }
import ./exercise { Exercise, Promise }
import ./judge { Failure, Tally }
import ./scene { Scene }
import ./schedule { CopyId, Step }

// The examiner itself can't go on. This says nothing of the student's locking.
pub data Trouble { message: Text }

// What a stage itself knows of a copy. The claims compare the board with this.
pub type Standing =
  | held  // It has announced a checkpoint, and hasn't been given permission to go on.
  | ended(Report)
  | loose  // It hasn't started, or it's between checkpoints.

// Unless it's given a turn, all that can happen to a copy is that a loose one is seen to end.
pub spec fn Standing.follows(self, before: Standing) -> Bool {
  self == before or (before is :loose and self is :ended(_))
}

// The copies of one run, and the folder that they share.
pub trait Stage {
  spec standing(self, who: CopyId) -> Standing

  // Lets a copy run until it reaches a checkpoint or ends, or for `limit`. It returns early if the
  // copy blocks on one of the `contested` inodes.
  advance(edit self, who: CopyId, limit: Duration, contested: [Int]) -> Report
    fails Trouble | io.Error
    claim if succeeds {
      match result {
        :checkpoint(_) => @standing(who) is :held
        :exited(_) | :signaled(_) => @standing(who) == :ended(result)
        :blocked(_) | :silent => @standing(who) is not :held
      }
    }
    claim if succeeds {
      every other: CopyId {
        other == who or @standing(other) == (old self).standing(other)
      }
    }

  // Stops a copy between checkpoints, until its next `advance`.
  freeze(edit self, who: CopyId) fails Trouble | io.Error
    claim if succeeds {
      every other: CopyId { @standing(other).follows((old self).standing(other)) }
    }

  // What a copy that was left running has done so far. Its next `advance` still reports that.
  peek(edit self, who: CopyId) -> Report fails Trouble | io.Error
    claim if succeeds {
      every other: CopyId { @standing(other).follows((old self).standing(other)) }
    }

  kill(edit self, who: CopyId) fails Trouble | io.Error
    proved require @standing(who) is :held
    claim if succeeds { @standing(who) is :ended(_) }
    claim if succeeds {
      every other: CopyId {
        other == who or @standing(other) == (old self).standing(other)
      }
    }

  look(self) -> Scene fails Trouble | io.Error

  // The end of what a copy has printed.
  output(self, who: CopyId) -> Text

  // Runs the exercise's own check, and returns its output if it failed.
  check(self, command: Str, ended: Tally) -> Text? fails Trouble | io.Error
}

// A run takes those of `steps` that are possible, and after them the usual choice at each turn.
pub data Plan {
  cast: List<CopyId>,
  steps: List<Step>,
  // A draft cuts last chances short to save time, so its failure is only a guess.
  is_draft: Bool = false,
}

// `status` and `scene` are as the step left them.
pub data Turn { step: Step, alternatives: List<Step>, status: Status, scene: Scene }

pub type Outcome = kept | broken(Failure) | out_of_turns

pub data Run {
  cast: List<CopyId>,
  opening: Scene,
  turns: List<Turn>,
  outcome: Outcome,
  last_output: Text = "",  // From the copy that had the last turn.
}

pub fn Run.steps(self) -> List<Step> { @turns.map(turn => turn.step) }

// The plan that repeats this run.
pub fn Run.plan(self) -> Plan { Plan { cast: @cast, steps: @steps() } }

// Whether the board has the same copies at checkpoints as the stage, and knows only real endings.
spec fn agree(stage: any Stage, state: Board) -> Bool {
  every who: CopyId {
    match state.statuses.get(who) else :absent {
      :paused(_) | :waiting(:circling(_), _) => stage.standing(who) is :held
      :absent | :unstarted | :waiting(_, _) => stage.standing(who) is not :held
      :killed => stage.standing(who) is :ended(_)
      :finished | :gave_up | :exited(_) | :signaled(_) => stage.standing(who) is :ended(report)
        and state.statuses[who].tells(report, state.give_up_code)
    }
  }
}

pub fn play(edit stage: any Stage, exercise: Exercise, plan: Plan) -> Run {
  proved require every who: CopyId { stage.standing(who) is :loose }

  // When a run is called a deadlock, no copy is waiting for the examiner's permission.
  claim if succeeds and result.outcome is :broken(:deadlocked) {
    every who: CopyId { stage.standing(who) is not :held }
  }

  // Nor is a run judged without a look at whether a waiting copy has moved since the last turn.
  claim before final_outcome(_, _, _) {
    after take_turn(_, _, _, _, _) returned _ { notice_late_movers returned _ }
  }

  timeout = if plan.is_draft { exercise.timeout / 10 } else { exercise.timeout }
  opening = stage.look()
  var state = Board(exercise, plan.cast, opening), turns = List<Turn>(), position = 0
  var outcome: Outcome = :out_of_turns
  loop {
    invariant agree(stage, state)

    if judge.after_turn(exercise.promises, state.statuses) is some(failure) {
      outcome = :broken(failure)
      break
    }

    if state.choices().is_empty() { notice_late_movers(edit stage, edit state) }
    choices = state.choices()
    if choices.is_empty() {
      outcome = final_outcome(stage, exercise.promises, state)
      break
    }

    if turns.size == exercise.max_turns { break }
    while plan.steps.get(position) is some(planned) and not choices.has(planned) { position += 1 }
    step = plan.steps.get(position) else choices[0]
    position += 1

    take_turn(edit stage, edit state, step, exercise, timeout)
    alternatives = choices.filter(choice => choice != step)
    turns.push(Turn { step, alternatives, status: state.statuses[step.who], scene: state.scene })
  }

  last_output = if turns.last() is some(turn) { stage.output(turn.step.who) } else { "" }
  Run { cast: plan.cast, opening, turns, outcome, last_output }
}

fn take_turn(
  edit stage: any Stage,
  edit state: Board,
  step: Step,
  exercise: Exercise,
  timeout: Duration,
) {
  proved require state.allows(step) and agree(stage, state)
  claim if succeeds { agree(stage, state) }

  who = step.who
  if step.action is :kill {
    stage.kill(who)
    state.record_kill(who, stage.look())
  } else if state.statuses[who] is :waiting(_, :last_chance) {
    give_last_chance(edit stage, edit state, who, exercise.promises, timeout)
  } else {
    contested = state.scene.locks.filter(lock => lock.holder != who).map(lock => lock.inode)
    report = stage.advance(who, exercise.patience, contested)

    // Left running, it would race the copy that frees its lock, and the run wouldn't repeat.
    if report is :blocked(_) | :silent { stage.freeze(who) }
    state.record(who, report, stage.look())
  }
}

// Gives a waiting copy the time to give up or to break a stale lock. It isn't frozen afterward, so
// that the kernel sees all the waiters together, and can refuse one with EDEADLK.
fn give_last_chance(
  edit stage: any Stage,
  edit state: Board,
  who: CopyId,
  promises: [Promise],
  timeout: Duration,
) {
  proved require agree(stage, state)
  claim if succeeds { agree(stage, state) }

  deadline = Clock.monotonic() + timeout
  loop {
    invariant agree(stage, state)

    report = stage.advance(who, timeout, [])
    state.record(who, report, stage.look())
    if state.statuses[who] is not :waiting(:circling(_), _) or Clock.monotonic() >= deadline {
      break
    }

    // Its circle may lead through a checkpoint at which it has to be alone.
    if judge.after_turn(promises, state.statuses) is not none { return }
  }

  state.set_retry(who, :spent)
}

// A copy may have moved during another's last chance, and now be paused with the lock in its hands.
fn notice_late_movers(edit stage: any Stage, edit state: Board) {
  proved require agree(stage, state)
  claim if succeeds { agree(stage, state) }

  for who in 0..state.statuses.size {
    invariant agree(stage, state)

    has_moved = match state.statuses[who] {
      :waiting(:lock(inode), _) => stage.peek(who) != :blocked(inode)
      :waiting(:silent, _) => stage.peek(who) is not :silent
      else => false
    }

    if has_moved { state.set_retry(who, :due) }
  }
}

fn final_outcome(stage: any Stage, promises: [Promise], state: Board) -> Outcome {
  // In a deadlock, the examiner is holding nobody back.
  claim if succeeds and result is :broken(:deadlocked) {
    not state.statuses.any(status => status is :paused(_) | :waiting(:circling(_), _))
  }

  if judge.standstill(state.statuses, state.scene) is some(failure) { return :broken(failure) }

  ended = judge.tally(state.statuses)
  for promise in promises {
    verdict: Failure? = match promise {
      :count(file, start, per_copy) =>
        judge.count(file, judge.number_in(state.scene, file), start, per_copy, ended)
      :gone(file) => if state.scene.files.has(file) { :left_behind(file) } else { none }
      :check(command) =>
        stage.check(command, ended).map(output => Failure.check_failed(command, output))
      :alone(_) => none
    }

    if verdict is some(failure) { return :broken(failure) }
  }

  :kept
}
