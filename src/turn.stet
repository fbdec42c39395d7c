// Carries out one step: an ordinary turn, a kill, a long wait or a last chance.
import ./agreement { agree, agree_on_move }
import ./board { Board }
import ./exercise { Exercise, Promise }
import ./judge
import ./schedule { CopyId, Step }
import ./stage { Stage }

pub fn take_turn(
  edit stage: any Stage,
  edit state: Board,
  step: Step,
  exercise: Exercise,
  timeout: Duration,
) {
  proved require state.allows(step) and agree(stage, state)
  proved require judge.are_alone(exercise.promises, state.statuses)
  claim if succeeds { agree_on_move(stage, state, step.who, old state) }

  claim if succeeds {
    state.statuses[step.who] is not :absent
      and (step.action is :kill or state.statuses[step.who] is not :killed)
  }

  claim if succeeds {
    state.finished()
        == (old state).finished() + (if state.statuses[step.who] is :finished { 1 } else { 0 })
      and state.killed()
        == (old state).killed() + (if state.statuses[step.who] is :killed { 1 } else { 0 })
  }

  // A kill leaves its copy dead, and is used up even if the copy had ended by itself.
  claim if succeeds and step.action is :kill { stage.standing(step.who) is :ended(_) }
  claim if succeeds {
    state.kills_left == old state.kills_left - (if step.action is :kill { 1 } else { 0 })
  }

  claim if succeeds {
    state.long_waits_left
      == old state.long_waits_left - (if step.action is :long_wait { 1 } else { 0 })
  }

  // No long wait leaves the copies stuck or deadlocked.
  claim if succeeds and step.action is :long_wait {
    judge.standstill(state.statuses, state.scene) is none
  }

  who = step.who
  if step.action is :go and state.statuses[who] is :waiting(_, :last_chance) {
    give_last_chance(edit stage, edit state, who, exercise.promises, timeout)
    return
  }

  freeze_waiters(edit stage, edit state)
  proof judge.stay_alone(exercise.promises, (old state).statuses, state.statuses)
  match step.action {
    :go => {
      contested = state.scene.locks.filter(lock => lock.holder != who).map(lock => lock.inode)
      event = stage.advance(who, exercise.patience, contested)

      // Left running, it would race the copy that frees its lock, and the run wouldn't repeat.
      if event is :blocked(_) | :silent { stage.freeze(who) }
      state.record(who, event, stage.look())
    }
    :kill => if stage.dropout(who) is some(ending) {
      state.record_missed_kill(who, ending, stage.look())
    } else {
      stage.kill(who)
      state.record_kill(who, stage.look())
    }
    :long_wait => give_long_wait(edit stage, edit state, who, exercise)
  }
}

// Lets a waiting copy run for the exercise's whole `timeout`, even in a draft.
//
// A copy that's in a loop is given time to finish its last lap. Otherwise it would be left
// somewhere else each time, and the run wouldn't repeat.
fn give_long_wait(edit stage: any Stage, edit state: Board, who: CopyId, exercise: Exercise) {
  proved require agree(stage, state) and state.long_waits_left > 0
  proved require judge.are_alone(exercise.promises, state.statuses)
  claim if succeeds { agree_on_move(stage, state, who, old state) }
  claim if succeeds { state.statuses[who] is not :absent | :killed }
  claim if succeeds { state.long_waits_left == old state.long_waits_left - 1 }

  // No other copy is let past a checkpoint.
  claim if succeeds { stage.has_let_go_only(who, old stage) }

  // A copy that still waits has its last chance to come.
  claim if succeeds and state.statuses[who] is :waiting(_, retry) { retry is :last_chance }

  state.begin_long_wait(who)
  var now = Clock.monotonic(), lap_start = copy state.statuses[who]
  deadline = now + exercise.timeout
  var cutoff = deadline
  loop {
    invariant agree_on_move(stage, state, who, old state)
    invariant judge.are_alone(exercise.promises, state.statuses)
    invariant stage.has_let_go_only(who, old stage)

    event = stage.advance(who, cutoff - now, [])
    if event is :blocked(_) | :silent { stage.freeze(who) }
    state.record(who, event, stage.look(), :long_wait)
    :waiting(:circling(checkpoint), _) = state.statuses[who] else return
    if judge.after_turn(exercise.promises, state.statuses) is not none { return }

    now = Clock.monotonic()
    if lap_start.checkpoint() is none { lap_start = state.statuses[who] }
    if lap_start.checkpoint() == checkpoint {
      if now >= deadline { return }
      cutoff = max(deadline, now + min(exercise.patience, exercise.timeout))
    } else if now >= cutoff {
      return
    }
  }
}

// Stops the copies that last chances have left running. Each is then owed another.
fn freeze_waiters(edit stage: any Stage, edit state: Board) {
  proved require agree(stage, state)
  claim if succeeds { agree_on_move(stage, state, none, old state) }

  for who in 0..state.statuses.size {
    invariant agree_on_move(stage, state, none, old state)

    :waiting(:lock(_) | :silent, retry) = state.statuses[who] else continue
    stage.freeze(who)
    if retry is :spent { state.set_retry(who, :last_chance) }
  }
}

// Gives a waiting copy the time to give up or to break a stale lock. It runs on during the others'
// last chances, so that the kernel sees all the waiters together, and can refuse one with EDEADLK.
fn give_last_chance(
  edit stage: any Stage,
  edit state: Board,
  who: CopyId,
  promises: [Promise],
  timeout: Duration,
) {
  proved require agree(stage, state)
  claim if succeeds { agree_on_move(stage, state, who, old state) }
  claim if succeeds { state.statuses[who] is not :absent | :killed }

  length = state.last_chance_length(who, timeout)
  deadline = Clock.monotonic() + length
  loop {
    invariant agree_on_move(stage, state, who, old state)

    event = stage.advance_in_company(who, length)
    state.record(who, event, stage.look(), :last_chance)
    if state.statuses[who] is not :waiting(:circling(_), _) or Clock.monotonic() >= deadline {
      break
    }

    // Its circle may lead through a checkpoint at which it has to be alone.
    if judge.after_turn(promises, state.statuses) is not none { return }
  }

  state.set_retry(who, :spent)
}
