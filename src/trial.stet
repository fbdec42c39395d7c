// Plays one schedule to its end, and says how it came out.
import ./agreement { agree }
import ./board { Board, Event }
import ./exercise { Exercise }
import ./judge
import ./outcome { final_outcome, is_met }
import ./run { Outcome, Plan, Run, Turn }
import ./scene { Part, Scene }
import ./schedule { CopyId }
import ./stage { Stage }
import ./turn { take_turn }

// The most turns in a brief run.
const brief_turns = 100

spec fn holds_nobody(state: Board) -> Bool {
  every status in state.statuses { status is not :paused(_) | :waiting(:circling(_), _) }
}

spec fn is_proper(ending: Event, give_up_code: u8?) -> Bool {
  ending is :exited(code) and (code == 0 or (give_up_code is some(allowed) and code == allowed))
}

spec fn finishes_in(turns: [Turn]) -> Int { turns.count(turn => turn.status is :finished) }

spec fn kills_in(turns: [Turn]) -> Int { turns.count(turn => turn.step.action is :kill) }

// A kill misses a copy that has already ended.
spec fn victims_in(turns: [Turn]) -> Int {
  turns.count(turn => turn.step.action is :kill and turn.status is :killed)
}

spec fn long_waits_in(turns: [Turn]) -> Int { turns.count(turn => turn.step.action is :long_wait) }

spec fn is_killed_in(turns: [Turn], who: CopyId) -> Bool {
  turns.any(turn => turn.step.who == who and turn.step.action is :kill and turn.status is :killed)
}

spec fn scene_after(opening: Scene, turns: [Turn]) -> Scene {
  if turns.is_empty() { opening } else { turns[turns.size - 1].scene }
}

pub fn play(edit stage: any Stage, exercise: Exercise, plan: Plan) -> Run {
  proved require every who: CopyId { stage.standing(who) is :loose }
  claim if succeeds { kills_in(result.turns) <= exercise.max_kills }
  claim if succeeds { long_waits_in(result.turns) <= exercise.max_long_waits }

  // A run is said to have run out only once it has had all its turns.
  claim if succeeds and result.outcome is :out_of_turns {
    result.turns.size
      == if plan.is_brief { min(exercise.max_turns, 100) } else { exercise.max_turns }
  }

  // A run's failure is one that was judged, so the claims about judging cover it.
  claim if succeeds and result.outcome is :broken(failure) {
    (last final_outcome(_, promises, _) returned outcome
        and promises == exercise.promises
        and outcome == result.outcome)
      or (judge.after_turn returned some(failure))
  }

  // When a run is called a deadlock, no copy is waiting for the examiner's permission.
  claim if succeeds and result.outcome is :broken(:deadlocked) {
    every who: CopyId { stage.standing(who) is not :held }
  }

  // When it's called stuck, a copy is waiting for permission only if no other is left to need it.
  claim if succeeds and result.outcome is :broken(:stuck) {
    every who: CopyId {
      if stage.standing(who) is :held {
        every other in 0..exercise.copies {
          other == who or not plan.cast.has(other) or stage.standing(other) is :ended(_)
        }
      }
    }
  }

  // Nor is a run judged without a look at whether a waiting copy has moved since the last turn.
  claim before final_outcome(_, _, _) {
    after take_turn(_, _, _, _, _) returned _ { notice_late_movers returned _ }
  }

  // A run is kept only if every copy has ended, and none has crashed.
  claim if succeeds and result.outcome is :kept {
    every who in 0..exercise.copies {
      if plan.cast.has(who) {
        stage.standing(who) is :ended(ending)
          and (is_proper(ending, exercise.give_up_code) or is_killed_in(result.turns, who))
      }
    }
  }

  // And only if each promise about the end was looked at, and held.
  claim if succeeds and result.outcome is :kept {
    scene = scene_after(result.opening, result.turns)
    every promise in exercise.promises {
      is_met(promise, scene, finishes_in(result.turns), victims_in(result.turns))
    }
  }

  // No run goes on once two copies are inside together, so that has never happened in a kept one.
  claim before Board.record(board, _, _, _) { judge.are_alone(exercise.promises, board.statuses) }
  claim before Board.record_kill(board, _, _) { judge.are_alone(exercise.promises, board.statuses) }

  timeout = if plan.is_draft { exercise.timeout / 10 } else { exercise.timeout }
  max_turns = if plan.is_brief { min(exercise.max_turns, brief_turns) } else { exercise.max_turns }
  opening = stage.look()
  var state = Board(exercise, plan.cast, opening), turns = List<Turn>(), position = 0
  var outcome: Outcome = :out_of_turns
  loop {
    invariant agree(stage, state)
    invariant state.give_up_code == exercise.give_up_code
    invariant state.statuses.size == exercise.copies
    invariant identical(state.scene, scene_after(opening, turns))
    invariant state.finished() == finishes_in(turns)
    invariant state.killed() == victims_in(turns)
    invariant kills_in(turns) + state.kills_left == exercise.max_kills
    invariant long_waits_in(turns) + state.long_waits_left == exercise.max_long_waits
    invariant every who, status in state.statuses {
      if status is :absent { not plan.cast.has(who) }
    }

    invariant every who, status in state.statuses {
      if status is :killed { is_killed_in(turns, who) }
    }

    if judge.after_turn(exercise.promises, state.statuses) is some(:not_alone(_)) {
      notice_dropouts(edit stage, edit state) catch e {
        stage.abandon()
        fail e
      }
    }

    if judge.after_turn(exercise.promises, state.statuses) is some(failure) {
      outcome = :broken(failure)
      break
    }

    if state.choices().is_empty() {
      confirm_standstill(edit stage, edit state, timeout) catch e {
        stage.abandon()
        fail e
      }
    }

    prove judge.are_alone(exercise.promises, state.statuses)
    choices = state.choices()
    if choices.is_empty() {
      outcome = final_outcome(stage, exercise.promises, state)
      break
    }

    if turns.size == max_turns { break }
    while plan.steps.get(position) is some(planned) and not choices.has(planned) { position += 1 }
    step = plan.steps.get(position) else choices[0]
    position += 1

    // A long run's scenes can take seconds to free, and no copy may run on meanwhile.
    take_turn(edit stage, edit state, step, exercise, timeout) catch e {
      stage.abandon()
      fail e
    }

    turns.push(Turn {
      step,
      choices,
      status: state.statuses[step.who],
      scene: state.scene,
      are_all_waiting: state.are_all_waiting(),
    })
  }

  last_output = if turns.last() is some(turn) { stage.output(turn.step.who) } else { "" }
  Run { cast: plan.cast, is_brief: plan.is_brief, opening, turns, outcome, last_output }
}

// A copy that has ended at its checkpoint isn't there any more, and may have let another in.
fn notice_dropouts(edit stage: any Stage, edit state: Board) {
  proved require agree(stage, state)
  claim if succeeds { agree(stage, state) and state.has_only_loosened(old state) }

  for who in 0..state.statuses.size {
    if state.statuses[who].checkpoint() is not none and stage.dropout(who) is not none {
      state.set_loose(who, :due)
    }
  }
}

// Makes sure that the copies get nowhere, now that each has had its last chance. Any that does go
// on is due a turn.
fn confirm_standstill(edit stage: any Stage, edit state: Board, timeout: Duration) {
  proved require agree(stage, state)
  claim if succeeds { agree(stage, state) and state.has_only_loosened(old state) }
  claim if succeeds { state.has_moved_only(none, old state) or holds_nobody(state) }
  claim if succeeds and state.choices().is_empty() { not state.holds_one_back() }

  // Nor is one that's found back at its retry checkpoint left there.
  claim if succeeds and state.choices().is_empty() {
    not (Board.is_circle returned true) or run_together called
  }

  has_one_stirred = notice_late_movers(edit stage, edit state)
  if state.choices().is_empty() and (has_one_stirred or state.holds_one_back()) {
    run_together(edit stage, edit state, timeout)
  }
}

// Lets all the copies that are left run at once, for the longest of their last chances. One may
// need a lock that another always has at its checkpoint, or its own wait may only just have ended.
// This is no turn. If a copy goes on, its next turn shows that.
//
// The checkpoints of a retry loop are passed at once. Locks and files may change hands at every
// lap, so a change counts as going on only if as long again doesn't undo it. Notes don't count at
// all, unless a copy has been at such a checkpoint.
fn run_together(edit stage: any Stage, edit state: Board, timeout: Duration) {
  proved require agree(stage, state) and not state.statuses.any(status => status is :paused(_))
  claim if succeeds {
    agree(stage, state) and state.has_only_loosened(old state) and holds_nobody(state)
  }

  var retries = state.retry_checkpoints(), length = timeout
  for who in 0..state.statuses.size {
    invariant agree(stage, state) and state.has_only_loosened(old state)
    invariant every earlier in 0..who { state.statuses[earlier] is not :waiting(:circling(_), _) }

    if state.statuses[who] is not :waiting(_, _) { continue }
    stage.release(who)
    state.set_loose(who, :spent)
    length = max(length, state.last_chance_length(who, timeout))
  }

  // `lasting` is what has differed at every look since the deadline.
  var deadline = Clock.monotonic() + length, lasting: Set<Part>? = none
  loop {
    invariant agree(stage, state) and state.has_only_loosened(old state) and holds_nobody(state)

    now = Clock.monotonic()
    if now >= deadline {
      seen = stage.look()
      changes = if retries.is_empty() {
        state.changes_besides_notes(seen)
      } else {
        seen.differences(state.scene)
      }

      lasting = changes.intersection(lasting else changes)
    }

    for who in 0..state.statuses.size {
      invariant agree(stage, state) and state.has_only_loosened(old state) and holds_nobody(state)

      if state.statuses[who] is not :waiting(_, _) { continue }
      match stage.peek(who) {
        :blocked(_) | :silent => {}
        :checkpoint(name)
            if retries.any(((_, known)) => known == name)
              or state.is_circle(who, name, stage.look()) => {
          // A copy that has only just woken, or joined the others' loop, gets as long as they did.
          if retries.add((who, name)) {
            deadline = Clock.monotonic() + length
            lasting = none
          }

          _ = stage.advance(who, 0s, [])
          stage.release(who)
        }
        :checkpoint(_) | :exited(_) | :signaled(_) => {
          state.set_retry(who, :due)
          return
        }
      }
    }

    if lasting is some(changes) and changes.is_empty() { return }
    if now >= deadline + length { break }
    stage.await_news()
  }

  for who in 0..state.statuses.size {
    invariant agree(stage, state) and state.has_only_loosened(old state) and holds_nobody(state)

    state.set_retry(who, :due)
  }
}

// A copy may have moved during another's last chance, and now be paused with the lock in its hands.
//
// Returns whether one has only changed from one way of waiting to another, which may be at a
// checkpoint of its retry. That earns it no turn, or copies that retry would earn them forever.
fn notice_late_movers(edit stage: any Stage, edit state: Board) -> Bool {
  proved require agree(stage, state)
  claim if succeeds {
    agree(stage, state) and state.has_moved_only(none, old state)
  }

  claim state.finished() == (old state).finished() and state.killed() == (old state).killed()
  claim identical(state.scene, old state.scene)

  var has_one_stirred = false
  for who in 0..state.statuses.size {
    invariant agree(stage, state) and state.has_moved_only(none, old state)
    invariant state.finished() == (old state).finished() and state.killed() == (old state).killed()
    invariant identical(state.scene, old state.scene)

    :waiting(wait, _) = state.statuses[who] else continue
    if wait is :circling(_) { continue }
    match stage.peek(who) {
      :checkpoint(name) if state.is_circle(who, name, stage.look()) => has_one_stirred = true
      :checkpoint(_) | :exited(_) | :signaled(_) => state.set_retry(who, :due)
      :blocked(inode) => if wait != :lock(inode) { has_one_stirred = true }
      :silent => if wait is not :silent { has_one_stirred = true }
    }
  }

  has_one_stirred
}
