// Plays one schedule to its end, and says how it came out.
import ./agreement { agree, agree_on_loosening }
import ./board { Board }
import ./exercise { Exercise }
import ./judge
import ./outcome { final_outcome, is_met }
import ./run { Outcome, Plan, Run, Turn }
import ./scene { Scene }
import ./schedule { CopyId }
import ./stage { Stage }
import ./standstill { confirm_standstill, notice_late_movers }
import ./status { Event }
import ./turn { take_turn }

// The most turns in a brief run.
const brief_turns = 100

spec fn is_proper(ending: Event, give_up_code: u8?) -> Bool {
  ending is :exited(code) and (code == 0 or (give_up_code is some(allowed) and code == allowed))
}

spec fn finishes_in(turns: [Turn]) -> Int { turns.count(turn => turn.status is :finished) }

spec fn kills_in(turns: [Turn]) -> Int { turns.count(turn => turn.step.action is :kill) }

// A kill misses a copy that has already ended.
spec fn victims_in(turns: [Turn]) -> Int {
  turns.count(turn => turn.step.action is :kill and turn.status is :killed)
}

spec fn long_waits_in(turns: [Turn]) -> Int { turns.count(turn => turn.step.action is :long_wait) }

spec fn is_killed_in(turns: [Turn], who: CopyId) -> Bool {
  turns.any(turn => turn.step.who == who and turn.step.action is :kill and turn.status is :killed)
}

spec fn scene_after(opening: Scene, turns: [Turn]) -> Scene {
  if turns.is_empty() { opening } else { turns[turns.size - 1].scene }
}

pub fn play(edit stage: any Stage, exercise: Exercise, plan: Plan) -> Run {
  proved require every who: CopyId { stage.standing(who) is :loose }
  claim if succeeds { kills_in(result.turns) <= exercise.max_kills }
  claim if succeeds { long_waits_in(result.turns) <= exercise.max_long_waits }

  // A run is said to have run out only once it has had all its turns.
  claim if succeeds and result.outcome is :out_of_turns {
    result.turns.size
      == if plan.is_brief { min(exercise.max_turns, 100) } else { exercise.max_turns }
  }

  // A run's failure is one that was judged, so the claims about judging cover it.
  claim if succeeds and result.outcome is :broken(failure) {
    (last final_outcome(_, promises, _) returned outcome
        and promises == exercise.promises
        and outcome == result.outcome)
      or (judge.after_turn returned some(failure))
  }

  // When a run is called a deadlock, no copy is waiting for the examiner's permission.
  claim if succeeds and result.outcome is :broken(:deadlocked) {
    every who: CopyId { stage.standing(who) is not :held }
  }

  // When it's called stuck, a copy is waiting for permission only if no other is left to need it.
  claim if succeeds and result.outcome is :broken(:stuck) {
    every who: CopyId {
      if stage.standing(who) is :held {
        every other in 0..exercise.copies {
          other == who or not plan.cast.has(other) or stage.standing(other) is :ended(_)
        }
      }
    }
  }

  // Nor is a run judged without a look at whether a waiting copy has moved since the last turn.
  claim before final_outcome(_, _, _) {
    after take_turn(_, _, _, _, _) returned _ { notice_late_movers returned _ }
  }

  // A run is kept only if every copy has ended, and none has crashed.
  claim if succeeds and result.outcome is :kept {
    every who in 0..exercise.copies {
      if plan.cast.has(who) {
        stage.standing(who) is :ended(ending)
          and (is_proper(ending, exercise.give_up_code) or is_killed_in(result.turns, who))
      }
    }
  }

  // And only if each promise about the end was looked at, and held.
  claim if succeeds and result.outcome is :kept {
    scene = scene_after(result.opening, result.turns)
    every promise in exercise.promises {
      is_met(promise, scene, finishes_in(result.turns), victims_in(result.turns))
    }
  }

  // No run goes on once two copies are inside together, so that has never happened in a kept one.
  claim before Board.record(board, _, _, _, _) {
    judge.are_alone(exercise.promises, board.statuses)
  }

  claim before Board.record_kill(board, _, _) { judge.are_alone(exercise.promises, board.statuses) }

  timeout = if plan.is_draft { exercise.timeout / 10 } else { exercise.timeout }
  max_turns = if plan.is_brief { min(exercise.max_turns, brief_turns) } else { exercise.max_turns }
  opening = stage.look()
  var state = Board(exercise, plan.cast, opening), turns = List<Turn>(), position = 0
  var outcome: Outcome = :out_of_turns

  {
    loop {
      invariant agree(stage, state)
      invariant state.give_up_code == exercise.give_up_code
      invariant state.statuses.size == exercise.copies
      invariant identical(state.scene, scene_after(opening, turns))
      invariant state.finished() == finishes_in(turns)
      invariant state.killed() == victims_in(turns)
      invariant kills_in(turns) + state.kills_left == exercise.max_kills
      invariant long_waits_in(turns) + state.long_waits_left == exercise.max_long_waits
      invariant every who, status in state.statuses {
        if status is :absent { not plan.cast.has(who) }
      }

      invariant every who, status in state.statuses {
        if status is :killed { is_killed_in(turns, who) }
      }

      if judge.after_turn(exercise.promises, state.statuses) is some(:not_alone(_)) {
        notice_dropouts(edit stage, edit state)
      }

      if judge.after_turn(exercise.promises, state.statuses) is some(failure) {
        outcome = :broken(failure)
        break
      }

      if state.choices().is_empty() { confirm_standstill(edit stage, edit state, timeout) }

      prove judge.are_alone(exercise.promises, state.statuses)
      choices = state.choices()
      if choices.is_empty() {
        outcome = final_outcome(stage, exercise.promises, state)
        break
      }

      if turns.size == max_turns { break }
      while plan.steps.get(position) is some(planned) and not choices.has(planned) { position += 1 }
      step = plan.steps.get(position) else choices[0]
      position += 1

      take_turn(edit stage, edit state, step, exercise, timeout)
      turns.push(Turn {
        step,
        choices,
        status: state.statuses[step.who],
        scene: state.scene,
        are_all_waiting: state.are_all_waiting(),
      })
    }
  } catch e {
    // A long run's scenes can take seconds to free, and no copy may run on meanwhile.
    stage.abandon()
    fail e
  }

  last_output = if turns.last() is some(turn) { stage.output(turn.step.who) } else { "" }
  Run { cast: plan.cast, is_brief: plan.is_brief, opening, turns, outcome, last_output }
}

// A copy that has ended at its checkpoint isn't there any more, and may have let another in.
fn notice_dropouts(edit stage: any Stage, edit state: Board) {
  proved require agree(stage, state)
  claim if succeeds { agree_on_loosening(stage, state, old state) }

  for who in 0..state.statuses.size {
    if state.statuses[who].checkpoint() is not none and stage.dropout(who) is not none {
      state.record_dropout(who)
    }
  }
}
