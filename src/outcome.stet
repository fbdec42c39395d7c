// Judges a run in which no step is left: its copies stand still, or have all ended.
import ./board { Board }
import ./exercise { Promise }
import ./judge { Failure, Tally }
import ./run { Outcome }
import ./scene { Scene }
import ./stage { Stage }

// Whether a promise about the end holds of the folder, after so many copies finished or were
// killed.
pub spec fn is_met(promise: Promise, scene: Scene, finished: Int, killed: Int) -> Bool {
  match promise {
    :count(file, start, per_copy) => scene.files.get(file) is some(:whole(bytes))
      and bytes.trim().to_int() is some(number)
      and finished * per_copy <= number - start <= (finished + killed) * per_copy
    :gone(file) => not scene.files.has(file)
    :check(command) => any run_check(_, asked, ended) returned none {
      asked == command and ended.finished == finished and ended.killed == killed
    }
    :alone(_) => true
  }
}

pub fn final_outcome(stage: any Stage, promises: [Promise], state: Board) -> Outcome {
  // In a deadlock, the examiner is holding nobody back.
  claim if succeeds and result is :broken(:deadlocked) {
    not state.statuses.any(status => status is :paused(_) | :waiting(:circling(_), _))
  }

  claim if succeeds and result is :kept {
    judge.standstill(state.statuses, state.scene) is none and every promise in promises {
      is_met(promise, state.scene, state.finished(), state.killed())
    }
  }

  // Nobody is blamed for a promise that was met, or that wasn't made.
  claim if succeeds {
    match result {
      :broken(:miscounted(file, _, _)) => any promise in promises {
        promise is :count(counted, _, _)
          and counted == file
          and not is_met(promise, state.scene, state.finished(), state.killed())
      }
      :broken(:left_behind(file)) => promises.has(:gone(file)) and state.scene.files.has(file)
      :broken(:check_failed(command, output)) =>
        promises.has(:check(command)) and run_check(command: command) returned some(output)
      :broken(failure) => judge.standstill(state.statuses, state.scene) == failure
      :kept => true
      :out_of_turns => false
    }
  }

  if judge.standstill(state.statuses, state.scene) is some(failure) { return :broken(failure) }

  ended = judge.tally(state.statuses)
  for promise in promises {
    verdict: Failure? = match promise {
      :count(file, start, per_copy) =>
        judge.count(file, judge.number_in(state.scene, file), start, per_copy, ended)
      :gone(file) => if state.scene.files.has(file) { :left_behind(file) } else { none }
      :check(command) =>
        run_check(stage, command, ended).map(output => Failure.check_failed(command, output))
      :alone(_) => none
    }

    if verdict is some(failure) { return :broken(failure) }
  }

  :kept
}

// A claim can ask about a function's calls, but not about those of a trait's member.
fn run_check(stage: any Stage, command: Str, ended: Tally) -> Text? { stage.check(command, ended) }
