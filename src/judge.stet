// Decides whether something has gone wrong.
import ./exercise { Positive, Promise }
import ./scene { Scene }
import ./status { Status }

pub type Failure =
  | exited(code: Int)
  | signaled(number: Int)
  | deadlocked
  | stuck
  | not_alone(checkpoints: List<Text>)
  | miscounted(file: Text, low: i128, high: i128)
  | left_behind(file: Text)
  | check_failed(command: Text, output: Text)

// A failure without the two details that may differ when it shows again: the range that a counter
// missed, which depends on how many copies ran, and what a check printed.
pub spec fn essence(failure: Failure) -> Failure {
  match failure {
    :miscounted(file, _, _) => :miscounted(file, 0, 0)
    :check_failed(command, _) => :check_failed(command, "")
    else => failure
  }
}

// Whether two failures count as the same one.
pub fn Failure.is_like(self, other: Failure) -> Bool {
  claim result == (essence(self) == essence(other))

  // One crash never stands in for another, nor a slow copy for a deadlock.
  claim if self is :exited(_) | :signaled(_) | :deadlocked | :stuck { result == (self == other) }

  match self {
    :miscounted(file, _, _) => other is :miscounted(same, _, _) and same == file
    :check_failed(command, _) => other is :check_failed(same, _) and same == command
    :exited(_) | :signaled(_) | :deadlocked | :stuck | :not_alone(_) | :left_behind(_) =>
      self == other
  }
}

// Whether each `alone` promise has at most one copy at its checkpoints.
pub spec fn are_alone(promises: [Promise], statuses: [Status]) -> Bool {
  every promise in promises {
    if promise is :alone(names) {
      statuses.count(
        status => status is :paused(name) | :waiting(:circling(name), _) and names.has(name)
      ) <= 1
    }
  }
}

// When a waiting copy is next tried makes no difference to who is alone.
pub proof fn stay_alone(promises: [Promise], before: [Status], after: [Status]) {
  require are_alone(promises, before) and after.size == before.size
  require every who in 0..after.size { after[who].place() == before[who].place() }
  claim are_alone(promises, after)
}

// The failures that can show after any turn.
pub fn after_turn(promises: [Promise], statuses: [Status]) -> Failure? {
  claim (result is none)
    == (are_alone(promises, statuses)
      and every status in statuses { status is not :exited(_) | :signaled(_) })
  claim match result {
    none => true
    some(:exited(code)) => statuses.has(:exited(code))
    some(:signaled(number)) => statuses.has(:signaled(number))
    some(:not_alone(names)) =>
      promises.has(:alone(names)) and not are_alone([:alone(names)], statuses)
    else => false
  }

  for status in statuses {
    if status is :exited(code) { return :exited(code) }
    if status is :signaled(number) { return :signaled(number) }
  }

  for promise in promises {
    :alone(names) = promise else continue
    inside = statuses.count(status => status.checkpoint() is some(name) and names.has(name))
    if inside > 1 { return :not_alone(names) }
  }

  none
}

// A deadlock is only what the kernel shows to be one. Any other wait that outlasts its last chance
// is called stuck, since the copy may just be slow, or be waiting for something outside.
pub fn standstill(statuses: [Status], scene: Scene) -> Failure? {
  claim result is none | some(:deadlocked | :stuck)

  // Nobody is called deadlocked while the examiner holds any copy at a checkpoint.
  claim if statuses.any(status => status is :paused(_) | :waiting(:circling(_), _)) {
    result is not some(:deadlocked)
  }

  // In a deadlock, each copy that's left has had its last chance, and waits for a copy's lock.
  claim (result is some(:deadlocked))
    == (statuses.any(status => status is :waiting(_, _)) and every status in statuses {
      if status is :waiting(:lock(inode), :spent) {
        scene.locks.any(lock => lock.inode == inode)
      } else {
        status is not :unstarted | :paused(_) | :waiting(_, _)
      }
    })

  // Nobody is called deadlocked or stuck while any copy has a turn to come.
  claim if statuses.any(
    status => status is :unstarted | :paused(_) | :waiting(_, :due | :last_chance)
  ) {
    result is none
  } else {
    (result is not none) == statuses.any(status => status is :waiting(_, _))
  }

  var verdict: Failure? = none
  for status in statuses {
    match status {
      :unstarted | :paused(_) | :waiting(_, :due | :last_chance) => return none
      :waiting(:lock(inode), :spent) if not scene.locks_on(inode).is_empty() => if verdict is none {
        verdict = :deadlocked
      }
      :waiting(_, :spent) => verdict = :stuck
      :absent | :finished | :gave_up | :killed | :exited(_) | :signaled(_) => {}
    }
  }

  verdict
}

pub data Tally { finished: Size, killed: Size }

pub fn tally(statuses: [Status]) -> Tally {
  Tally {
    finished: statuses.count(status => status is :finished),
    killed: statuses.count(status => status is :killed),
  }
}

// Each finished copy has added its whole share, and each killed one any part of it.
pub fn count(file: Str, found: Int?, start: Int, per_copy: Positive, ended: Tally) -> Failure? {
  claim (result is none)
    == (found is some(number)
      and ended.finished * per_copy <= number - start <= (ended.finished + ended.killed) * per_copy)

  // No finished copy's update is ever lost unnoticed.
  claim if ended.finished > 0 and found == start { result is not none }

  low = i128(start) + i128(per_copy) * ended.finished
  high = low + i128(per_copy) * ended.killed
  if found is some(number) and low <= number <= high { return none }
  :miscounted(file, low, high)
}

pub fn number_in(scene: Scene, file: Str) -> Int? {
  some(:whole(bytes)) = scene.files.get(file) else return none
  bytes.trim().to_int()
}
