// Makes sure that copies really get nowhere, before they're called stuck or deadlocked.
import ./agreement { agree, agree_on_loosening, agree_on_move }
import ./board { Board }
import ./scene { Part }
import ./stage { Stage }

spec fn holds_nobody(state: Board) -> Bool {
  every status in state.statuses { status is not :paused(_) | :waiting(:circling(_), _) }
}

// Makes sure that the copies get nowhere, now that each has had its last chance. Any that does go
// on is due a turn.
pub fn confirm_standstill(edit stage: any Stage, edit state: Board, timeout: Duration) {
  proved require agree(stage, state)
  claim if succeeds { agree_on_loosening(stage, state, old state) }
  claim if succeeds { state.has_moved_only(none, old state) or holds_nobody(state) }
  claim if succeeds and state.choices().is_empty() { not state.holds_one_back() }

  // Nor is one that's found back at its retry checkpoint left there.
  claim if succeeds and state.choices().is_empty() {
    not (Board.is_circle returned true) or run_together called
  }

  has_one_stirred = notice_late_movers(edit stage, edit state)
  if state.choices().is_empty() and (has_one_stirred or state.holds_one_back()) {
    run_together(edit stage, edit state, timeout)
  }
}

// Lets all the copies that are left run at once, for the longest of their last chances. One may
// need a lock that another always has at its checkpoint, or its own wait may only just have ended.
// This is no turn. If a copy goes on, its next turn shows that.
//
// The checkpoints of a retry loop are passed at once. Locks and files may change hands at every
// lap, so a change counts as going on only if as long again doesn't undo it. Notes don't count at
// all, unless a copy has been at such a checkpoint.
fn run_together(edit stage: any Stage, edit state: Board, timeout: Duration) {
  proved require agree(stage, state) and not state.statuses.any(status => status is :paused(_))
  claim if succeeds {
    agree_on_loosening(stage, state, old state) and holds_nobody(state)
  }

  var retries = state.retry_checkpoints(), length = timeout
  for who in 0..state.statuses.size {
    invariant agree_on_loosening(stage, state, old state)
    invariant every earlier in 0..who { state.statuses[earlier] is not :waiting(:circling(_), _) }

    if state.statuses[who] is not :waiting(_, _) { continue }
    stage.release(who)
    state.record_release(who)
    length = max(length, state.last_chance_length(who, timeout))
  }

  // `lasting` is what has differed at every look since the deadline.
  var deadline = Clock.monotonic() + length, lasting: Set<Part>? = none
  loop {
    invariant agree_on_loosening(stage, state, old state) and holds_nobody(state)

    now = Clock.monotonic()
    if now >= deadline {
      seen = stage.look()
      changes = if retries.is_empty() {
        state.notes.other_changes(state.scene, seen)
      } else {
        seen.differences(state.scene)
      }

      lasting = changes.intersection(lasting else changes)
    }

    for who in 0..state.statuses.size {
      invariant agree_on_loosening(stage, state, old state) and holds_nobody(state)

      if state.statuses[who] is not :waiting(_, _) { continue }
      match stage.peek(who) {
        :blocked(_) | :silent => {}
        :checkpoint(name)
            if retries.any(((_, known)) => known == name)
              or state.is_circle(who, name, stage.look()) => {
          // A copy that has only just woken, or joined the others' loop, gets as long as they did.
          if retries.add((who, name)) {
            deadline = Clock.monotonic() + length
            lasting = none
          }

          _ = stage.advance(who, 0s, [])
          stage.release(who)
        }
        :checkpoint(_) | :exited(_) | :signaled(_) => {
          state.set_retry(who, :due)
          return
        }
      }
    }

    if lasting is some(changes) and changes.is_empty() { return }
    if now >= deadline + length { break }
    stage.await_news()
  }

  for who in 0..state.statuses.size {
    invariant agree_on_loosening(stage, state, old state) and holds_nobody(state)

    state.set_retry(who, :due)
  }
}

// A copy may have moved during another's last chance, and now be paused with the lock in its hands.
//
// Returns whether one has only changed from one way of waiting to another, which may be at a
// checkpoint of its retry. That earns it no turn, or copies that retry would earn them forever.
pub fn notice_late_movers(edit stage: any Stage, edit state: Board) -> Bool {
  proved require agree(stage, state)
  claim if succeeds { agree_on_move(stage, state, none, old state) }

  claim state.finished() == (old state).finished() and state.killed() == (old state).killed()
  claim identical(state.scene, old state.scene)

  var has_one_stirred = false
  for who in 0..state.statuses.size {
    invariant agree_on_move(stage, state, none, old state)
    invariant state.finished() == (old state).finished() and state.killed() == (old state).killed()
    invariant identical(state.scene, old state.scene)

    :waiting(wait, _) = state.statuses[who] else continue
    if wait is :circling(_) { continue }
    match stage.peek(who) {
      :checkpoint(name) if state.is_circle(who, name, stage.look()) => has_one_stirred = true
      :checkpoint(_) | :exited(_) | :signaled(_) => state.set_retry(who, :due)
      :blocked(inode) => if wait != :lock(inode) { has_one_stirred = true }
      :silent => if wait is not :silent { has_one_stirred = true }
    }
  }

  has_one_stirred
}
