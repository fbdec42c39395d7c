// Makes sure that copies really get nowhere, before they're called stuck or deadlocked.
import ./agreement { agree, agree_on_loosening, agree_on_move, holds_nobody }
import ./board { Board }
import ./stage { Stage }
import ./together { run_together }

// Makes sure that the copies get nowhere, now that each has had its last chance. Any that does go
// on is due a turn.
pub fn confirm_standstill(edit stage: any Stage, edit state: Board, timeout: Duration) {
  proved require agree(stage, state)
  claim if succeeds { agree_on_loosening(stage, state, old state) }
  claim if succeeds { state.has_moved_only(none, old state) or holds_nobody(state) }
  claim if succeeds and state.choices().is_empty() { not state.holds_one_back() }

  // Nor is one that's found back at its retry checkpoint left there.
  claim if succeeds and state.choices().is_empty() {
    not (Board.is_circle returned true) or run_together called
  }

  has_one_stirred = notice_late_movers(edit stage, edit state)
  if state.choices().is_empty() and (has_one_stirred or state.holds_one_back()) {
    run_together(edit stage, edit state, timeout)
  }
}

// A copy may have moved during another's last chance, and now be paused with the lock in its hands.
//
// Returns whether one has only changed from one way of waiting to another, which may be at a
// checkpoint of its retry. That earns it no turn, or copies that retry would earn them forever.
pub fn notice_late_movers(edit stage: any Stage, edit state: Board) -> Bool {
  proved require agree(stage, state)
  claim if succeeds { agree_on_move(stage, state, none, old state) }

  claim state.finished() == (old state).finished() and state.killed() == (old state).killed()
  claim identical(state.scene, old state.scene)

  var has_one_stirred = false
  for who in 0..state.statuses.size {
    invariant agree_on_move(stage, state, none, old state)
    invariant state.finished() == (old state).finished() and state.killed() == (old state).killed()
    invariant identical(state.scene, old state.scene)

    :waiting(wait, _) = state.statuses[who] else continue
    if wait is :circling(_) { continue }
    match stage.peek(who) {
      :checkpoint(name) if state.is_circle(who, name, stage.look()) => has_one_stirred = true
      :checkpoint(_) | :exited(_) | :signaled(_) => state.set_retry(who, :due)
      :blocked(inode) => if wait != :lock(inode) { has_one_stirred = true }
      :silent => if wait is not :silent { has_one_stirred = true }
    }
  }

  has_one_stirred
}
