// Terms for the claims that tie what the board has on record to what the stage knows.
import ./board { Board }
import ./schedule { CopyId }
import ./stage { Stage }

// Whether the board has the same copies at checkpoints as the stage, and knows only real endings.
pub spec fn agree(stage: any Stage, state: Board) -> Bool {
  every who: CopyId {
    match state.statuses.get(who) else :absent {
      :paused(_) | :waiting(:circling(_), _) => stage.standing(who) is :held
      :absent | :unstarted | :waiting(_, _) => stage.standing(who) is not :held
      :killed => stage.standing(who) is :ended(_)
      :finished | :gave_up | :exited(_) | :signaled(_) => stage.standing(who) is :ended(event)
        and state.statuses[who].tells(event, state.give_up_code)
    }
  }
}

// Whether they agree, and no copy but `who`, if any, has moved since the board was `before`.
pub spec fn agree_on_move(stage: any Stage, state: Board, who: CopyId?, before: Board) -> Bool {
  agree(stage, state) and state.has_moved_only(who, before)
}

// Whether they agree, and nothing has changed since then but that copies may have been set loose.
pub spec fn agree_on_loosening(stage: any Stage, state: Board, before: Board) -> Bool {
  agree(stage, state) and state.has_only_loosened(before)
}

// Whether the board has no copy at a checkpoint.
pub spec fn holds_nobody(state: Board) -> Bool {
  every status in state.statuses { status is not :paused(_) | :waiting(:circling(_), _) }
}
