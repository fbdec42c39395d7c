// Lets all the copies that are left run at once, after their last chances. One may need a lock that
// another always has at its checkpoint, or its own wait may only just have ended.
import ./agreement { agree, agree_on_loosening, holds_nobody }
import ./board { Board }
import ./scene { Part, Scene }
import ./schedule { CopyId }
import ./stage { Stage }

// This is no turn. A copy that goes on is due one, which shows what it did. If only the folder or
// the locks have changed, they're all due one.
pub fn run_together(edit stage: any Stage, edit state: Board, timeout: Duration) {
  proved require agree(stage, state) and not state.statuses.any(status => status is :paused(_))
  claim if succeeds {
    agree_on_loosening(stage, state, old state) and holds_nobody(state)
  }

  var retries = Retries { arrivals: state.retry_checkpoints() }
  length = release_all(edit stage, edit state, timeout)
  var countdown = Countdown(length)
  loop {
    invariant agree(stage, state)

    now = Clock.monotonic()
    if now >= countdown.deadline { countdown.note(changes_in(stage.look(), state, retries)) }
    if pass_retries(edit stage, state, edit retries, edit countdown) is some(mover) {
      state.set_retry(mover, :due)
      return
    }

    if countdown.has_no_change_lasted() { return }
    if countdown.is_over(now) { break }
    stage.await_news()
  }

  for who in 0..state.statuses.size {
    invariant agree_on_loosening(stage, state, old state) and holds_nobody(state)

    state.set_retry(who, :due)
  }
}

// Returns the longest of their last chances.
fn release_all(edit stage: any Stage, edit state: Board, timeout: Duration) -> Duration {
  proved require agree(stage, state) and not state.statuses.any(status => status is :paused(_))
  claim if succeeds {
    agree_on_loosening(stage, state, old state) and holds_nobody(state)
  }

  var longest = timeout
  for who in 0..state.statuses.size {
    invariant agree_on_loosening(stage, state, old state)
    invariant every earlier in 0..who { state.statuses[earlier] is not :waiting(:circling(_), _) }

    if state.statuses[who] is not :waiting(_, _) { continue }
    stage.release(who)
    state.record_release(who)
    longest = max(longest, state.last_chance_length(who, timeout))
  }

  longest
}

// The checkpoints of the copies' retry loops, each with a copy that has been held there.
type Retries { arrivals: Set<(CopyId, Text)> }

fn Retries.has(self, checkpoint: Str) -> Bool { @arrivals.any(((_, name)) => name == checkpoint) }

fn Retries.has_held_a_copy(self) -> Bool { not @arrivals.is_empty() }

// Lets each copy past any checkpoint of a retry at which it stands. Returns the first that has gone
// on instead, by ending or by reaching some other checkpoint.
fn pass_retries(
  edit stage: any Stage,
  state: Board,
  edit retries: Retries,
  edit countdown: Countdown,
) -> CopyId? {
  proved require agree(stage, state) and holds_nobody(state)
  claim if succeeds { agree(stage, state) }

  for who in 0..state.statuses.size {
    invariant agree(stage, state)

    if state.statuses[who] is not :waiting(_, _) { continue }
    match stage.peek(who) {
      :blocked(_) | :silent => {}
      :checkpoint(name) if retries.has(name) or state.is_circle(who, name, stage.look()) => {
        // A copy that has only just woken, or joined the others' loop, gets as long as they did.
        if retries.arrivals.add((who, name)) { countdown = Countdown(countdown.length) }
        pass_checkpoint(edit stage, who)
      }
      :checkpoint(_) | :exited(_) | :signaled(_) => return who
    }
  }

  none
}

// `peek` leaves an announcement unread, and only a copy whose announcement has been read can be
// given permission. Advancing it reads that, and needs no time, as it's there already.
fn pass_checkpoint(edit stage: any Stage, who: CopyId) {
  _ = stage.advance_in_company(who, 0s)
  stage.release(who)
}

// The changes that may be going on. Notes count only if a copy has been held at a checkpoint.
fn changes_in(seen: Scene, state: Board, retries: Retries) -> Set<Part> {
  if retries.has_held_a_copy() {
    seen.differences(state.scene)
  } else {
    state.notes.other_changes(state.scene, seen)
  }
}

// Locks and files may change hands at every lap. So a change counts as going on only if it's there
// at the deadline, and as long again doesn't undo it.
type Countdown {
  length: Duration,
  deadline: MonotonicTime,
  lasting: Set<Part>? = none,  // What has differed at every look since the deadline.
}

fn Countdown.new(length: Duration) -> Countdown {
  Countdown { length, deadline: Clock.monotonic() + length }
}

fn Countdown.note(edit self, changes: Set<Part>) {
  @lasting = changes.intersection(@lasting else changes)
}

fn Countdown.has_no_change_lasted(self) -> Bool { @lasting is some(changes) and changes.is_empty() }

fn Countdown.is_over(self, now: MonotonicTime) -> Bool { now >= @deadline + @length }
