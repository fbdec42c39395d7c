// What a schedule is played on. bench.stet has the real stage, and toy.tests a fake one.
import io
import ./judge { Tally }
import ./scene { Scene }
import ./schedule { CopyId }
import ./status { Event }
import ./trouble { Trouble }

// What a stage itself knows of a copy. The claims compare the board with this.
pub type Standing =
  | held  // It has announced a checkpoint, and hasn't been given permission to go on.
  | ended(Event)
  | loose  // It hasn't started, or it's between checkpoints.

pub spec fn Standing.is_after(self, event: Event) -> Bool {
  match event {
    :checkpoint(_) => self is :held
    :exited(_) | :signaled(_) => self == :ended(event)
    :blocked(_) | :silent => self is not :held
  }
}

// The copies of one run, and the folder that they share.
pub trait Stage {
  spec standing(self, who: CopyId) -> Standing

  // Lets a copy run until it reaches a checkpoint or ends, or for `limit`. It returns early if the
  // copy blocks on one of the `contested` inodes. No other copy may have been left running.
  advance(edit self, who: CopyId, limit: Duration, contested: [Int]) -> Event
    fails Trouble | io.Error
    claim if succeeds { @standing(who).is_after(result) }
    claim if succeeds { @has_moved_only(who, old self) }

  // The same, during and after the last chances, when others may be running too.
  advance_in_company(edit self, who: CopyId, limit: Duration) -> Event fails Trouble | io.Error
    claim if succeeds { @standing(who).is_after(result) }
    claim if succeeds { @has_moved_only(who, old self) }

  // Lets a copy run on, and doesn't wait to see what it does.
  release(edit self, who: CopyId) fails Trouble | io.Error
    claim if succeeds { @standing(who) is not :held }
    claim if succeeds { @has_moved_only(who, old self) }

  // Waits for a moment, or until a copy may have something to show.
  await_news(self) fails Trouble

  // Stops a copy between checkpoints, until its next `advance` or `release`.
  freeze(edit self, who: CopyId) fails Trouble | io.Error
    claim if succeeds { @has_let_go_only(none, old self) }

  // What a copy that was left running has done so far. Its next `advance` still returns that.
  peek(edit self, who: CopyId) -> Event fails Trouble | io.Error
    claim if succeeds { @has_let_go_only(none, old self) }

  // A held copy's ending, if it has died of a signal or exited with a code other than 0, as when
  // its own alarm rings. Its next `advance` still returns that.
  dropout(edit self, who: CopyId) -> Event? fails Trouble | io.Error
    proved require @standing(who) is :held
    claim if succeeds {
      match result {
        some(ending) => ending is :exited(_) | :signaled(_) and @standing(who) == :ended(ending)
        none => @standing(who) is :held
      }
    }
    claim if succeeds { @has_moved_only(who, old self) }

  kill(edit self, who: CopyId) fails Trouble | io.Error
    proved require @standing(who) is :held
    claim if succeeds { @standing(who) is :ended(_) }
    claim if succeeds { @has_moved_only(who, old self) }

  // Ends every copy at once, when the run can't be finished.
  abandon(self)

  look(self) -> Scene fails Trouble | io.Error

  // The end of what a copy has printed.
  output(self, who: CopyId) -> Text

  // Runs the exercise's own check, and returns its output if it failed.
  check(self, command: Str, ended: Tally) -> Text? fails Trouble | io.Error
}

// Whether every copy but `who` stands as it did before.
pub spec fn Stage.has_moved_only(self, who: CopyId, before: Self) -> Bool {
  every other: CopyId { other == who or @standing(other) == before.standing(other) }
}

// Whether all that has happened to the copies, apart from any `who`, is that some loose ones were
// seen to end.
pub spec fn Stage.has_let_go_only(self, who: CopyId?, before: Self) -> Bool {
  every other: CopyId {
    (who is some(mover) and other == mover)
      or @standing(other) == before.standing(other)
      or (before.standing(other) is :loose and @standing(other) is :ended(_))
  }
}
