// What a schedule is played on. bench.stet has the real stage, and toy.tests a fake one.
import io
import ./board { Event }
import ./judge { Tally }
import ./scene { Scene }
import ./schedule { CopyId }
import ./trouble { Trouble }

// What a stage itself knows of a copy. The claims compare the board with this.
pub type Standing =
  | held  // It has announced a checkpoint, and hasn't been given permission to go on.
  | ended(Event)
  | loose  // It hasn't started, or it's between checkpoints.

// Unless it's given a turn, all that can happen to a copy is that a loose one is seen to end.
pub spec fn Standing.follows(self, before: Standing) -> Bool {
  self == before or (before is :loose and self is :ended(_))
}

// The copies of one run, and the folder that they share.
pub trait Stage {
  spec standing(self, who: CopyId) -> Standing

  // Lets a copy run until it reaches a checkpoint or ends, or for `limit`. It returns early if the
  // copy blocks on one of the `contested` inodes.
  advance(edit self, who: CopyId, limit: Duration, contested: [Int]) -> Event
    fails Trouble | io.Error
    claim if succeeds {
      match result {
        :checkpoint(_) => @standing(who) is :held
        :exited(_) | :signaled(_) => @standing(who) == :ended(result)
        :blocked(_) | :silent => @standing(who) is not :held
      }
    }
    claim if succeeds {
      every other: CopyId {
        other == who or @standing(other) == (old self).standing(other)
      }
    }

  // Lets a copy run on, and doesn't wait to see what it does.
  release(edit self, who: CopyId) fails Trouble | io.Error
    claim if succeeds { @standing(who) is not :held }
    claim if succeeds {
      every other: CopyId {
        other == who or @standing(other) == (old self).standing(other)
      }
    }

  // Waits for a moment, or until a copy may have something to show.
  await_news(self) fails Trouble

  // Stops a copy between checkpoints, until its next `advance` or `release`.
  freeze(edit self, who: CopyId) fails Trouble | io.Error
    claim if succeeds {
      every other: CopyId { @standing(other).follows((old self).standing(other)) }
    }

  // What a copy that was left running has done so far. Its next `advance` still returns that.
  peek(edit self, who: CopyId) -> Event fails Trouble | io.Error
    claim if succeeds {
      every other: CopyId { @standing(other).follows((old self).standing(other)) }
    }

  // A held copy's ending, if it has died of a signal or exited with a code other than 0, as when
  // its own alarm rings. Its next `advance` still returns that.
  dropout(edit self, who: CopyId) -> Event? fails Trouble | io.Error
    proved require @standing(who) is :held
    claim if succeeds {
      match result {
        some(ending) => ending is :exited(_) | :signaled(_) and @standing(who) == :ended(ending)
        none => @standing(who) is :held
      }
    }
    claim if succeeds {
      every other: CopyId {
        other == who or @standing(other) == (old self).standing(other)
      }
    }

  kill(edit self, who: CopyId) fails Trouble | io.Error
    proved require @standing(who) is :held
    claim if succeeds { @standing(who) is :ended(_) }
    claim if succeeds {
      every other: CopyId {
        other == who or @standing(other) == (old self).standing(other)
      }
    }

  // Ends every copy at once, when the run can't be finished.
  abandon(self)

  look(self) -> Scene fails Trouble | io.Error

  // The end of what a copy has printed.
  output(self, who: CopyId) -> Text

  // Runs the exercise's own check, and returns its output if it failed.
  check(self, command: Str, ended: Tally) -> Text? fails Trouble | io.Error
}
