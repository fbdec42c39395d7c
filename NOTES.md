# Notes

## Rules that must always hold
1. I'm told that my program failed only after that same schedule has failed again in a fresh folder.
2. My copy is never called deadlocked while it waits for a lock that a paused copy holds, nor stuck just
   because the examiner is holding back the copy that it waits for.
3. A pass says exactly how many schedules were tried, and none of them went wrong or ran out of turns.
   Running out is never called a failure either.
4. If a schedule runs out of turns, and my program acts the same each time, the steps printed with that
   UNSURE run that very schedule.
5. A schedule kills copies only at checkpoints, and no more often than the exercise allows.
6. The shortened schedule shows the same failure, and is never longer than the one that was found. It
   leaves a copy out only if its steps also fail that way with that copy there, given the full `timeout`.
7. The examiner leaves no process behind, and no scratch folder unless it gets SIGKILL itself. There
   are three exceptions, which leave the folder: the examiner dies of a fault that it can't catch, such
   as SIGABRT; a copy moves its scratch folder; or removing it takes over 5 s after a signal.
8. No schedule has more long waits than the exercise allows, and no other copy moves during one.
9. If my program just waits as long as it takes for a paused copy's lock, a long wait never makes it fail,
   within this limit: each long wait that a copy has had in the schedule adds twice `timeout` to each of its
   last chances. A copy that sleeps past that is stuck.
10. No copy or check runs more than a second past my time limit, and a limit that isn't reached makes no
    difference to my report.
11. Copies that get nowhere get FAILED. That's so if they never get their locks and reach no more
    checkpoints, however they wait and whatever notes they write. If they only sleep and come back to their
    retry checkpoints with nothing changed, they're stuck after one last chance each, however long they
    sleep and however many they are.

## Other rules
README.md gives the main ones. These are the rest.

### Waiting
- A copy counts as asleep on a lock if any of its threads or processes is, even while another works. Where
  /proc hides a process's system calls, a wait for a lock counts as silence, and a deadlock as stuck.
- A copy that leaves one wait for a lock, and begins another in the second half of the same turn or later,
  counts as silent, unless it's an ordinary turn and another copy has that lock. So copies that keep timing
  out and retrying are stuck, and not deadlocked.
- The waiting copies are also tried again when another ends, or had been silent and goes on to a checkpoint.
  For this, a long wait counts as an ordinary turn, and not as a last chance.
- A file that a copy makes or writes in the turn in which it leaves a checkpoint has the silent ones tried
  again. So does one that a waiting copy writes as it turns to another wait, if any copy is held.
- If a copy leaves a loop in its last chance, and there was no kill, the others may go round as often as it
  did, up to 20 times, without counting as waiting. The laps of a long wait aren't counted.
- Copies that have had a last chance run on during the others' last chances, and may race for a lock
  that's freed then. They're stopped again before any other turn.
- "With nothing changed" is judged after a last chance as it is in a turn. So a copy that has slept through
  another's ending, or its change to a file or a lock, goes on when it next reaches its checkpoint.

### Running together
- The copies also run together if one has begun or left a wait for a lock since its last chance, or has come
  back to a checkpoint with nothing changed. If none goes on, they're stuck.
- That's no turn, and the story doesn't show it. They pass at once the checkpoints of any loop that one of
  them was waiting in, and any that one comes back to with nothing changed. A copy's first arrival at one of
  those starts the `timeout` again. After long waits, they get the longest of their last chances instead.
- They go on if one ends or reaches any other checkpoint, and it then has the next turn. That may not be the
  same one each time. They also go on if a file or a lock differs when the `timeout` is up, and doesn't change
  back within another.
- If none is held at a checkpoint, or comes back to one, removing a note counts no more than writing a file
  does, since notes may replace each other. A note is a file that appeared in a turn which left its copy
  silent, or asleep on a lock. Removing any other file still counts.

### Long waits
- `wait-B` is possible when B is waiting and isn't due to be tried again, while another copy is paused and
  isn't waiting. It ends early if B ends, or reaches a checkpoint at which it isn't waiting.
- A lap ends at the first checkpoint at which the copy stood in that wait. No lap begins after `timeout`. One
  that's under way then may last `patience` in all, or `timeout` if that's less. After that the copy is
  stopped where it is.

### Searching, shortening and replaying
- A program that doesn't act the same each time can pass. If that made a planned step impossible, the
  report says that schedules may have been repeated or missed.
- The search goes on after a failure that doesn't repeat. Unless one repeats, running out of turns is the
  reason given for UNSURE, ahead of any other.
- No schedules are derived from one that ran out. The 100 turns of later runs, or `turns` if that's fewer,
  also hold for those that repeat or shorten a failure. Those runs aren't in a report's count, or among the
  ten that may run out.
- A schedule that ran out isn't repeated or shortened, even by `--replay`. Its steps are the shortest
  beginning, of one step at least, with which `--replay` takes all the same turns. The table has those turns
  and up to five more, a column for each copy that moves in them, and no list of files.
- Two failures are the same if both are a deadlock, both are stuck, both are a crash with the same exit
  code or signal, or both break the promise about the same file, checkpoints or command. Which copy
  crashed, how a counter is wrong and what a copy or a check printed may differ. So all uncaught Python
  exceptions are one crash.
- Shortening tries at most `schedules` simpler schedules, with last chances of a tenth of `timeout`. It keeps
  every copy if the exercise has a `check`. If a copy that it left out turns out to be needed, it starts
  again, and may try as many more. If the short schedule doesn't fail again, the long one is shown.
- `--replay` runs only the copies that it names, unless the exercise has a `check`. So it leaves out a copy
  that never started before `turns` ran out, and may then pass or fail after the same turns.
- `--replay` passes over steps that aren't possible, and finishes the run by itself. It repeats a failure,
  but doesn't shorten it, and doesn't look for missing checkpoints. Its pass has no line that counts long waits.

### The time limit
- A search that it cuts short after N schedules reports what `--schedules N` would, with the same doubts and
  warnings. Only the line "There are more" is left out.
- If it comes before a failure has been run again, the count includes that schedule, and nothing is said of
  the failure.
- Copies and checks get SIGKILL. Removing the scratch folder may take longer, so the examiner itself may end
  later.

### Copies and their folder
- A copy may use the `give-up` code only once another copy has started.
- A kill is SIGKILL. When a copy ends or is killed, so is everything that it started. A kill stops them
  all first, so none can react to another's death.
- A helper whose parent has exited is out of sight. Its locks aren't shown, and if it has left the
  copy's process group it isn't stopped, though it's still killed.
- A kill of a copy that has already ended at its checkpoint shows that ending. The kill is used up, but the
  copy doesn't count as killed. Nor does it count as being at its checkpoint, for `promise alone`.
- A checkpoint's name of 4,096 bytes or more ends the examination with code 2. So does a check that can't run
  or doesn't finish.
- A file with several names counts towards the folder's size once for each. What's inside a folder that
  the examiner has no permission to read counts towards neither limit.
- A copy's input is empty. The last 1,024 bytes of its output are shown only if it crashes.
- A story shows at most the first 1,024 bytes of a file, without a final newline. A longer file isn't
  read as a counter.
