# Notes

## Rules that must always hold
1. I'm told that my program failed only after that same schedule has failed again in a fresh folder.
2. My copy is never called deadlocked while it waits for a lock that a paused copy holds, nor stuck just
   because the examiner is holding back the copy that it waits for.
3. A pass says exactly how many schedules were tried, and none of them went wrong or ran out of turns.
   Running out is never called a failure either.
4. If a schedule runs out of turns, and my program acts the same each time, the steps printed with that
   UNSURE run that very schedule.
5. A schedule kills copies only at checkpoints, and no more often than the exercise allows.
6. The shortened schedule shows the same failure, and is never longer than the one that was found. It
   leaves a copy out only if its steps also fail that way with that copy there, given the full `timeout`.
7. The examiner leaves no process behind, and no scratch folder unless it gets SIGKILL itself. There
   are three exceptions, which leave the folder: the examiner dies of a fault that it can't catch, such
   as SIGABRT; a copy moves its scratch folder; or removing it takes over 5 s after a signal.
8. No schedule has more long waits than the exercise allows, and no other copy moves during one.
9. If my program just waits as long as it takes for a paused copy's lock, a long wait never makes it fail,
   within this limit: each long wait that a copy has had in the schedule adds twice `timeout` to each of its
   last chances. A copy that sleeps past that is stuck.
10. No copy or check runs more than a second past my time limit, and a limit that isn't reached makes no
    difference to my report.
11. Copies that get nowhere get FAILED. That's so if they never get their locks and reach no more
    checkpoints, however they wait and whatever notes they write. If they only sleep and come back to their
    retry checkpoints with nothing changed, they're stuck after one last chance each, however long they
    sleep and however many they are.

## Other rules
- A program that doesn't act the same each time can pass. If that made a planned step impossible, the
  report says that schedules may have been repeated or missed.
- A pass that may have missed orders is still a pass, with its warning. A counter with no lock and three
  checkpoints of one name gets one.
- A waiting copy isn't offered a turn until something changes, another goes on by itself or nobody else
  can move. So a program that's slower than `patience` is tried in fewer orders.
- Copies that have had a last chance run on during the others' last chances, and may race for a lock
  that's freed then. They're stopped again before any other turn.
- A copy that leaves one wait for a lock, and begins another in the second half of the same turn or later,
  counts as silent, unless it's an ordinary turn and another copy has that lock. So copies that keep timing
  out and retrying are stuck, and not deadlocked.
- If a copy has begun or left a wait for a lock since its last chance, or has come back to a checkpoint with
  nothing changed, the copies run together too, as when one is held at a checkpoint. If none goes on,
  they're stuck.
- "With nothing changed" is judged after a last chance as it is in a turn. So a copy that has slept through
  another's ending, or its change to a file or a lock, goes on when it next reaches its checkpoint.
- When copies run together after their last chances, that's no turn, and the story doesn't show it. They
  pass at once the checkpoints of any loop that one of them was waiting in, and any that one comes back to
  with nothing changed. `promise alone` isn't watched there. A copy's first arrival at one of those starts
  the `timeout` again. After long waits, they get the longest of their last chances in place of `timeout`.
- They go on if one ends or reaches any other checkpoint, and it then has the next turn. They also go on
  if a file or a lock differs when the `timeout` is up, and doesn't change back within another. If
  none is held at a checkpoint, or comes back to one, making or writing a file doesn't count.
- Nor does removing a note then, since notes may replace each other. A note is a file that appeared in a turn
  which left its copy silent, or asleep on a lock. Removing any other file still counts.
- A file that a copy makes or writes in the turn in which it leaves a checkpoint still has the silent ones
  tried again. So does one that a waiting copy writes as it turns to another wait, if any copy is held.
- In a long wait, a lap ends at the first checkpoint at which the copy stood in that wait. No lap begins
  after `timeout`. One that's under way then may last `patience` in all, or `timeout` if that's less.
  After that the copy is stopped where it is.
- After a long wait, as after an ordinary turn, the others are tried again only if the copy ended,
  changed something, or had been silent and went on to a checkpoint.
- The laps of a long wait aren't among those that a later last chance earns the other copies.
- A search that the time limit cuts short after N schedules reports what `--schedules N` would, so it
  still tells of running out of turns, a failure that didn't repeat, missing checkpoints, or a program
  that didn't always act the same. Only the line "There are more" is left out.
- If the time limit comes before a failure has been run again, the report is `UNSURE: tried N schedules.`
  and the limit's line. N counts that schedule, and nothing is said of the failure.
- If the time limit comes while a failure is being shortened, the long one is shown.
- At the time limit, copies and checks get SIGKILL. The scratch folder is still removed, however long
  that takes, so the examiner itself may end later. A schedule counts if it ended before the limit.
- The search goes on after a failure that doesn't repeat, and after a schedule that runs out of turns.
  No others are derived from that one. Every later run, even to repeat or shorten a failure, gets 100
  turns, or `turns` if that's fewer. The search stops at the tenth schedule that runs out.
- Unless a failure repeats, running out is the reason given for UNSURE, ahead of any other. A run that
  only repeats or shortens a failure doesn't count as a schedule that ran out.
- That UNSURE shows the first schedule that ran out, which isn't repeated or shortened. So does
  `--replay`. Its steps are the shortest beginning, of one step at least, with which `--replay` takes
  all the same turns. The table has those turns and up to five more, a column for each copy that moves
  in them, whether or not the steps name it, and no list of files.
- Two failures are the same if both are a deadlock, both are stuck, both are a crash with the same exit
  code or signal, or both break the promise about the same file, checkpoints or command. Which copy
  crashed, how a counter is wrong and what a copy or a check printed may differ. So all uncaught Python
  exceptions are one crash.
- A failing report's count leaves out the runs that repeated and shortened the failure.
- Shortening tries at most `schedules` simpler schedules. It may leave out copies if the same steps
  also fail that way with all of them, and the exercise has no `check`. If a copy that it left out turns
  out to be needed, it starts again, and may try as many more. If the short schedule doesn't fail again,
  the long one is shown.
- `--replay` runs only the copies that it names, unless the exercise has a `check`. It passes over steps
  that aren't possible, and finishes the run by itself. It repeats a failure, but doesn't shorten it,
  and doesn't look for missing checkpoints. Its pass has no line that counts long waits.
- A copy may use the `give-up` code only once another copy has started.
- A kill is SIGKILL. When a copy ends or is killed, so is everything that it started. A kill stops them
  all first, so none can react to another's death.
- A helper whose parent has exited is out of sight. Its locks aren't shown, and if it has left the
  copy's process group it isn't stopped, though it's still killed.
- A copy counts as asleep on a lock if any of its threads or processes is, even while another works.
- If a held copy has died of a signal or exited with any code but 0, its next turn shows that, even if the
  turn is a kill. That kill is used up, but the copy doesn't count as killed. Nor does it count as being at
  its checkpoint, for `promise alone`.
- A copy seen to pass a checkpoint without permission, or a checkpoint's name of 4,096 bytes or more,
  ends the examination with code 2. So does a check that can't run or doesn't finish.
- A file with several names counts towards the folder's size once for each. What's inside a folder that
  the examiner has no permission to read counts towards neither limit.
- A copy's input is empty. The last 1,024 bytes of its output are shown only if it crashes.
- A story shows at most the first 1,024 bytes of a file, without a final newline. A longer file isn't
  read as a counter.
- Where /proc hides a process's system calls, a wait for a lock counts as silence, and a deadlock as stuck.
